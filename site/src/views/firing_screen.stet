// The console while the kiln is firing or cooling.
import ../rules/shelves { Shelf }
import ../session
import ./advice_card { AdviceCard }
import ./controls
import ./cutaway { Cutaway }
import ./gauges
import ./log_chart { LogChart }
import ./spyholes { Spyholes }

pub view FiringScreen() {
  live estimate = session.current.notebook.estimate

  <main class="screen">
    <section class="kiln" aria-label="Kiln">
      <div class="picture">
        <Cutaway
          load={session.current.setup.load}
          burners={session.current.burners}
          degrees={Shelf.all.map(shelf => @estimate.degrees(shelf))}
        />
        <div class="dial"><controls.Thermometer/></div>
      </div>
      <div class="panel"><controls.Valves/><controls.Tally/></div>
    </section>
    <div class="desk">
      <AdviceCard/>
      <div class="evidence">
        <gauges.Estimates/>
        <Spyholes/>
      </div>
      <LogChart/>
    </div>
  </main>
}
