// What was really going on around the shutoff, which can be shown only once the kiln is open.
import ../rules/cones { Cone }
import ../rules/heatwork
import ../rules/shelves { Shelf }
import ../rules/unloading { Unloading }
import ./plot { Frame, Plot, Tick }

// Both charts cover the two hours before the shutoff and the hour after it.
fn frame_around(shut_off_at: Int, lines: [List<F64>]) -> Frame {
  (first, last) = (max(shut_off_at - 120, 0), shut_off_at + 60)
  shown = lines.flat_map(line => line[first..min(last + 1, line.size)])
  Frame { first, last, low: (shown.min() else 0.0) - 10.0, high: (shown.max() else 0.0) + 10.0 }
}

fn degree_ticks(frame: Frame) -> List<Tick> {
  step = if frame.high - frame.low > 300.0 { 200 } else { 50 }
  var ticks = List<Tick>()
  for degrees in 0..=2000 by step {
    if frame.low <= F64(degrees) <= frame.high {
      ticks.push(Tick { value: F64(degrees), label: "{degrees}" })
    }
  }

  ticks
}

const marked_cones: [Cone] = [:four, :six, :eight, :ten, :twelve]

fn cone_ticks(frame: Frame) -> List<Tick> {
  marked_cones
    .map(cone => Tick { value: F64(cone.celsius), label: "{cone.number}" })
    .filter(tick => frame.low <= tick.value <= frame.high)
}

pub view Hindsight(found: Unloading, readings: [Int]) {
  <div class="hindsight">
    <Temperatures found={found} readings={readings}/>
    <Heatwork found={found}/>
  </div>
}

view Temperatures(found: Unloading, readings: [Int]) {
  live top = found.history.map(wares => wares[Int(Shelf.top)].celsius)
  live bottom = found.history.map(wares => wares[Int(Shelf.bottom)].celsius)
  live thermometer = readings.map(reading => F64(reading))
  live frame = frame_around(found.shut_off_at, [@top, @bottom, @thermometer])

  <section class="temperatures panel" aria-label="True temperature">
    <header>
      <h2 class="eyebrow">"True °C"</h2>
      <span class="key top">"top"</span>
      <span class="key bottom">"bottom"</span>
      <span class="key measured">"thermometer"</span>
    </header>
    <Plot
      label="The top and bottom shelves’ temperatures, beside the thermometer"
      frame={@frame}
      ticks={degree_ticks(@frame)}
      shut_off_at={found.shut_off_at}
    >
      <polyline class="top" points={@frame.points(@top)}/>
      <polyline class="bottom" points={@frame.points(@bottom)}/>
      <polyline class="measured" points={@frame.points(@thermometer)}/>
    </Plot>
    <p>{at_shutoff(found)}</p>
  </section>
}

view Heatwork(found: Unloading) {
  live lines =
    Shelf.all.map(shelf => found.history.map(wares => heatwork.rating(wares[Int(shelf)].heat)))
  live frame = frame_around(found.shut_off_at, @lines)

  <section class="heatwork panel" aria-label="True heatwork">
    <header>
      <h2 class="eyebrow">"True cones"</h2>
      for shelf in Shelf.all { <span class="key {shelf.name}">{shelf.name}</span> }
    </header>
    <Plot
      label="Each shelf’s heatwork"
      frame={@frame}
      ticks={cone_ticks(@frame)}
      shut_off_at={found.shut_off_at}
    >
      for shelf in Shelf.all {
        <polyline class={shelf.name} points={@frame.points(@lines[Int(shelf)])}/>
      }
    </Plot>
    <p>"Heatwork never falls. In a hot kiln, it goes on rising after the gas is off."</p>
  </section>
}

fn at_shutoff(found: Unloading) -> Text {
  wares = found.history[found.shut_off_at]
  gap = wares[Int(Shelf.top)].degrees() - wares[Int(Shelf.bottom)].degrees()
  "At the shutoff, the top was {evenness(gap)} the bottom, and the thermometer read {error(found.drift)}."
}

fn evenness(gap: Int) -> Text {
  if gap == 0 { return "as hot as" }
  "{gap.abs()} °C {if gap > 0 { "hotter" } else { "cooler" }} than"
}

fn error(drift: Int) -> Text {
  if drift == 0 { return "true" }
  "{drift.abs()} °C {if drift > 0 { "high" } else { "low" }}"
}

expect evenness(-4) == "4 °C cooler than" and error(-21) == "21 °C low"
