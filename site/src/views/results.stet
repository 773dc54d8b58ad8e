// The unloaded kiln, shelf by shelf.
import icons { Icon }

import ../rules/burners
import ../rules/glazes { Flame, Glaze }
import ../rules/unloading { Finish, Outcome, Unloading }
import ../session
import ./cutaway { Cutaway }
import ./gauges
import ./hindsight { Hindsight }
import ./pots
import ./slider { Slider }
import ./verdict { VerdictLabel }
import ./words

pub view ResultsScreen(found: Unloading) {
  <main class="screen">
    <section class="kiln stack" aria-label="Kiln">
      <Cutaway
        load={session.current.setup.load}
        burners={burners.closed}
        finishes={found.finishes()}
      />
      <TryAgain shut_off_at={found.shut_off_at}/>
    </section>
    <div class="desk">
      <section class="panel" aria-label="Results">
        <header>
          <p class="eyebrow">
            "{session.current.setup.model.label} · {words.gas_off(found.shut_off_at)}"
          </p>
          <h2 tabindex="-1" autofocus>{headline(unloading.count_saleable(found.verdicts()))}</h2>
        </header>
        <ul>
          for outcome in found.outcomes key outcome.verdict.shelf {
            <ShelfResult outcome={outcome}/>
          }
        </ul>
        <div class="under-gauges"><gauges.Scale load={session.current.setup.load}/></div>
      </section>
      <Hindsight found={found} readings={session.current.notebook.readings()}/>
    </div>
  </main>
}

// Most firings are won or lost in the last two hours, so that's where the slider starts.
view TryAgain(shut_off_at: Int) {
  var minute = max(shut_off_at - 120, 0)

  <div class="again panel">
    <h2 class="eyebrow">"What if you’d done it differently?"</h2>
    <Slider
      aria-label="Time to go back to"
      aria-valuetext={words.clock(@minute)}
      max={min(shut_off_at, burners.longest_burn - 1)}
      at={@minute}
      on.slide={@minute = value}
    />
    <div class="row">
      <button class="primary" on.click={session.go_back_to(@minute)}>
        <Icon name={icons.history}/>
        "Go back to {words.clock(@minute)}"
      </button>
      <button on.click={session.start_over()}>"Load another kiln"</button>
    </div>
  </div>
}

table headline(saleable: Int) -> Str {
  0    => "Nothing to sell. It’s as well this was a rehearsal."
  1    => "One shelf of four came out well"
  2    => "Two shelves of four came out well"
  3    => "Three shelves of four came out well"
  else => "All four shelves came out well"
}

view ShelfResult(outcome: Outcome) {
  (shelf, glaze, finish) = (outcome.verdict.shelf, outcome.verdict.glaze, outcome.verdict.finish)

  <li class="outcome {shelf.name}">
    <svg viewBox="-100 -59 200 66" aria-hidden="true">
      <pots.Row shelf={shelf} glaze={glaze} finish={finish}/>
      <rect x="-98" width="196" height="4" rx="1"/>
    </svg>
    <div class="findings">
      <h3>
        <strong>{shelf.label}</strong>" {glaze.label()}, {glaze.range()}"
      </h3>
      <VerdictLabel
        class="verdict"
        verdict={outcome.verdict}
        detail=" · {words.cone(outcome.heat)}"
      />
      <p>
        {appearance(glaze, finish)}" "
        <span class="reduction">
          "{outcome.reduced_minutes.with_noun("minute", "minutes")} of reduction."
        </span>" "
        <span class="account">{account(outcome)}</span>
      </p>
      <gauges.Gauge
        load={session.current.setup.load}
        shelf={shelf}
        heat={outcome.heat_at_shutoff}
        cooled={outcome.heat}
      />
    </div>
  </li>
}

fn appearance(glaze: Glaze, finish: Finish) -> Text {
  surface = match finish.fate {
    :underfired => "Dry and chalky"
    :mature => color(glaze, finish.is_reduced)
    :overfired => "Blistered, and run onto the shelf"
  }

  if finish.is_cracked { "{surface}, and split by a fast start." } else { "{surface}." }
}

table color(glaze: Glaze, is_reduced: Bool) -> Str {
  :shino        | true  => "Toasted orange"
  :shino        | false => "Plain white, for want of reduction"
  :tenmoku      | true  => "Black, breaking to rust"
  :tenmoku      | false => "Flat brown, for want of reduction"
  :celadon      | true  => "Sea green"
  :celadon      | false => "Straw yellow, for want of reduction"
  :wood_ash     | true  => "Mossy olive"
  :wood_ash     | false => "Tan, for want of reduction"
  :copper_red   | true  => "Oxblood red"
  :copper_red   | false => "Pale green, for want of reduction"
  :rutile_blue  | true  => "Streaked blue"
  :rutile_blue  | false => "Beige, for want of reduction"
  :satin_white  | true  => "Cool, soft white"
  :satin_white  | false => "Warm, soft white"
  :mine(recipe) | _     => color_of_mine(recipe.flame, is_reduced)
}

table color_of_mine(flame: Flame, is_reduced: Bool) -> Str {
  :reduction | false => "Muddy, for want of reduction"
  :oxidation | true  => "Muddy, from too much reduction"
  _          | _     => "The color that you hoped for"
}

fn account(outcome: Outcome) -> Text {
  "Estimated: {words.cone(outcome.estimated)}. Cooling did {outcome.cooling_share()}% of the work."
}
