// The first screen, on which the potter picks a kiln and stacks it.
import icons { Icon }

import ../logbook
import ../next_load
import ../rules/burners
import ../rules/glazes { Glaze }
import ../rules/script
import ../rules/setup { Model }
import ../rules/shelves { Shelf }
import ../rules/unloading
import ../session
import ../studio
import ./cutaway { Cutaway }
import ./gauges
import ./my_glazes { MyGlazes }
import ./my_kiln
import ./past_firings { PastFirings }
import ./shelf_sentences

pub view LoadingScreen() {
  <main class="screen loading">
    <figure>
      <Cutaway
        load={next_load.setup.load}
        burners={burners.closed}
        finishes={next_load.setup.load.map(unloading.hoped_for)}
      />
      <figcaption>"A month’s work, as you hope to see it again."</figcaption>
    </figure>
    <div class="desk">
      <header>
        <h2>"Rehearse the firing before you risk the pots."</h2>
        <p>
          "Pots mature by time and temperature together. The top and bottom of a kiln heat unevenly, "
          "and its one thermometer drifts. Work the gas, air and damper, check the cones through the "
          "spyholes, and shut off at a moment that suits every shelf."
        </p>
      </header>
      <Kilns/>
      <Stacking/>
      <div class="row">
        <button class="primary" on.click={session.light()}>
          <Icon name={icons.flame}/>
          "Light the kiln"
        </button>
        <button on.click={session.light(head_start: script.to_red_heat)}>"Skip to red heat"</button>
      </div>
      <MyGlazes/>
      if not logbook.entries.is_empty() { <PastFirings/> }
    </div>
  </main>
}

view Kilns() {
  <div class="kilns" role="radiogroup" aria-label="Kiln">
    for model in Model.all {
      <label class="panel">
        <input
          type="radio"
          name="kiln"
          aria-label={model.label}
          checked={model == next_load.setup.model}
          on.change={next_load.choose_kiln(model)}
        />
        <span>
          <strong>{model.label}</strong>
          <small>{model.reputation}</small>
          if setup.figures_of(model, studio.kiln) is some(figures) {
            <small class="figures {model.name}">{my_kiln.in_brief(figures)}</small>
          }
        </span>
      </label>
    }
  </div>
  if next_load.setup.model == :mine { <my_kiln.Settings/> }
}

view Stacking() {
  <section class="panel" aria-label="Glazes">
    <h3 class="eyebrow">"Glazes, and the flame and heatwork that each one wants"</h3>
    for shelf in Shelf.all {
      glaze = next_load.setup.load[Int(shelf)]
      <div class="stacking">
        <strong>{shelf.label}</strong>
        <select
          aria-label="{shelf.label} glaze"
          value={glaze.id()}
          on.change={next_load.choose_glaze(shelf, value)}
        >
          for choice in studio.glazes.choices() key choice.id() {
            <option value={choice.id()}>
              "{choice.label()}, {choice.range()}, {choice.flame().label.lower_ascii()}"
            </option>
          }
        </select>
        <span class="flame">{glaze.flame().label}</span>
        <div class="range">
          <gauges.Gauge load={next_load.setup.load} shelf={shelf} heat={0} cooled={0}/>
        </div>
      </div>
    }
    <div class="stacking"><div class="range"><gauges.Scale load={next_load.setup.load}/></div></div>
    <p class="overlap" role="status">{overlap(next_load.setup.load)}</p>
    <div role="status">
      if shelf_sentences.flame_clash(next_load.setup.load) is some(clash) {
        <p class="clash">{clash}</p>
      }
    </div>
  </section>
}

fn overlap(load: [Glaze]) -> Text {
  from = load.map(glaze => glaze.from().number).max() else 0
  to = load.map(glaze => glaze.to().number).min() else 0
  if from < to {
    return "An even kiln would suit them all from cone {from} to cone {to}."
  }

  "These glazes share no range, so you’ll need to fire the kiln unevenly on purpose."
}
