// The thermometer, the three valves, the tally of reduction and the clock.
import icons { Icon }

import ../rules/burners { Burners, Percent }
import ../rules/kiln
import ../session { Speed }
import ./shelf_sentences
import ./slider { Slider }
import ./words

pub view Thermometer() {
  live notebook = session.current.notebook

  <div class="thermometer">
    <span class="eyebrow">"Thermometer"</span>
    <span class="reading">"{@notebook.estimate.reading} °C"</span>
    <span class="rate">{words.climb(@notebook.climb())}</span>
  </div>
}

pub view Valves() {
  live now = session.current.burners
  live atmosphere = @now.atmosphere()

  <fieldset class="valves" aria-label="Burners and damper" disabled={not session.current.is_lit()}>
    <Valve name="Gas" open={@now.gas} on.turn={session.adjust(Burners { ..@now, gas: value })}/>
    <Valve name="Air" open={@now.air} on.turn={session.adjust(Burners { ..@now, air: value })}/>
    <Valve
      name="Damper"
      open={@now.damper}
      on.turn={session.adjust(Burners { ..@now, damper: value })}
    />
    <div class="atmosphere {@atmosphere.name}">
      <strong>{@atmosphere.label}</strong>
      <div class="mixture" aria-hidden="true">
        if @now.mixture() is some(mixture) {
          <span class="needle" style.left="{mixture.clamp(50, 150) - 50}%"></span>
        }
      </div>
      <p>{@atmosphere.effect}</p>
    </div>
  </fieldset>
}

pub view Tally() {
  <section class="tally" aria-label="Reduction tally">
    <header>
      <span>"Reduction at {kiln.coloring_celsius} °C or more"</span>
      <strong class="minutes">"{session.current.tally} min"</strong>
    </header>
    <p>
      <span class="needs">{shelf_sentences.color_needs(session.current.setup.load)}</span>
      " Any shelf may have had more or less than this tally."
    </p>
  </section>
}

view Valve(name: Str, open: Percent, on.turn: Percent) {
  <div class="valve">
    <span>{name}</span>
    <Slider aria-label={name} max="100" at={open} on.slide={on.turn(value)}/>
    <span class="opening">"{open}%"</span>
  </div>
}

pub view Timekeeper() {
  <div class="timekeeper">
    <span class="elapsed" role="timer" aria-label="Time since lighting">
      {words.clock(session.current.minute)}
    </span>
    <button class="run" class.primary={not session.is_running} on.click={session.toggle_clock()}>
      if session.is_running {
        <Icon name={icons.pause}/>
        "Pause"
      } else {
        <Icon name={icons.play}/>
        "Run"
      }
    </button>
    <button on.click={session.pass(1)}>"+1 min"</button>
    <button on.click={session.pass(10)}>"+10 min"</button>
    <div class="segmented" role="group" aria-label="Speed">
      for speed in Speed.all {
        <button aria-pressed={speed == session.speed} on.click={session.set_speed(speed)}>
          {speed.name}
        </button>
      }
    </div>
    <label class="auto-pause">
      <input
        type="checkbox"
        role="switch"
        checked={session.pauses_for_news}
        on.change={session.set_pauses_for_news(checked)}
      />
      "Pause for new advice"
    </label>
  </div>
}
