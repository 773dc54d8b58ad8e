// The button that turns the gas off, and the question that it asks first.
import icons { Icon }
import widgets/dialog

import ../on_screen
import ../rules/preview { Preview }
import ../rules/unloading
import ../session
import ./verdict { VerdictLabel }

pub view ShutOffButton(is_advised: Bool) {
  var is_asking = false

  fn press() {
    // It shuts off at once only if the firing on the screen calls for no question.
    spec firing = (old on_screen.rehearsal).firing
    claim before Preview.calls_for_a_question(expected, advised) {
      expected == firing.preview() and firing.advice() == advised
    }

    claim before session.shut_off() { last Preview.calls_for_a_question returned false }

    // Asking stops the clock, and leaves the firing and its recording alone.
    claim if Preview.calls_for_a_question returned true {
      @is_asking
        and not session.is_running
        and identical(on_screen.rehearsal, old on_screen.rehearsal)
    }

    given = session.advice else return
    if session.current.preview().calls_for_a_question(given) {
      session.pause()
      @is_asking = true
    } else {
      session.shut_off()
    }
  }

  fn answer(is_sure: Bool) {
    claim if not is_sure {
      session.is_running == old session.is_running
        and identical(on_screen.rehearsal, old on_screen.rehearsal)
    }

    @is_asking = false
    if is_sure { session.shut_off() }
  }

  <button class="shut-off" class.primary={is_advised} on.click={press()}>
    <Icon name={icons.power}/>
    "Shut off"
  </button>
  if @is_asking {
    <Question
      expected={session.current.preview()}
      is_early={not is_advised}
      on.answer={answer(value)}
    />
  }
}

view Question(expected: Preview, is_early: Bool, on.answer: Bool) {
  live title = if is_early { "Shut off early?" } else { "Shut off the gas?" }

  <dialog.AlertDialog
    aria-label={@title}
    aria-describedby="what-to-expect"
    on.close={on.answer(false)}
  >
    <div class="question">
      <h2>{@title}</h2>
      <div id="what-to-expect">
        <p class="stakes muted">
          if is_early {
            "The console advises going on, and the kiln can’t be relit."
          } else {
            "The kiln can’t be relit."
          }
        </p>
        <h3 class="eyebrow">"What to expect at unloading"</h3>
        <ul>
          for verdict in expected.verdicts {
            <li>
              <span class="stacked">
                <strong>{verdict.shelf.label}</strong>" "
                <span class="glaze">{verdict.glaze.label()}</span>
              </span>
              <VerdictLabel class="expected" verdict={verdict}/>
            </li>
          }
        </ul>
        <p class="count">{count_in_words(unloading.count_saleable(expected.verdicts))}</p>
        <p class="caveat muted">
          "This counts the cooling. It goes by the thermometer, the tally and any cones that you’ve seen, "
          "so the unloading may differ."
        </p>
      </div>
      <footer>
        <button autofocus on.click={on.answer(false)}>"Keep firing"</button>
        <button class="danger" on.click={on.answer(true)}>"Shut off anyway"</button>
      </footer>
    </div>
  </dialog.AlertDialog>
}

table count_in_words(saleable: Int) -> Str {
  0    => "None should come out well."
  1    => "One shelf should come out well."
  2    => "Two shelves should come out well."
  3    => "Three shelves should come out well."
  else => "All four should come out well."
}
