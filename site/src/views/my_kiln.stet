// The two figures that set the potter's own kiln.
import icons { Icon }
import unicode
import widgets/dialog

import ../rules/setup { Figures, Gap, Misreading, Model }
import ../studio

pub fn in_brief(figures: Figures) -> Text {
  "Top {signed(figures.gap)}\u{a0}°C, thermometer {signed(figures.error)}\u{a0}°C"
}

fn signed(degrees: Int) -> Text {
  if degrees > 0 { "+{degrees}" } else if degrees < 0 { "−{-degrees}" } else { "0" }
}

// The page writes a true minus sign, so it reads one too.
fn whole_number(typed: Str) -> Int? { unicode.trim(typed).replace("−", "-").to_int() }

fn read_gap(typed: Str) -> Gap? { Gap.of(try whole_number(typed)) }

fn read_error(typed: Str) -> Misreading? { Misreading.of(try whole_number(typed)) }

pub view Settings() {
  var is_open = false

  <div class="settings">
    <button on.click={@is_open = true}><Icon name={icons.sliders_horizontal}/>"Set my kiln"</button>
    <p class="muted">
      "A kiln’s figures are what you’d find at 9:00, if you skipped to red heat and touched nothing."
    </p>
  </div>
  if @is_open { <KilnForm on.close={@is_open = false}/> }
}

// The fields are plain text, since a phone's keypad for numbers may have no minus sign.
view KilnForm(on.close) {
  var gap = "{studio.kiln.gap}"
  var error = "{studio.kiln.error}"
  var refusals = List<Text>()

  fn save() {
    match (read_gap(@gap), read_error(@error)) {
      (some(new_gap), some(new_error)) => {
        studio.set_kiln(Figures { gap: new_gap, error: new_error })
        on.close()
      }
      (new_gap, new_error) => {
        @refusals = []
        if new_gap is none {
          @refusals.push("The top’s figure has to be a whole number from −80 to 80.")
        }

        if new_error is none {
          @refusals.push("The thermometer’s figure has to be a whole number from −40 to 40.")
        }
      }
    }
  }

  <dialog.Dialog aria-label="My kiln’s figures" on.close={on.close()}>
    <form on.submit={save()}>
      <h2>"My kiln’s figures"</h2>
      <Field
        label="How many °C hotter the top is than the bottom"
        hint="From −80 to 80. Below 0, the top is cooler."
        typed={edit @gap}
      />
      <Field
        label="How many °C high the thermometer reads"
        hint="From −40 to 40. Below 0, it reads low."
        typed={edit @error}
      />
      <ul class="others muted" aria-label="For comparison">
        for model in [Model.faithful, Model.hothead] {
          figures = setup.figures_of(model, studio.kiln) else continue
          <li><strong>"{model.label}: "</strong>{in_brief(figures)}</li>
        }
      </ul>
      if not @refusals.is_empty() {
        <p class="alert danger" role="alert">{@refusals.join(" ")}</p>
      }
      <footer>
        <button type="button" on.click={on.close()}>"Cancel"</button>
        <button class="primary">"Save"</button>
      </footer>
    </form>
  </dialog.Dialog>
}

view Field(label: Str, hint: Str, edit typed: Text) {
  <label>
    {label}
    <input aria-label={label} autocomplete="off" value={edit @typed}/>
    <small>{hint}</small>
  </label>
}
