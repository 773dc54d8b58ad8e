// The console's advice, in words.
import icons { Icon }

import ../logbook
import ../rules/advice { Advice }
import ../rules/heatwork
import ../rules/kiln
import ../rules/notebook { Notebook }
import ../rules/reminders { Reminder }
import ../rules/shelves { Shelf }
import ../rules/shutoff
import ../session
import ./shelf_sentences
import ./shutting_off { ShutOffButton }
import ./words

pub view AdviceCard() {
  <section class="advice panel" aria-label="Advice">
    if session.advice is some(given) { <Lit given={given}/> } else { <Cooling/> }
  </section>
}

view Lit(given: Advice) {
  live notebook = session.current.notebook

  <header class={given.action.name}>
    <div>
      <p class="eyebrow basis">{basis(@notebook)}</p>
      <h2>{headline(given)}</h2>
      <p class="reason">{reason(given, @notebook.climb())}</p>
    </div>
    <ShutOffButton is_advised={given.action == :shut_off}/>
  </header>
  <div class="notices" aria-live="polite">
    if given.is_cracked {
      <p class="notice cracks">
        <Icon name={icons.triangle_alert}/>
        <span>
          "The pots have probably cracked, from climbing too fast while the clay was raw. "
          "The advice on when to shut off is only about heatwork."
        </span>
      </p>
    }
    if not given.plan.suits_all() {
      <p class="notice conflict">
        <Icon name={icons.triangle_alert}/>
        <span>"{shelf_sentences.conflict(given.plan)}{remedy(given)}"</span>
      </p>
    }
    if not given.close_calls.is_empty() {
      <p class="notice close-call">
        <Icon name={icons.scale}/>
        <span>{shelf_sentences.close_calls(given.close_calls)}</span>
      </p>
    }
    for i, reminder in given.reminders key i { <Remind reminder={reminder}/> }
    if given.reminders.is_empty()
        and given.plan.suits_all()
        and tip(given, @notebook.estimate.reading) is some(said) {
      <p class="notice tip">
        <Icon name={icons.lightbulb}/>
        <span>{said}</span>
      </p>
    }
  </div>
}

view Remind(reminder: Reminder) {
  <p class="notice reminder">
    match reminder {
      :too_fast => {
        <Icon name={icons.triangle_alert}/>
        <span>
          "Ease off the gas. Below {kiln.fragile_below_celsius} °C, "
          "a climb of over {kiln.safe_degrees_an_hour} °C an hour cracks pots."
        </span>
      }
      :stalled => {
        <Icon name={icons.trending_up}/>
        <span>"The climb has stalled. Give it more gas, and enough air to burn it."</span>
      }
      :look(due) => {
        <Icon name={icons.eye}/>
        <span>
          "Check the {due.map(it => it.name).join(" and ")} cones. The thermometer drifts."
        </span>
        <button class="small" on.click={session.look(due)}>"Look now"</button>
      }
    }
  </p>
}

view Cooling() {
  live reading = session.current.notebook.estimate.reading

  <header>
    <div>
      <p class="eyebrow basis">{words.gas_off(session.current.shut_off_at() else 0)}</p>
      <h2>"Cooling"</h2>
      <p class="reason">
        if @reading >= heatwork.threshold {
          "The pots go on gathering heat while the kiln is hot, most of it in the first half hour."
        } else {
          "The pots have had all the heat that they’re going to get."
        }
      </p>
    </div>
    <button class="primary" on.click={logbook.unload()}>
      <Icon name={icons.door_open}/>
      "Let it cool, and unload"
    </button>
  </header>
}

// What an old hand would say at this stage of a firing.
fn tip(given: Advice, reading: Int) -> Text? {
  if given.action == :shut_off { return "The pots will gain a little more as the kiln cools." }
  if given.action == :hold {
    return "To hold, trim the gas and the air until the thermometer is level."
  }

  if reading < kiln.fragile_below_celsius {
    return "Go gently while the clay is raw. Add a little gas and air as the climb slows."
  }

  if reading < kiln.coloring_celsius and not given.is_cracked {
    return "The pots are safe now, so you can turn up the gas."
  }

  none
}

fn basis(notebook: Notebook) -> Text {
  last = notebook.looks().last() else return "Advice from the thermometer alone"
  "Advice from the thermometer, and cones last seen at {words.clock(last.minute)}"
}

fn headline(given: Advice) -> Text {
  match given.action {
    :climb => "Keep climbing"
    :hold => "Hold for {given.plan.wait.with_noun("minute", "minutes")}"
    :shut_off => "Shut off now"
  }
}

fn reason(given: Advice, climb: Int) -> Text {
  if given.is_short_of_gas() {
    return "At this temperature, the gas runs out first, in {given.gas_left} min."
  }

  if given.action == :climb {
    return "At this temperature, the shutoff is over an hour away."
  }

  shared = shutoff.shared_window(given.plan.windows, given.plan.wait)
    else return "No shelf can gain by waiting."
  suited = if given.plan.suits_all() {
    "every shelf"
  } else {
    shelves.in_words(given.plan.shelves(:mature))
  }

  if given.is_for_cooled_kiln {
    return "That suits {suited}. The kiln has cooled, and there’s little to gain by waiting."
  }

  latest = min(shared.closes, given.gas_left)
  if given.action == :shut_off {
    spare = if latest == 0 { "no time" } else { "{latest} min" }
    return "That suits {suited}, counting the cooling, with {spare} to spare."
  }

  "At this temperature, a shutoff {max(shared.opens, 0)} to {latest} min from now suits {suited}."
    + (if climb >= 20 { " The kiln is still rising, so it will be sooner." } else { "" })
}

// The damper can help only while there's time, and if every clash is the same way up.
fn remedy(given: Advice) -> Str {
  if given.action == :shut_off { return "" }
  var is_too_high = false, is_too_low = false
  for ahead in Shelf.all {
    for behind in Shelf.all {
      if not given.plan.outruns(ahead, behind) { continue }
      if ahead.height > behind.height { is_too_high = true } else { is_too_low = true }
    }
  }

  match (is_too_high, is_too_low) {
    (true, false) => " Opening the damper pulls heat down."
    (false, true) => " Closing the damper holds heat up."
    else => ""
  }
}
