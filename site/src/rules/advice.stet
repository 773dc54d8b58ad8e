// What the console tells the potter. It's given the notebook and the load, and never the kiln or
// its settings. Each part is worked out in its own module, and this one puts them together and
// claims what the whole promises.
import ./close_calls { CloseCalls }
import ./cracks
import ./forecast { expected, expected_losses }
import ./glazes { Load }
import ./heatwork
import ./notebook { Notebook, highest_in }
import ./reminders { Reminder }
import ./shelves { Shelf, Spyhole }
import ./shutoff { Plan }
import ./timing { Action }

pub data Advice {
  action: Action,
  plan: Plan,
  close_calls: CloseCalls = CloseCalls {},
  reminders: List<Reminder>,
  // This is in minutes.
  gas_left: Size,
  // The shutoff has been brought forward, since the load is done and the kiln has cooled.
  is_for_cooled_kiln: Bool = false,
  // The pots have probably cracked. The rest of the advice takes no account of that.
  is_cracked: Bool = false,
}

// At this temperature, the gas will run out within the hour, before every shelf is ready.
pub fn Advice.is_short_of_gas(self) -> Bool {
  @action == :climb and @gas_left <= timing.longest_hold
}

// The spyholes that it asks the potter to look through.
pub fn Advice.looks(self) -> List<Spyhole> {
  for reminder in @reminders {
    if reminder is :look(due) { return due }
  }

  []
}

// The times that it chooses from. Until the last hour of gas, a time that's too far off for the gas
// only means that the kiln has to go hotter.
pub spec fn is_a_choice(notebook: Notebook, wait: Int) -> Bool {
  wait == 0 or (wait > 0 and (notebook.minutes() < 15 * 60 or notebook.minutes() + wait <= 16 * 60))
}

// No shelf needs more heat, and the thermometer is at least 20 °C below its highest reading.
spec fn is_done_and_cooled(notebook: Notebook, load: Load) -> Bool {
  notebook.estimate.reading <= highest_in(notebook.notes) - 20
    and every shelf: Shelf { expected(notebook, load, shelf, 0) != :underfired }
}

pub fn advise(notebook: Notebook, load: Load) -> Advice {
  // The fate that it gives each shelf is the one that the shelf's own estimate and glaze lead to.
  claim every shelf: Shelf {
    result.plan.fate(shelf) == expected(notebook, load, shelf, result.plan.wait)
  }

  // So are the times that it gives for each shelf, which the gauges show.
  claim every shelf: Shelf {
    every wait: Int {
      result.plan.windows[Int(shelf)].fate(wait) == expected(notebook, load, shelf, wait)
    }
  }

  // The time that it advises is still to come, and no other would spoil fewer shelves.
  claim is_a_choice(notebook, result.plan.wait)
  claim every other: Int {
    if is_a_choice(notebook, other) {
      expected_losses(notebook, load, result.plan.wait) <= expected_losses(notebook, load, other)
    }
  }

  // It never gives a shelf up while some time would suit them all.
  claim every wait: Int {
    if is_a_choice(notebook, wait)
        and every shelf: Shelf { expected(notebook, load, shelf, wait) == :mature } {
      result.plan.suits_all()
    }
  }

  claim (result.action == :shut_off) == (result.plan.wait == 0)

  // It says to climb if a hold would be over an hour, or if the gas would run out on a shelf that
  // needs more.
  claim result.gas_left == max(16 * 60 - notebook.minutes(), 0)
  claim (result.action == :climb)
    == (result.plan.wait > 60
      or (0 < result.plan.wait == result.gas_left
        and any shelf: Shelf { result.plan.fate(shelf) == :underfired }))

  // It never has a finished load reheated. Nor does it keep one waiting for a time that's over an
  // hour away, however much gas is left.
  spec aim = shutoff.plan(forecast.outlooks(notebook.estimate, load)).wait
  claim if is_done_and_cooled(notebook, load) { result.action != :climb }
  claim if is_done_and_cooled(notebook, load) and aim > 60 { result.action == :shut_off }
  claim result.is_for_cooled_kiln == (is_done_and_cooled(notebook, load) and aim > 60)

  // It never writes off the whole load while some time would save a shelf.
  claim every wait: Int {
    if is_a_choice(notebook, wait)
        and any shelf: Shelf { expected(notebook, load, shelf, wait) == :mature } {
      any shelf: Shelf { result.plan.fate(shelf) == :mature }
    }
  }

  // When it says to hold or shut off, and that this suits every shelf, it names just the shelves
  // whose forecast is less than 4 °C inside either end of their range. Otherwise it names none.
  spec is_promised = result.action != :climb and result.plan.suits_all()
  claim every shelf: Shelf {
    glaze = load[Int(shelf)]
    heat = shutoff.heat_after(forecast.outlook(notebook.estimate, shelf, glaze), result.plan.wait)
    result.close_calls.underfired.has(shelf)
        == (is_promised and heat < heatwork.of_rating(glaze.from().celsius + 4))
      and result.close_calls.overfired.has(shelf)
        == (is_promised and heat > heatwork.of_rating(glaze.to().celsius - 4))
  }

  // It asks for a look at just the spyholes where one is due, unless the pots are about to crack.
  claim if not result.reminders.has(:too_fast) {
    every spyhole: Spyhole {
      notebook.is_look_due(spyhole)
        == any reminder in result.reminders { reminder is :look(due) and due.has(spyhole) }
    }
  }

  // That's only in a cool kiln, so it never hides an hourly look.
  claim if result.reminders.has(:too_fast) { notebook.estimate.reading < 620 }

  // It warns of a stall whether or not a look is due.
  claim if not result.reminders.has(:too_fast) {
    result.reminders.has(:stalled) == (result.action == :climb and reminders.has_stalled(notebook))
  }

  // It says that the pots have cracked after 20 minutes of strain, whatever else it says.
  claim result.is_cracked == (cracks.strained_minutes(notebook.readings()) >= 20)

  // It never keeps the gas on when every shelf is already thought to be overfired.
  claim if every shelf: Shelf { expected(notebook, load, shelf, 0) == :overfired } {
    result.action == :shut_off
  }

  forecasts = forecast.outlooks(notebook.estimate, load)
  gas_left = timing.gas_left(notebook)
  is_for_cooled_kiln = timing.is_for_cooled_kiln(notebook, forecasts)
  plan = timing.plan(forecasts, gas_left, is_for_cooled_kiln)
  action = timing.action_for(plan, gas_left)

  // A finished load has no underfired shelf to climb for as the gas runs out. So only a long wait
  // could have it reheated, and the plan for a cooled kiln rules that out.
  prove if is_done_and_cooled(notebook, load) { shutoff.needs_no_more(forecasts) }
  prove if shutoff.needs_no_more(forecasts) {
    (action == :climb) == (plan.wait > timing.longest_hold)
  }

  Advice {
    action,
    plan,
    close_calls: if action != :climb and plan.suits_all() {
      close_calls.after(forecasts, load, plan.wait)
    } else {
      CloseCalls {}
    },
    reminders: reminders.due(notebook, action == :climb),
    gas_left,
    is_for_cooled_kiln,
    is_cracked: cracks.are_likely(notebook),
  }
}

// A notebook holds nothing that its notes don't settle, so all of the advice follows from them,
// including the reminders. A field that's added to Notebook has to be tied to the notes too.
pub proof fn the_same_notes_give_the_same_advice(one: Notebook, other: Notebook, load: Load) {
  require one.notes == other.notes

  claim identical(one, other)
  claim advise(one, load) == advise(other, load)
}

// Only a glaze's cones count, so its flame and color never change the advice.
pub proof fn color_never_changes_the_advice(notebook: Notebook, one: Load, other: Load) {
  require every i in 0..4 {
    one[i].from() == other[i].from() and one[i].to() == other[i].to()
  }

  claim advise(notebook, one) == advise(notebook, other)

  // The advice reads a glaze only through these two ranges, for the forecasts and the close calls.
  prove every i in 0..4 {
    one[i].wanted() == other[i].wanted() and one[i].inner() == other[i].inner()
  }

  spec forecasts = forecast.outlooks(notebook.estimate, one)
  prove identical(forecasts, forecast.outlooks(notebook.estimate, other))
  prove every wait: Int {
    close_calls.after(forecasts, one, wait) == close_calls.after(forecasts, other, wait)
  }
}
