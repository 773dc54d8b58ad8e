// When to shut off, and what to do until then. shutoff.stet finds the best time for the forecasts,
// and this adds what they leave out: the gas that's left, and whether the kiln has cooled.
import ./burners
import ./notebook { Notebook }
import ./shelves { Shelf }
import ./shutoff { Outlook, Plan }

// Beyond this, holding would waste gas, and it's better to go hotter.
pub const longest_hold = 60

// A kiln that reads this many °C below its highest has cooled.
const cooled_degrees = 20

pub type Action = climb | hold | shut_off

// This is in minutes.
pub fn gas_left(notebook: Notebook) -> Size { max(burners.longest_burn - notebook.minutes(), 0) }

// The load is finished, and the kiln has cooled so far that the best time is over an hour away. The
// usual advice would be to climb, which would reheat it for nothing.
pub fn is_for_cooled_kiln(notebook: Notebook, forecasts: [Outlook; 4]) -> Bool {
  notebook.estimate.reading <= notebook.highest_reading - cooled_degrees
    and shutoff.needs_no_more(forecasts)
    and shutoff.plan(forecasts).wait > longest_hold
}

pub fn plan(forecasts: [Outlook; 4], gas_left: Size, is_for_cooled_kiln: Bool) -> Plan {
  // A cooled kiln or a lack of gas can only bring the best time forward.
  claim result.wait <= shutoff.plan(forecasts).wait

  // It names no shelf just when none would be spoiled, and every shelf just when all would be.
  spec losses = shutoff.spoiled_after(forecasts, result.wait)
  claim (losses == 0) == result.suits_all()
  claim (losses < 4) == any shelf: Shelf { result.fate(shelf) == :mature }

  // Stopping now costs no shelf, since none needs more.
  if is_for_cooled_kiln { return shutoff.at_once(forecasts) }

  // In the last hour, only a time that the gas reaches will do.
  if gas_left <= longest_hold { return shutoff.plan(forecasts, deadline: gas_left) }

  // Before that, a time beyond the gas only means that the kiln has to go hotter.
  shutoff.plan(forecasts)
}

pub fn action_for(chosen: Plan, gas_left: Size) -> Action {
  if chosen.wait == 0 { return :shut_off }
  if chosen.wait == gas_left and Shelf.all.any(shelf => chosen.fate(shelf) == :underfired) {
    return :climb
  }

  if chosen.wait <= longest_hold { :hold } else { :climb }
}
