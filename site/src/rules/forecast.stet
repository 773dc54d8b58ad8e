// Where each shelf would end, if the kiln were held at its present temperature and then shut off.
// The advice, the gauges and the question before a shutoff all go by this.
import ./estimate { Estimate }
import ./glazes { Fate, Glaze, Load }
import ./heatwork
import ./notebook { Notebook }
import ./shelves { Shelf }
import ./shutoff { Outlook }

// A closed kiln cools so slowly that it does about this many more minutes' work at its peak.
const cooling_minutes = 10

pub fn outlook(estimate: Estimate, shelf: Shelf, glaze: Glaze) -> Outlook {
  // The claims on `advise` rest on this forecast, so it has its own. It starts from the shelf's own
  // estimate and glaze, and allows ten minutes' work for cooling.
  claim result.wanted == glaze.wanted()
  claim result.heat == estimate.heat(shelf) + 10 * heatwork.minute_at(estimate.degrees(shelf))
  claim result.gain == max(heatwork.minute_at(estimate.degrees(shelf)), 1)

  // A kiln that's too cool to gain anything counts as gaining a trace, so that its wait is merely
  // very long.
  gain = heatwork.minute_at(estimate.degrees(shelf))
  Outlook {
    heat: estimate.heat(shelf) + cooling_minutes * gain,
    gain: max(gain, 1),
    wanted: glaze.wanted(),
  }
}

pub fn outlooks(estimate: Estimate, load: Load) -> [Outlook; 4] {
  claim every shelf: Shelf {
    result[Int(shelf)] == outlook(estimate, shelf, load[Int(shelf)])
  }

  [
    outlook(estimate, :top, load[0]), outlook(estimate, :upper, load[1]),
    outlook(estimate, :lower, load[2]), outlook(estimate, :bottom, load[3]),
  ]
}

// What the console expects of a shelf if the kiln is held for this long and then shut off.
pub spec fn expected(notebook: Notebook, load: Load, shelf: Shelf, wait: Int) -> Fate {
  shutoff.fate_after(outlook(notebook.estimate, shelf, load[Int(shelf)]), wait)
}

// How many shelves it expects to suffer by that.
pub spec fn expected_losses(notebook: Notebook, load: Load, wait: Int) -> Int {
  // That's the count which `shutoff.plan` makes as small as it can.
  claim result == shutoff.spoiled_after(outlooks(notebook.estimate, load), wait)

  // It's 0 just when every shelf is suited, and 4 just when none is.
  claim (result == 0) == every shelf: Shelf { expected(notebook, load, shelf, wait) == :mature }
  claim (result < 4) == any shelf: Shelf { expected(notebook, load, shelf, wait) == :mature }

  Shelf.all.count(shelf => expected(notebook, load, shelf, wait) != :mature)
}
