// What the console expects at unloading, if the gas goes off now. It's given the notebook, the load
// and the tally, and never the kiln, so it tells the potter nothing that only a look should.
import ./advice { Advice }
import ./cracks
import ./forecast
import ./glazes { Load }
import ./notebook { Notebook }
import ./shelves { Shelf }
import ./unloading { Finish, Verdict }

// The shelves are from the top down.
pub data Preview { verdicts: [Verdict; 4] }

// A kiln can't be relit, so one press shuts it off only when there's nothing to regret.
pub fn Preview.calls_for_a_question(self, given: Advice) -> Bool {
  spec is_all_well = every verdict in @verdicts { verdict.is_saleable() }
  claim result == not (given.action == :shut_off and is_all_well)

  given.action != :shut_off or unloading.count_saleable(@verdicts) < Shelf.all.size
}

pub fn foresee(notebook: Notebook, load: Load, tally: Int) -> Preview {
  // Each shelf has its own glaze, and the fate that the advice expects of shutting off now, which
  // counts the cooling. Its color goes by the tally, and its cracks by the readings.
  claim every shelf: Shelf {
    found = result.verdicts[Int(shelf)]
    found.shelf == shelf
      and found.glaze == load[Int(shelf)]
      and found.finish.fate == forecast.expected(notebook, load, shelf, 0)
      and found.finish.is_reduced == (tally >= 45)
      and found.finish.is_cracked == (cracks.strained_minutes(notebook.readings()) >= 20)
  }

  is_reduced = tally >= unloading.minutes_to_color
  is_cracked = cracks.are_likely(notebook)
  Preview {
    verdicts: [
      verdict_on(notebook, load, :top, is_reduced, is_cracked),
      verdict_on(notebook, load, :upper, is_reduced, is_cracked),
      verdict_on(notebook, load, :lower, is_reduced, is_cracked),
      verdict_on(notebook, load, :bottom, is_reduced, is_cracked),
    ],
  }
}

fn verdict_on(
  notebook: Notebook,
  load: Load,
  shelf: Shelf,
  is_reduced: Bool,
  is_cracked: Bool,
) -> Verdict {
  glaze = load[Int(shelf)]
  fate = glaze.fate(forecast.outlook(notebook.estimate, shelf, glaze).heat)
  Verdict { shelf, glaze, finish: Finish { fate, is_reduced, is_cracked } }
}

// Two kilns that have shown the console the same get the same question, whatever is inside them.
pub proof fn the_same_notes_give_the_same_preview(
  one: Notebook,
  other: Notebook,
  load: Load,
  tally: Int,
) {
  require one.notes == other.notes

  claim foresee(one, load, tally) == foresee(other, load, tally)
}

// One press never ends a firing in which the console can see that a shelf would be lost, whether to
// its heatwork or to the wrong flame.
pub proof fn no_loss_goes_unasked(notebook: Notebook, load: Load, tally: Int, given: Advice) {
  require not foresee(notebook, load, tally).calls_for_a_question(given)

  claim every shelf: Shelf { forecast.expected(notebook, load, shelf, 0) == :mature }
  claim every glaze in load {
    if glaze.flame() == :reduction { tally >= 45 }
  }

  claim every glaze in load {
    if glaze.flame() == :oxidation { tally < 45 }
  }
}
