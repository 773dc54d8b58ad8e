// What's found when the door comes down.
import ./glazes { Fate, Flame, Glaze }
import ./heatwork { Heat }
import ./kiln { Ware }
import ./shelves { Shelf }

// These are how many minutes of reduction color a glaze, and how many of strain crack a pot.
pub const minutes_to_color = 45
pub const minutes_to_crack = 20

// What the firing did to a shelf's pots. Whether that's the right color is up to their glaze.
pub data Finish { fate: Fate, is_reduced: Bool, is_cracked: Bool }

pub fn Finish.is_off_color(self, glaze: Glaze) -> Bool {
  match glaze.flame() {
    :reduction => not @is_reduced
    :oxidation => @is_reduced
    :either => false
  }
}

// Only a mature glaze has a color to be seen.
pub fn Finish.shows_off_color(self, glaze: Glaze) -> Bool {
  @fate == :mature and @is_off_color(glaze)
}

pub fn Finish.is_saleable(self, glaze: Glaze) -> Bool {
  // Whatever the glaze, the pots have to be mature and whole, and to have had the flame that it
  // needs.
  spec wrong_flame = if @is_reduced { Flame.oxidation } else { Flame.reduction }
  claim result == (@fate == :mature and not @is_cracked and glaze.flame() != wrong_flame)

  // So a copper red that has stayed green is never said to have come out well. Satin white is the
  // only built-in glaze that can do without reduction.
  claim if glaze is not :satin_white | :mine(_) and not @is_reduced { not result }

  @fate == :mature and not @is_cracked and not @is_off_color(glaze)
}

pub fn finish(glaze: Glaze, ware: Ware) -> Finish {
  Finish {
    fate: glaze.fate(ware.heat),
    is_reduced: ware.reduced_minutes >= minutes_to_color,
    is_cracked: ware.strained_minutes >= minutes_to_crack,
  }
}

pub fn hoped_for(glaze: Glaze) -> Finish {
  Finish { fate: :mature, is_reduced: glaze.flame() != :oxidation, is_cracked: false }
}

// How one shelf came out, or is expected to. The question before a shutoff, the results and the
// logbook all list these.
pub data Verdict { key shelf: Shelf, glaze: Glaze, finish: Finish }

pub fn Verdict.is_saleable(self) -> Bool { @finish.is_saleable(@glaze) }

pub fn count_saleable(verdicts: [Verdict]) -> Int { verdicts.count(it => it.is_saleable()) }

// A verdict, with the figures behind it.
pub data Outcome {
  verdict: Verdict,
  heat: Heat,
  heat_at_shutoff: Heat,
  estimated: Heat,
  reduced_minutes: Int,
}

// The percentage of the shelf's heatwork that was done after the gas went off.
pub fn Outcome.cooling_share(self) -> Int {
  if @heat == 0 { return 0 }
  (100.0 * F64(@heat - @heat_at_shutoff) / F64(@heat)).round().to_int_clamped(0, 100)
}

// `history` has the four shelves as they truly were at each minute. `drift` is how far the
// thermometer was reading above the middle of the kiln at the shutoff.
pub data Unloading {
  outcomes: [Outcome; 4],
  history: List<[Ware; 4]>,
  shut_off_at: Int,
  drift: Int,
}

pub fn Unloading.verdicts(self) -> List<Verdict> { @outcomes.map(outcome => outcome.verdict) }

pub fn Unloading.finishes(self) -> List<Finish> { @outcomes.map(outcome => outcome.verdict.finish) }

expect not finish(:shino, Ware { reduced_minutes: 44 }).is_reduced
expect finish(:shino, Ware { reduced_minutes: 45 }).is_reduced
expect not finish(:shino, Ware { strained_minutes: 19 }).is_cracked
expect finish(:shino, Ware { strained_minutes: 20 }).is_cracked
expect not Finish { fate: :mature, is_reduced: true, is_cracked: true }.is_saleable(:shino)
