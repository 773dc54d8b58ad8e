// Whether the pots are about to crack, or have cracked, as far as the thermometer can tell. The
// advice and the question before a shutoff both go by this.
import ./kiln { fragile_below_celsius, safe_degrees_an_hour }
import ./notebook { Notebook }
import ./unloading

// A shelf may be cooler than the thermometer reads, or climbing faster. So the warning lasts this
// many °C past the point where clay stops being fragile, and starts this many °C an hour short of
// the climb that strains it.
const reading_margin = 20
const climb_margin = 30

pub fn are_threatened(notebook: Notebook) -> Bool {
  notebook.estimate.reading < fragile_below_celsius + reading_margin
    and notebook.climb(5) > safe_degrees_an_hour - climb_margin
}

pub fn are_likely(notebook: Notebook) -> Bool {
  strained_minutes(notebook.readings()) >= unloading.minutes_to_crack
}

// How long the thermometer has shown raw clay climbing too fast.
pub fn strained_minutes(readings: [Int]) -> Int {
  var strained = 0
  for minute in 1..readings.size {
    if readings[minute - 1] >= fragile_below_celsius { continue }

    // Readings are whole degrees, so a minute that seems to be just at the limit could be on either
    // side of it. The last five settle that.
    is_at_limit = (readings[minute] - readings[minute - 1]) * 60 == safe_degrees_an_hour
    span = if is_at_limit { min(5, minute) } else { 1 }
    if (readings[minute] - readings[minute - span]) * 60 > safe_degrees_an_hour * span {
      strained += 1
    }
  }

  strained
}
