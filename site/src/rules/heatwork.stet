// Heatwork is temperature added up over time. It's what matures a pot and what bends a cone.

// An amount of heatwork. One unit is a minute at `threshold`.
pub type Heat = Int where it >= 0

// Below this temperature, in °C, clay and glaze don't mature at all.
pub const threshold = 700

// A minute counts e times as much for every 24 °C. That fits the published charts, in which cone 10
// falls at about 1251 °C on a climb of 15 °C an hour, 1285 °C at 60 and 1305 °C at 150.
const degrees_per_fold = 24.0

// This is about a minute at 1470 °C, by when everything in the kiln has long since melted.
const most_in_a_minute = 100_000_000_000_000

// The heatwork of one minute at this temperature, whether or not the burners are lit.
pub fn minute_at(celsius: Int) -> Heat {
  claim (result > 0) == (celsius >= threshold)

  if celsius < threshold { return 0 }
  (F64(celsius - threshold) / degrees_per_fold).exp().to_int_clamped(1, most_in_a_minute)
}

// Cones are rated on a steady climb of 60 °C an hour. This is the heatwork of such a climb.
pub fn of_rating(celsius: Int) -> Heat { 24 * minute_at(celsius) }

// The temperature at which that standard climb has done this much work. It undoes `of_rating`, and
// gives an even scale on which to draw and compare heatwork.
pub fn rating(heat: Heat) -> F64 {
  F64(threshold) + degrees_per_fold * (max(F64(heat), degrees_per_fold) / degrees_per_fold).ln()
}
