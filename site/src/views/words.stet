// How times and amounts are written.

// Time since lighting, such as "7:05".
pub fn clock(minute: Int) -> Text { "{minute / 60}:{(minute % 60).zero_pad(2)}" }

pub fn climb(degrees_an_hour: Int) -> Text {
  if degrees_an_hour == 0 { return "level" }
  "{if degrees_an_hour > 0 { "rising" } else { "falling" }} {degrees_an_hour.abs()} °C/h"
}

expect clock(425) == "7:05"
expect climb(-150) == "falling 150 °C/h" and climb(0) == "level"
