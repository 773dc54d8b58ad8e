// How times and amounts are written.
import ../rules/burners
import ../rules/cones { Cone }
import ../rules/heatwork { Heat }

// Time since lighting, such as "7:05".
pub fn clock(minute: Int) -> Text { "{minute / 60}:{(minute % 60).zero_pad(2)}" }

pub fn climb(degrees_an_hour: Int) -> Text {
  if degrees_an_hour == 0 { return "level" }
  "{if degrees_an_hour > 0 { "rising" } else { "falling" }} {degrees_an_hour.abs()} °C/h"
}

// This rounds down, so that "cone 9.0" always means that cone 9 has fallen.
pub fn cone(heat: Heat) -> Text {
  number = cones.number_for(heat)
    else return if heat < Cone.four.heat() { "below cone 4" } else { "past cone 13" }
  "cone {((number * 10.0 + 1e-6).floor() / 10.0).to_fixed(1)}"
}

pub fn gas_off(minute: Int) -> Text {
  "{if minute >= burners.longest_burn { "The gas ran out" } else { "Shut off" }} at {clock(minute)}"
}

expect gas_off(959) == "Shut off at 15:59" and gas_off(960) == "The gas ran out at 16:00"
expect cone(Cone.nine.heat()) == "cone 9.0" and cone(heatwork.of_rating(1284)) == "cone 9.9"
expect cone(0) == "below cone 4" and cone(Cone.thirteen.heat()) == "past cone 13"
expect clock(425) == "7:05"
expect climb(-150) == "falling 150 °C/h" and climb(0) == "level"
