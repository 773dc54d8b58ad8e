// How times and amounts are written.
import ../rules/burners
import ../rules/close_calls { CloseCalls }
import ../rules/cones { Cone }
import ../rules/glazes { Fate, Load }
import ../rules/heatwork { Heat }
import ../rules/shelves { Shelf }
import ../rules/shutoff { Plan }
import ../rules/unloading

// Time since lighting, such as "7:05".
pub fn clock(minute: Int) -> Text { "{minute / 60}:{(minute % 60).zero_pad(2)}" }

pub fn climb(degrees_an_hour: Int) -> Text {
  if degrees_an_hour == 0 { return "level" }
  "{if degrees_an_hour > 0 { "rising" } else { "falling" }} {degrees_an_hour.abs()} °C/h"
}

// This rounds down, so that "cone 9.0" always means that cone 9 has fallen.
pub fn cone(heat: Heat) -> Text {
  number = cones.number_for(heat)
    else return if heat < Cone.four.heat() { "below cone 4" } else { "past cone 13" }
  "cone {((number * 10.0 + 1e-6).floor() / 10.0).to_fixed(1)}"
}

pub fn gas_off(minute: Int) -> Text {
  "{if minute >= burners.longest_burn { "The gas ran out" } else { "Shut off" }} at {clock(minute)}"
}

// Names the shelves that a plan gives up.
pub fn conflict(plan: Plan) -> Text {
  var harms = List<Text>()
  for fate in [Fate.overfired, Fate.underfired] {
    named = plan.shelves(fate)
    if not named.is_empty() { harms.push("{shelves.in_words(named)} would be {fate.name}") }
  }

  "No shutoff time suits every shelf. At the best one, {harms.join(", and ")}."
}

// Names the shelves that need the tally to reach 45, and those that need it not to.
pub fn color_needs(load: Load) -> Text {
  (reduced, oxidized) =
    (glazes.shelves_needing(:reduction, load), glazes.shelves_needing(:oxidation, load))
  var needs = List<Text>()
  if not reduced.is_empty() {
    needs.push("{in_need(reduced)} {unloading.minutes_to_color}")
  }

  if not oxidized.is_empty() {
    needs.push("{named_or_all(oxidized)} must stay under {unloading.minutes_to_color}")
  }

  if needs.is_empty() { return "All four shelves take either flame." }
  "For color, {needs.join(", and ")}."
}

// Names the shelves on each side, if the load needs both flames.
pub fn flame_clash(load: Load) -> Text? {
  (reduced, oxidized) =
    (glazes.shelves_needing(:reduction, load), glazes.shelves_needing(:oxidation, load))
  if reduced.is_empty() or oxidized.is_empty() { return none }
  "This load wants both flames: {in_need(reduced)} reduction, and {in_need(oxidized)} oxidation."
    + " You can light it, but some may come out off color."
}

fn in_need(named: [Shelf]) -> Text {
  "{named_or_all(named)} {if named.size == 1 { "needs" } else { "need" }}"
}

fn named_or_all(named: [Shelf]) -> Text {
  if named.size == Shelf.all.size { "all four shelves" } else { shelves.in_words(named) }
}

// Names the shelves that only just suit.
pub fn close_calls(close: CloseCalls) -> Text {
  var risks = List<Text>()
  for (named, fate) in [(close.overfired, Fate.overfired), (close.underfired, Fate.underfired)] {
    if named.is_empty() { continue }
    verb = if named.size == 1 { "risks" } else { "risk" }
    risks.push("{shelves.in_words(named)} {verb} being {fate.name}")
  }

  "A close call: {risks.join(", and ")}. The margin is less than {glazes.close_call_degrees} °C,"
    + " and the estimate could be out by that much."
}

expect gas_off(959) == "Shut off at 15:59" and gas_off(960) == "The gas ran out at 16:00"
expect cone(Cone.nine.heat()) == "cone 9.0" and cone(heatwork.of_rating(1284)) == "cone 9.9"
expect cone(0) == "below cone 4" and cone(Cone.thirteen.heat()) == "past cone 13"
expect clock(425) == "7:05"
expect climb(-150) == "falling 150 °C/h" and climb(0) == "level"
