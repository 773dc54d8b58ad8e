// The sentences that name shelves, for what would spoil them or for the flame that they need.
import ../rules/close_calls { CloseCalls }
import ../rules/glazes { Fate, Load }
import ../rules/shelves { Shelf }
import ../rules/shutoff { Plan }
import ../rules/unloading

// Names the shelves that a plan gives up.
pub fn conflict(plan: Plan) -> Text {
  harms = by_fate(plan.shelves(:overfired), plan.shelves(:underfired), "would be", "would be")
  "No shutoff time suits every shelf. At the best one, {harms}."
}

// Names the shelves that only just suit.
pub fn close_calls(close: CloseCalls) -> Text {
  risks = by_fate(close.overfired, close.underfired, "risks being", "risk being")
  "A close call: {risks}. The margin is less than {glazes.close_call_degrees} °C,"
    + " and the estimate could be out by that much."
}

// A clause for each fate that has any shelves. Its verb is `singular` for one, and `plural` for
// more.
fn by_fate(overfired: [Shelf], underfired: [Shelf], singular: Str, plural: Str) -> Text {
  var clauses = List<Text>()
  for (named, fate) in [(overfired, Fate.overfired), (underfired, Fate.underfired)] {
    if named.is_empty() { continue }
    verb = if named.size == 1 { singular } else { plural }
    clauses.push("{shelves.in_words(named)} {verb} {fate.name}")
  }

  clauses.join(", and ")
}

// Names the shelves that need the tally to reach 45, and those that need it not to.
pub fn color_needs(load: Load) -> Text {
  (reduced, oxidized) =
    (glazes.shelves_needing(:reduction, load), glazes.shelves_needing(:oxidation, load))
  var needs = List<Text>()
  if not reduced.is_empty() {
    needs.push("{in_need(reduced)} {unloading.minutes_to_color}")
  }

  if not oxidized.is_empty() {
    needs.push("{named_or_all(oxidized)} must stay under {unloading.minutes_to_color}")
  }

  if needs.is_empty() { return "All four shelves take either flame." }
  "For color, {needs.join(", and ")}."
}

// Names the shelves on each side, if the load needs both flames.
pub fn flame_clash(load: Load) -> Text? {
  (reduced, oxidized) =
    (glazes.shelves_needing(:reduction, load), glazes.shelves_needing(:oxidation, load))
  if reduced.is_empty() or oxidized.is_empty() { return none }
  "This load wants both flames: {in_need(reduced)} reduction, and {in_need(oxidized)} oxidation."
    + " You can light it, but some may come out off color."
}

fn in_need(named: [Shelf]) -> Text {
  "{named_or_all(named)} {if named.size == 1 { "needs" } else { "need" }}"
}

fn named_or_all(named: [Shelf]) -> Text {
  if named.size == Shelf.all.size { "all four shelves" } else { shelves.in_words(named) }
}
