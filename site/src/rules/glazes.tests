import colors
import json

import ./script { Script }
import ./setup { Setup }

// A glaze of the potter's own, for other tests to use too.
pub fn own(from: Cone, to: Cone, flame: Flame = :either) -> Glaze {
  :mine(Recipe { id: "test", name: "Test", from, to, flame, color: colors.rgb(58, 110, 165) })
}

// One for each range that she may choose.
pub fn every_range() -> List<Glaze> {
  ends = cones.for_ranges
  ends.flat_map(from => ends.filter(to => to.number > from.number).map(to => own(from, to)))
}

expect every_range().size == 36

// A Recipe can't be generated, since it has a Color. So a test draws these, for any of the glazes.
pub data Pick { is_mine: Bool, number: u8, flame: Flame }

pub fn picked(picks: [Pick; 4]) -> Load {
  var load = Setup {}.load
  for i, pick in picks {
    range = every_range()[pick.number % 36]
    load[i] = if pick.is_mine {
      own(range.from(), range.to(), pick.flame)
    } else {
      built_in[pick.number % 7]
    }
  }

  load
}

test "one of my own matures from its first cone until its last" {
  glaze = own(:five, :thirteen)
  expect glaze.fate(Cone.five.heat() - 1) == :underfired and glaze.fate(Cone.five.heat()) == :mature
  expect glaze.fate(Cone.thirteen.heat() - 1) == :mature
  expect glaze.fate(Cone.thirteen.heat()) == :overfired
}

test "a built-in glaze is saved by its name, and one of my own with all of its recipe" {
  load: Load = [:shino, own(:five, :six, :oxidation), :celadon, :satin_white]
  saved = `["shino",{"mine":{"id":"test","name":"Test","from":"five","to":"six",`
    + `"flame":"oxidation","color":"#3a6ea5"}},"celadon","satin_white"]`
  fired = Script { setup: Setup { load } }
  expect json.encode(fired).contains(saved) and json.decode<Script>(json.encode(fired)) == fired
}

test "the pack gains cone 5, 7 or 13 only if it begins or ends a range, and stays in order" {
  (glaze, numbers) = each(
    (Glaze.satin_white, "4 6 8 9 10 11 12"),
    (own(:five, :six), "4 5 6 8 9 10 11 12"),
    (own(:six, :seven), "4 6 7 8 9 10 11 12"),
    (own(:seven, :thirteen), "4 6 7 8 9 10 11 12 13"),
    (own(:five, :thirteen), "4 5 6 8 9 10 11 12 13"),
  )
  expect pack_for([:shino, glaze, :shino, :shino]).map(cone => "{cone.number}").join(" ") == numbers
}
