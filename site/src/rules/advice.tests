import ./cones
import ./shutoff { Window }

// The tests of the advice's parts use these three too.
pub const celadons: Load = [:celadon; 4]

// A notebook in which the thermometer has read the same for this long.
pub fn held(celsius: Int, minutes: Int) -> Notebook {
  var notebook = Notebook()
  for _ in 0..=minutes { notebook.record(:reading(celsius)) }
  notebook
}

pub fn see(edit notebook: Notebook, spyhole: Spyhole, rating: Int) {
  notebook.record(:look(spyhole, cones.glimpse(heatwork.of_rating(rating))))
}

test "a cold kiln should climb" {
  advice = advise(Notebook(), celadons)
  expect advice.action == :climb and advice.plan.suits_all() and advice.reminders.is_empty()
}

// Cone 9 is 24 minutes at 1260 °C, and cone 11 is 24 × e^(34/24), or 98.97. Cooling gives 10.
test "the window leaves room for the work that's done while cooling" {
  advice = advise(held(1260, 4), celadons)
  expect advice.plan.windows[0] == Window { opens: 10, closes: 84 }
  expect advice.action == :hold and advice.plan.wait == 34
}

test "the advice counts down to a shutoff as the kiln is held" {
  expect advise(held(1260, 37), celadons).plan.wait == 1
  expect advise(held(1260, 38), celadons).action == :shut_off
}

test "a hold of over an hour is advised against" {
  expect advise(held(1240, 0), celadons).action == :climb
}

test "glazes that can't share a firing are named before it starts" {
  plan = advise(Notebook(), [:celadon, :celadon, :satin_white, :celadon]).plan
  expect plan.shelves(:overfired) == [Shelf.lower]
}

test "a look can show that no time suits every shelf" {
  var notebook = held(1260, 10)
  expect advise(notebook, celadons).plan.suits_all()
  see(edit notebook, :top, 1262)
  see(edit notebook, :bottom, 1221)
  expect advise(notebook, celadons).plan.shelves(:underfired) == [Shelf.bottom]
}

test "a cold kiln's advice gives a shelf up just when two glazes share no range" {
  (one, other) = (each(glazes.every_range()), each(glazes.every_range()))
  do_overlap = one.from().number < other.to().number and other.from().number < one.to().number
  expect advise(Notebook(), [one, one, other, other]).plan.suits_all() == do_overlap
}

test "in the last hour, it holds only for as long as there's gas" {
  (gas_left, action, wait, suits_all) =
    each((35, Action.hold, 34, true), (10, Action.hold, 10, true), (9, Action.climb, 9, false))

  // As above, the window is from 10 to 84 minutes off. The note of a look uses no gas.
  var notebook = held(20, 954 - gas_left)
  see(edit notebook, :top, 20)
  for _ in 0..5 { notebook.record(:reading(1260)) }
  advice = advise(notebook, celadons)
  expect advice.gas_left == gas_left and advice.action == action
  expect advice.plan.wait == wait and advice.plan.suits_all() == suits_all
}

// Cone 8 is 15.2 minutes at 1260 °C, and cooling from 1240 °C gives 4.3, so shino needs 11.
test "a finished load is shut off once the thermometer is 20 °C below its highest" {
  (minutes, celsius, action) =
    each((11, 1240, Action.shut_off), (11, 1241, Action.climb), (10, 1240, Action.climb))
  var notebook = held(1260, minutes - 1)
  notebook.record(:reading(celsius))
  advice = advise(notebook, [:shino; 4])
  expect advice.action == action and advice.is_for_cooled_kiln == (action == :shut_off)
}

test "a kiln that has cooled is still held for a time that's just an hour away" {
  var notebook = held(1260, 19)
  for _ in 0..3 { notebook.record(:reading(1238)) }
  expect advise(notebook, celadons).is_for_cooled_kiln
  notebook.record(:reading(1238))
  expect advise(notebook, celadons).action == :hold and advise(notebook, celadons).plan.wait == 60
}

test "a cooled kiln is shut off even if a shelf is overfired already, which is named" {
  var notebook = held(1260, 24)
  notebook.record(:reading(1100))
  advice = advise(notebook, [:celadon, :satin_white, :celadon, :celadon])
  expect advice.action == :shut_off and advice.plan.shelves(:overfired) == [Shelf.upper]
}
