import ./cones
import ./shutoff { Window }

// The tests of the advice's parts use these three too.
pub const celadons: Load = [:celadon; 4]

// A notebook in which the thermometer has read the same for this long.
pub fn held(celsius: Int, minutes: Int) -> Notebook {
  var notebook = Notebook()
  for _ in 0..=minutes { notebook.record(:reading(celsius)) }
  notebook
}

pub fn see(edit notebook: Notebook, spyhole: Spyhole, rating: Int) {
  notebook.record(:look(spyhole, cones.usual_glimpse(heatwork.of_rating(rating))))
}

test "a cold kiln should climb" {
  advice = advise(Notebook(), celadons)
  expect advice.action == :climb and advice.plan.suits_all() and advice.reminders.is_empty()
}

// Cone 9 is 24 minutes at 1260 °C, and cone 11 is 24 × e^(34/24), or 98.97. Cooling gives 10.
test "the window leaves room for the work that's done while cooling" {
  advice = advise(held(1260, 4), celadons)
  expect advice.plan.windows[0] == Window { opens: 10, closes: 84 }
  expect advice.action == :hold and advice.plan.wait == 34
}

test "the advice counts down to a shutoff as the kiln is held" {
  expect advise(held(1260, 37), celadons).plan.wait == 1
  expect advise(held(1260, 38), celadons).action == :shut_off
}

test "glazes that can't share a firing are named before it starts" {
  plan = advise(Notebook(), [:celadon, :celadon, :satin_white, :celadon]).plan
  expect plan.shelves(:overfired) == [Shelf.lower]
}

test "a look can show that no time suits every shelf" {
  var notebook = held(1260, 10)
  expect advise(notebook, celadons).plan.suits_all()
  see(edit notebook, :top, 1262)
  see(edit notebook, :bottom, 1221)
  expect advise(notebook, celadons).plan.shelves(:underfired) == [Shelf.bottom]
}

test "a cold kiln's advice gives a shelf up just when two glazes share no range" {
  (one, other) = (each(glazes.every_range()), each(glazes.every_range()))
  do_overlap = one.from().number < other.to().number and other.from().number < one.to().number
  expect advise(Notebook(), [one, one, other, other]).plan.suits_all() == do_overlap
}
