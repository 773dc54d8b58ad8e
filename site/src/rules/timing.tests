import ./advice { advise, celadons, held, see }

test "a hold of over an hour is advised against" {
  expect advise(held(1240, 0), celadons).action == :climb
}

test "in the last hour, it holds only for as long as there's gas" {
  (gas_left, action, wait, suits_all) =
    each((35, Action.hold, 34, true), (10, Action.hold, 10, true), (9, Action.climb, 9, false))

  // Five readings of 1260 °C leave celadon's window from 10 to 84 minutes off. The note of a look
  // uses no gas.
  var notebook = held(20, 954 - gas_left)
  see(edit notebook, :top, 20)
  for _ in 0..5 { notebook.record(:reading(1260)) }
  advice = advise(notebook, celadons)
  expect advice.gas_left == gas_left and advice.action == action
  expect advice.plan.wait == wait and advice.plan.suits_all() == suits_all
}

// Cone 8 is 15.2 minutes at 1260 °C, and cooling from 1240 °C gives 4.3, so shino needs 11.
test "a finished load is shut off once the thermometer is 20 °C below its highest" {
  (minutes, celsius, action) =
    each((11, 1240, Action.shut_off), (11, 1241, Action.climb), (10, 1240, Action.climb))
  var notebook = held(1260, minutes - 1)
  notebook.record(:reading(celsius))
  advice = advise(notebook, [:shino; 4])
  expect advice.action == action and advice.is_for_cooled_kiln == (action == :shut_off)
}

test "a kiln that has cooled is still held for a time that's just an hour away" {
  var notebook = held(1260, 19)
  for _ in 0..3 { notebook.record(:reading(1238)) }
  expect advise(notebook, celadons).is_for_cooled_kiln
  notebook.record(:reading(1238))
  expect advise(notebook, celadons).action == :hold and advise(notebook, celadons).plan.wait == 60
}

test "a cooled kiln is shut off even if a shelf is overfired already, which is named" {
  var notebook = held(1260, 24)
  notebook.record(:reading(1100))
  advice = advise(notebook, [:celadon, :satin_white, :celadon, :celadon])
  expect advice.action == :shut_off and advice.plan.shelves(:overfired) == [Shelf.upper]
}
