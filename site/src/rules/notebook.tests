fn read(edit notebook: Notebook, readings: [Int]) {
  for celsius in readings { notebook.record(:reading(celsius)) }
}

fn hold(edit notebook: Notebook, celsius: Int, minutes: Int) {
  read(edit notebook, List.filled(minutes, celsius))
}

test "a new notebook has only the cold kiln's reading" {
  expect Notebook().readings() == [20] and Notebook().looks().is_empty() and Notebook().climb() == 0
}

test "a look is filed under the minute and the reading at which it was taken" {
  var notebook = Notebook()
  read(edit notebook, [25, 31])
  notebook.record(:look(:bottom, cones.glimpse(0)))
  read(edit notebook, [36])
  expect notebook.readings() == [20, 25, 31, 36]
  expect notebook.looks()
    == [Look { minute: 2, spyhole: :bottom, glimpse: cones.glimpse(0), reading: 31 }]
}

test "the climb is over the last ten minutes, or as many as there have been" {
  var notebook = Notebook()
  read(edit notebook, [25, 30])
  expect notebook.climb() == 300
  hold(edit notebook, 30, 9)
  expect notebook.climb() == 30
  read(edit notebook, [27])
  expect notebook.climb() == -18
}

test "a look is due at cone 4, and again once the heatwork has grown fourfold" {
  var notebook = Notebook()
  hold(edit notebook, 1162, 24)
  expect not notebook.is_look_due(:top)
  hold(edit notebook, 1162, 1)
  expect notebook.is_look_due(:top)
  notebook.record(:look(:top, cones.glimpse(Cone.four.heat())))
  expect not notebook.is_look_due(:top) and notebook.is_look_due(:bottom)
  hold(edit notebook, 1162, 71)
  expect not notebook.is_look_due(:top)
  hold(edit notebook, 1162, 1)
  expect notebook.is_look_due(:top)
}

test "from cone 6 on, a look is due once the heatwork has doubled" {
  var notebook = Notebook()
  hold(edit notebook, 1222, 25)
  notebook.record(:look(:top, cones.glimpse(Cone.six.heat())))
  hold(edit notebook, 1222, 23)
  expect not notebook.is_look_due(:top)
  hold(edit notebook, 1222, 1)
  expect notebook.is_look_due(:top)
}
