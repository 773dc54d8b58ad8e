fn read(edit notebook: Notebook, readings: [Int]) {
  for celsius in readings { notebook.record(:reading(celsius)) }
}

fn hold(edit notebook: Notebook, celsius: Int, minutes: Int) {
  read(edit notebook, List.filled(minutes, celsius))
}

test "a new notebook has only the cold kiln's reading" {
  expect Notebook().readings() == [20] and Notebook().looks().is_empty() and Notebook().climb() == 0
}

test "a look is filed under the minute and the reading at which it was taken" {
  var notebook = Notebook()
  read(edit notebook, [25, 31])
  notebook.record(:look(:bottom, cones.usual_glimpse(0)))
  read(edit notebook, [36])
  expect notebook.readings() == [20, 25, 31, 36]
  expect notebook.looks()
    == [Look { minute: 2, spyhole: :bottom, glimpse: cones.usual_glimpse(0), reading: 31 }]
}

test "the climb is over the last ten minutes, or as many as there have been" {
  var notebook = Notebook()
  read(edit notebook, [25, 30])
  expect notebook.climb() == 300
  hold(edit notebook, 30, 9)
  expect notebook.climb() == 30
  read(edit notebook, [27])
  expect notebook.climb() == -18
}

test "a look is due at cone 4, and again once the heatwork has grown fourfold" {
  var notebook = Notebook()
  hold(edit notebook, 1162, 24)
  expect not notebook.is_look_due(:top)
  hold(edit notebook, 1162, 1)
  expect notebook.is_look_due(:top)
  notebook.record(:look(:top, cones.usual_glimpse(Cone.four.heat())))
  expect not notebook.is_look_due(:top) and notebook.is_look_due(:bottom)

  // By then an hourly look is due anyway.
  hold(edit notebook, 1162, 71)
  expect not notebook.has_grown_since_seen(:top)
  hold(edit notebook, 1162, 1)
  expect notebook.has_grown_since_seen(:top)
}

test "from cone 6 on, a look is due once the heatwork has doubled" {
  var notebook = Notebook()
  hold(edit notebook, 1222, 25)
  notebook.record(:look(:top, cones.usual_glimpse(Cone.six.heat())))
  hold(edit notebook, 1222, 23)
  expect not notebook.is_look_due(:top)
  hold(edit notebook, 1222, 1)
  expect notebook.is_look_due(:top)
}

fn due(notebook: Notebook) -> List<Spyhole> { Spyhole.all.filter(it => notebook.is_look_due(it)) }

test "a look is due an hour after the first reading of 1000 °C, while it reads that much" {
  var notebook = Notebook()
  notebook.record(:look(:top, cones.usual_glimpse(0)))
  hold(edit notebook, 999, 100)
  hold(edit notebook, 1000, 1)

  // A dip doesn't start the hour again.
  hold(edit notebook, 900, 58)
  hold(edit notebook, 1000, 1)
  expect due(notebook).is_empty()
  hold(edit notebook, 1000, 1)
  expect due(notebook) == [Spyhole.top, Spyhole.bottom]
  hold(edit notebook, 999, 1)
  expect due(notebook).is_empty()
}

test "when one spyhole's hour is up, the other is due too if it has gone 55 minutes" {
  (seen, other) = each((Spyhole.top, Spyhole.bottom), (Spyhole.bottom, Spyhole.top))
  unseen = each(54, 55)
  var notebook = Notebook()
  hold(edit notebook, 1000, 61 - unseen)
  notebook.record(:look(seen, cones.usual_glimpse(0)))
  hold(edit notebook, 1000, unseen - 1)
  expect due(notebook).is_empty()
  hold(edit notebook, 1000, 1)
  expect notebook.is_look_due(other) and notebook.is_look_due(seen) == (unseen == 55)
}

test "a look that's due only for the heatwork's growth doesn't bring the other with it" {
  var notebook = Notebook()
  hold(edit notebook, 1162, 25)
  notebook.record(:look(:top, cones.usual_glimpse(Cone.four.heat())))
  hold(edit notebook, 1162, 4)
  notebook.record(:look(:bottom, cones.usual_glimpse(Cone.four.heat())))

  // The top's has grown from 24 minutes' worth to 98, and the bottom's from 28.
  hold(edit notebook, 1168, 55)
  expect due(notebook) == [Spyhole.top]
}
