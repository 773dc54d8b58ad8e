test strained_minutes {
  [20]                     => 0
  [20, 25, 30, 35]         => 0
  [20, 26, 32, 36]         => 2
  [20, 26, 31, 36, 41, 46] => 5
  [20, 40, 44, 48]         => 1
  [590, 599, 608, 617]     => 2
  [594, 600, 606]          => 1
  [650, 590, 596]          => 1
}

// A rise of 22 °C in five minutes is 264 °C an hour, and 23 °C is 276.
test "the warning is for a climb of over 270 °C an hour, below a reading of 620 °C" {
  (reading, rise, is_warned) = each((619, 23, true), (620, 23, false), (619, 22, false))
  var notebook = Notebook()
  for _ in 0..5 { notebook.record(:reading(reading - rise)) }
  notebook.record(:reading(reading))
  expect are_threatened(notebook) == is_warned
}
