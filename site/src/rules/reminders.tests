import ./advice { advise, celadons, held, see }

test "it warns of a fast climb only while the clay is fragile" {
  (start, step, is_warned) = each((100, 5, true), (100, 4, false), (700, 5, false))
  var notebook = held(start, 0)
  for minute in 1..=5 { notebook.record(:reading(start + step * minute)) }
  expect (advise(notebook, celadons).reminders == [:too_fast]) == is_warned
}

test "it calls a level thermometer a stall only if the kiln should be climbing" {
  expect advise(held(900, 20), celadons).reminders == [:stalled]
  var notebook = held(1260, 24)
  expect advise(notebook, celadons).reminders == [:look([:top, :bottom])]
  see(edit notebook, :top, 1260)
  expect advise(notebook, celadons).reminders == [:look([:bottom])]
  see(edit notebook, :bottom, 1260)
  expect advise(notebook, celadons).reminders.is_empty()
}
