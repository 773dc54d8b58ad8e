import test_tabs { open_tab, wait }

import ./potter { light, lit_kiln, pass, text, time, unload, warm_up }

with test_tabs

test "a reload keeps a borrowed kiln's firing just as it was, with the clock stopped" {
  tab = open_tab("/")
  tab.click("Borrowed kiln")
  light(tab)
  warm_up(tab)
  pass(tab, 120)
  tab.click("Look now")
  before = text(tab, "main")
  tab.click("Run")
  tab.reload()
  wait(2s)
  expect time(tab) == "8:02" and text(tab, "main") == before
}

test "a reload keeps the stacking, and the results" {
  tab = open_tab("/")
  tab.type("Top glaze", "wood_ash")
  tab.reload()
  expect tab.value("Top glaze") == "wood_ash"
  tab.click("Skip to red heat")
  unload(tab)
  before = text(tab, ".outcome")
  tab.reload()
  expect before.contains("Wood ash") and text(tab, ".outcome") == before
}

test "two tabs keep their own firings" {
  (first, second) = (lit_kiln(), lit_kiln())
  pass(first, 20)
  pass(second, 3)
  first.reload()
  second.reload()
  expect time(first) == "0:20" and time(second) == "0:03"
}

test "a bookmark that can't be read starts the page afresh" {
  tab = lit_kiln()
  tab.store(:session, "bookmark", `{"script":7}`)
  tab.reload()
  expect tab.is_visible("Light the kiln")
}
