import test_tabs { open_tab, wait }

import ./potter { light, lit_kiln, pass, text, time, unload, warm_up }

with test_tabs

test "a reload keeps a borrowed kiln's firing just as it was, with the clock stopped" {
  tab = open_tab("/")
  tab.click("Borrowed kiln")
  light(tab)
  warm_up(tab)
  pass(tab, 120)
  tab.click("Look now")
  before = text(tab, "main")
  tab.click("Run")
  tab.reload()
  wait(2s)
  expect time(tab) == "8:02" and text(tab, "main") == before
}

test "a reload keeps the stacking, and the results" {
  tab = open_tab("/")
  tab.type("Top glaze", "wood_ash")
  tab.reload()
  expect tab.value("Top glaze") == "wood_ash"
  tab.click("Skip to red heat")
  unload(tab)
  before = text(tab, ".outcome")
  tab.reload()
  expect before.contains("Wood ash") and text(tab, ".outcome") == before
}

test "two tabs keep their own firings" {
  (first, second) = (lit_kiln(), lit_kiln())
  pass(first, 20)
  pass(second, 3)
  first.reload()
  second.reload()
  expect time(first) == "0:20" and time(second) == "0:03"
}

test "a bookmark that can't be read starts the page afresh" {
  tab = lit_kiln()
  tab.store(:session, "bookmark", `{"script":7}`)
  tab.reload()
  expect tab.is_visible("Light the kiln")
}

// Earlier versions of the page didn't record the cooling.
test "a bookmark of results whose script ends at the shutoff still opens them" {
  tab = lit_kiln()
  script = Script { setup: Setup {}, steps: [:wait(30), :shut_off] }
  tab.store(:session, "bookmark", json.encode(Bookmark { script, screen: :results }))
  tab.reload()
  expect tab.is_visible("Old Faithful · Shut off at 0:30")
}

test "the next load starts as the last one's, and a reload keeps a change to it" {
  tab = open_tab("/")
  tab.type("Top glaze", "wood_ash")
  light(tab)
  unload(tab)
  tab.reload()
  tab.click("Load another kiln")
  tab.click("Hothead")
  tab.reload()
  expect tab.value("Top glaze") == "wood_ash" and tab.is_checked("Hothead")
}
