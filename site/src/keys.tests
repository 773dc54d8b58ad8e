import test_tabs { wait }

import ./potter { lit_kiln, text, time, unload }

with test_tabs

test "the keys work the valves, the spyholes and the clock" {
  tab = lit_kiln()
  for key in ["g", "g", "shift+a", "d", "d", "d", "shift+d", "n", "b"] { tab.press(key) }
  expect text(tab, ".opening") == "34% | 18% | 54%" and time(tab) == "0:02"
  expect text(tab, ".peephole p") == "A look takes a minute. | 0:01 · all standing"
  tab.press("p")
  expect tab.is_visible("Pause")
}

test "a valve stops at its end, and the keys work while a slider has the focus" {
  tab = lit_kiln()
  tab.type("Gas", "99")
  tab.press_in("Gas", "g")
  expect tab.value("Gas") == "100"
}

test "the keys do nothing once the kiln is unloaded" {
  tab = lit_kiln()
  unload(tab)
  before = tab.stored(:session, "bookmark")
  tab.press("t")
  expect before is not none and tab.stored(:session, "bookmark") == before
}

test "the guide stops the clock, and the keys don't reach the kiln behind it" {
  tab = lit_kiln()
  tab.click("Run")
  tab.click("Guide")
  tab.press("p")
  wait(2s)
  expect tab.is_visible("How to fire it")
  tab.click("Close")
  expect time(tab) == "0:00" and not tab.is_visible("How to fire it")
}
