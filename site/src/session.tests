import test_tabs { open_tab, wait }

import ./potter { all_four, lit_kiln, off_color, set, text, time, unload, warm_up }

with test_tabs

test "skipping to red heat starts five hours in" {
  tab = open_tab("/")
  tab.click("Skip to red heat")
  expect time(tab) == "5:00" and text(tab, ".opening") == "60% | 50% | 50%"
}

test "going back restores that minute, and a better shutoff matures the load" {
  tab = lit_kiln()
  warm_up(tab)
  potter.pass(tab, 170)
  set(tab, 90, 80)
  tab.click("Look at the top cones")
  potter.pass(tab, 30)
  unload(tab)
  expect tab.is_visible("Go back to 7:21") and potter.verdicts(tab).has("Overfired")

  tab.type("Time to go back to", "521")
  tab.click("Go back to 8:41")
  wait(2s)
  expect time(tab) == "8:41" and text(tab, ".reading") == "1260 °C"
  expect text(tab, ".opening") == "66% | 58% | 50%"

  // What was learned later, from the cones or the unloading, is no longer known.
  expect text(tab, ".basis") == "Advice from the thermometer alone"
  unload(tab)
  expect potter.verdicts(tab) == all_four(off_color)
}

test "going back to the shutoff itself finds the gas still on" {
  tab = lit_kiln()
  potter.pass(tab, 30)
  unload(tab)
  tab.type("Time to go back to", "30")
  tab.click("Go back to 0:30")
  expect text(tab, ".advice h2") == "Keep climbing" and not tab.is_disabled("Gas")
}
