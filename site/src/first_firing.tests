// The example in README.md, step by step. If one changes, change the other.
import test_tabs { open_tab, role, wait }

import ./potter { all_four, pass, text, time, verdicts }

test "the README's first firing comes out well, however long the potter takes to pause"
    with test_tabs {
  set_time_limit(120s)

  tab = open_tab("/")
  expect tab.is_checked("Old Faithful")
  tab.click("Skip to red heat")

  // The clock stops itself after 8.7 seconds, so the last of these never pauses it.
  wait(each(0s, 3s, 8s, 20s))
  if tab.is_visible(role(:button, "Pause")) {
    tab.click("Pause")
    tab.click("Run")
    wait(10s)
  }

  expect time(tab) == "6:27" and text(tab, ".reading") == "1103 °C"
  expect text(tab, ".reminder").starts_with("Check the top and bottom cones.")
  tab.click("Look now")
  expect time(tab) == "6:29"
  expect text(tab, ".peephole p") == "6:27 · all standing | 6:28 · all standing"

  for _ in 0..3 { tab.press("g") }
  expect text(tab, ".opening") == "66% | 50% | 50%"
  expect text(tab, ".atmosphere strong") == "Reducing"
  pass(tab, 50)
  expect time(tab) == "7:19" and text(tab, ".tally .minutes") == "50 min"

  for _ in 0..4 { tab.press("a") }
  expect text(tab, ".opening") == "66% | 58% | 50%"
  expect text(tab, ".atmosphere strong") == "Neutral"

  var stops = List<Text>()
  while text(tab, ".advice h2") != "Shut off now" {
    if tab.is_visible("Look now") {
      tab.click("Look now")
    } else {
      tab.click("Run")
      wait(4s)
      stops.push("{time(tab)} {text(tab, ".advice h2")}")
    }
  }

  expect stops.size == 11 and stops[0] == "7:27 Keep climbing"
  expect stops.first_where(stop => stop.contains("Hold")) == "8:54 Hold for 60 minutes"
  expect time(tab) == "9:27" and text(tab, ".reading") == "1266 °C"

  tab.click("Shut off")
  tab.click("Let it cool, and unload")
  expect tab.is_visible("All four shelves came out well") and verdicts(tab) == all_four("Mature")
}
