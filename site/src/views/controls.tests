import test_tabs { BrowserTab, css, open_tab }

import ../potter {
  add_glaze, lit_kiln, pass, pass_until, red_hot, reduce, set, skip_ahead, stack, text, time,
  unload,
}

with test_tabs

// The kiln heads for 20 + 570 / 0.637 °C, and covers 0.455% of the way each minute.
test "the thermometer shows the reading and the climb" {
  tab = lit_kiln()
  pass(tab, 10)
  expect text(tab, ".reading") == "60 °C" and text(tab, ".rate") == "rising 240 °C/h"
}

test "each valve changes the flame, and leaves the others alone" {
  tab = lit_kiln()
  tab.type("Gas", "60")
  expect text(tab, ".atmosphere strong") == "Smoky"
  tab.type("Air", "50")
  expect text(tab, ".atmosphere strong") == "Neutral"
  tab.type("Damper", "30")
  expect text(tab, ".atmosphere strong") == "Reducing"
  expect text(tab, ".opening") == "60% | 50% | 30%"
  expect tab.attribute(css(".needle"), "style") == "left: 36%;"
  expect tab.attribute(css(".damper"), "transform") == "translate(6 0)"
}

test "the tally counts only a reducing or smoky flame, and goes back with the firing" {
  tab = red_hot("Old Faithful")
  expect text(tab, ".tally .minutes") == "0 min"
  reduce(tab)
  pass_until(tab, "6:00")
  expect text(tab, ".tally .minutes") == "45 min"

  // A look is a minute too.
  set(tab, 66, 20)
  tab.click("Look at the top cones")
  expect text(tab, ".atmosphere strong") == "Smoky" and text(tab, ".tally .minutes") == "46 min"
  unload(tab)
  tab.type("Time to go back to", "344")
  tab.click("Go back to 5:44")
  expect text(tab, ".tally .minutes") == "44 min"
}

test "the tally says what each shelf needs, and that it's no more than a guide" {
  tab = open_tab("/")
  tab.type("Upper glaze", "satin_white")
  skip_ahead(tab)
  expect text(tab, ".tally p")
    == "For color, the top, lower and bottom shelves need 45."
      + " Any shelf may have had more or less than this tally."
}

fn expect_in_view(tab: BrowserTab, height: F64) {
  for part in [".timekeeper", ".valves", ".tally"] {
    box = tab.bounding_box(css(part))
    expect box.y >= 0.0 and box.y + box.height <= height
  }
}

// The browser's own bars can leave as little as 620 of the 768.
test "in a window of 1366 by 768, the clock, the valves and the tally show without scrolling" {
  set_time_limit(120s)

  (tab, height) = (open_tab("/"), each(768, 620))
  tab.resize(1366, height)
  skip_ahead(tab)
  expect time(tab) == "5:00" and text(tab, ".needs") == "For color, all four shelves need 45."
  expect_in_view(tab, F64(height))

  // This load and this flame take the most words.
  unload(tab)
  tab.click("Load another kiln")
  add_glaze(tab, "Clear", "eight", "twelve", "oxidation")
  stack(tab, "Clear", shelves: ["Lower", "Bottom"])
  skip_ahead(tab)
  for _ in 0..3 { tab.press("g") }
  expect text(tab, ".atmosphere strong") == "Reducing"
  expect_in_view(tab, F64(height))
}
