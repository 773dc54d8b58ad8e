import test_tabs { css }

import ../potter { lit_kiln, pass, set, text, unload, warm_up }

with test_tabs

test "each shelf is reported by its true heatwork, beside the estimate" {
  tab = lit_kiln()
  warm_up(tab)
  pass(tab, 161)
  unload(tab)
  expect tab.is_visible("All four shelves came out well")
  expect tab.is_visible("Old Faithful · Shut off at 8:41")
  expect text(tab, ".verdict")
    == "Mature · cone 9.5 | Mature · cone 9.3 | Mature · cone 9.0 | Mature · cone 8.7"
  expect text(tab, ".outcome.lower p")
    == "Straw yellow, for want of reduction. Estimated: cone 9.4. Cooling did 27% of the work."
  expect tab.count(css(".outcome .pot.reduced")) == 0

  // The top had 1267.4 °C at the shutoff, and 1274.5 °C in the end.
  expect tab.attribute(css(".top .done"), "style") == "width: 61.8%;"
  expect tab.attribute(css(".top .cooling"), "style") == "width: 66.8%;"
}

test "the charts show what the thermometer hid" {
  tab = lit_kiln()
  warm_up(tab)
  pass(tab, 161)
  unload(tab)
  expect text(tab, ".temperatures p")
    == "At the shutoff, the top was 18 °C hotter than the bottom, and the thermometer read 7 °C high."

  // The scale runs from 10 °C below the bottom's 1112 to 10 °C above the top's 1263.
  expect height_at(tab, ".temperatures polyline.top", 120).is_near(5.8, 0.4)
  expect height_at(tab, ".temperatures polyline.bottom", 120).is_near(16.4, 0.4)
  expect height_at(tab, "polyline.measured", 120).is_near(7.6, 0.4)

  expect tab.attribute(css(".temperatures .gas-off"), "d") == "M66.67 0V100"

  // This one runs from 10 °C below the bottom's first 1109 to 10 °C above the top's last 1274.5.
  expect height_at(tab, ".heatwork polyline.lower", 120).is_near(16.0, 0.1)
  expect height_at(tab, ".heatwork polyline.lower", 180).is_near(12.0, 0.1)
}

// How far down a plot, in percent, a line's point is.
fn height_at(tab: test_tabs.BrowserTab, line: Str, index: Int) -> F64 {
  points = (tab.attribute(css(line), "points") else panic("there's no line")).words().list()
  points[index].cut(',').1?.to_float() else panic("the point has no height")
}

test "a late shutoff overfires the least forgiving glaze" {
  tab = lit_kiln()
  warm_up(tab)
  pass(tab, 185)
  unload(tab)
  expect tab.is_visible("Three shelves of four came out well")
  expect text(tab, ".outcome.upper .verdict") == "Overfired · cone 10.1"
  expect tab.count(css(".outcome.upper .puddle")) == 4 and tab.count(css(".outcome .puddle")) == 4
  expect tab.count(css(".kiln .copper_red.overfired")) == 4
}

test "an hour of reduction brings out the colors" {
  tab = lit_kiln()
  warm_up(tab)
  set(tab, 80, 68)
  pass(tab, 60)
  set(tab, 70, 62)
  pass(tab, 100)
  unload(tab)
  expect text(tab, ".outcome.upper p").starts_with("Oxblood red.")
  expect tab.count(css(".outcome .pot.reduced")) == 16
}

test "a hard start cracks the pots" {
  tab = lit_kiln()
  set(tab, 60, 50)
  pass(tab, 30)
  unload(tab)
  expect text(tab, ".outcome.top .verdict") == "Cracked · below cone 4"
  expect tab.count(css(".outcome .crack")) == 16
}

test "a kiln that's shut off at once unloads raw pots" {
  tab = lit_kiln()
  unload(tab)
  expect tab.is_visible("Nothing to sell. It’s as well this was a rehearsal.")
  expect text(tab, ".outcome.top p")
    == "Dry and chalky. Estimated: below cone 4. Cooling did 0% of the work."
}
