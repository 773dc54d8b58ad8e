import test_tabs { css, open_tab }

import ../potter {
  all_four, lit_kiln, off_color, pass, pass_until, red_hot, reduce, set, skip_ahead, text, unload,
  verdicts, warm_up,
}

with test_tabs

const nothing_to_sell = "Nothing to sell. It’s as well this was a rehearsal."

test "each shelf is reported by its true heatwork, beside the estimate" {
  tab = lit_kiln()
  warm_up(tab)
  pass(tab, 161)
  unload(tab)
  expect tab.is_visible(nothing_to_sell)
  expect tab.is_visible("Old Faithful · Shut off at 8:41")
  expect tab.texts(css(".verdict"))
    == ["9.5", "9.3", "9.0", "8.7"].map(cone => "{off_color} · cone {cone}")
  expect text(tab, ".outcome.lower p")
    == "Straw yellow, for want of reduction. 0 minutes of reduction."
      + " Estimated: cone 9.4. Cooling did 27% of the work."
  expect tab.count(css(".outcome .pot.reduced")) == 0

  // The top had 1267.4 °C at the shutoff, and 1274.5 °C in the end.
  expect tab.attribute(css(".top .done"), "style") == "width: 61.8%;"
  expect tab.attribute(css(".top .cooling"), "style") == "width: 66.8%;"
}

test "the charts show what the thermometer hid" {
  tab = lit_kiln()
  warm_up(tab)
  pass(tab, 161)
  unload(tab)
  expect text(tab, ".temperatures p")
    == "At the shutoff, the top was 18 °C hotter than the bottom, and the thermometer read 7 °C high."

  // The scale runs from 10 °C below the bottom's 1112 to 10 °C above the top's 1263.
  expect height_at(tab, ".temperatures polyline.top", 120).is_near(5.8, 0.4)
  expect height_at(tab, ".temperatures polyline.bottom", 120).is_near(16.4, 0.4)
  expect height_at(tab, "polyline.measured", 120).is_near(7.6, 0.4)

  expect tab.attribute(css(".temperatures .gas-off"), "d") == "M66.67 0V100"

  // This one runs from 10 °C below the bottom's first 1109 to 10 °C above the top's last 1274.5.
  expect height_at(tab, ".heatwork polyline.lower", 120).is_near(16.0, 0.1)
  expect height_at(tab, ".heatwork polyline.lower", 180).is_near(12.0, 0.1)
}

// How far down a plot, in percent, a line's point is.
fn height_at(tab: test_tabs.BrowserTab, line: Str, index: Int) -> F64 {
  points = (tab.attribute(css(line), "points") else panic("there's no line")).words().list()
  points[index].cut(',').1?.to_float() else panic("the point has no height")
}

test "a late shutoff overfires the least forgiving glaze" {
  tab = lit_kiln()
  warm_up(tab)
  pass(tab, 185)
  unload(tab)
  expect verdicts(tab) == [off_color, "Overfired", off_color, off_color]
  expect tab.count(css(".outcome .blotches")) == 12 and tab.count(css(".upper .blotches")) == 0
  expect text(tab, ".outcome.upper .verdict") == "Overfired · cone 10.1"
  expect tab.count(css(".outcome.upper .puddle")) == 4 and tab.count(css(".outcome .puddle")) == 4
  expect tab.count(css(".kiln .copper_red.overfired")) == 4
}

test "an hour of reduction brings out the colors" {
  tab = lit_kiln()
  warm_up(tab)
  set(tab, 80, 68)
  pass(tab, 60)
  set(tab, 70, 62)
  pass(tab, 100)
  unload(tab)
  expect text(tab, ".outcome.upper p").starts_with("Oxblood red.")
  expect tab.count(css(".outcome .pot.reduced")) == 16
}

test "a hard start cracks the pots" {
  tab = lit_kiln()
  set(tab, 60, 50)
  pass(tab, 30)
  unload(tab)
  expect text(tab, ".outcome.top .verdict") == "Cracked · below cone 4"
  expect tab.count(css(".outcome .crack")) == 16
}

test "a kiln that's shut off at once unloads raw pots" {
  tab = lit_kiln()
  unload(tab)
  expect tab.is_visible(nothing_to_sell)
  expect text(tab, ".outcome.top p")
    == "Dry and chalky. 0 minutes of reduction. Estimated: below cone 4. Cooling did 0% of the work."
}

test "mature pots that were never reduced haven't come out well, here or in the logbook" {
  set_time_limit(120s)

  tab = red_hot("Old Faithful")
  pass_until(tab, "9:43")
  expect text(tab, ".tally .minutes") == "0 min"
  unload(tab)
  expect tab.is_visible(nothing_to_sell) and verdicts(tab) == all_four(off_color)
  expect tab.texts(css(".outcome .reduction")) == List.filled(4, "0 minutes of reduction.")
  expect tab.count(css(".outcome .blotches")) == 16 and tab.count(css(".kiln .blotches")) == 16
  tab.click("Load another kiln")
  expect text(tab, ".past td") == "Firing 1 | Old Faithful | 9:43 | 0 of 4 | "
  expect tab.count(css(".past .blotches")) == 4 and tab.count(css("figure .blotches")) == 0
}

test "satin white comes out well without reduction" {
  tab = open_tab("/")
  for shelf in ["Top", "Upper", "Lower", "Bottom"] { tab.type("{shelf} glaze", "satin_white") }
  skip_ahead(tab)
  pass_until(tab, "8:40")
  unload(tab)
  expect tab.is_visible("All four shelves came out well") and tab.count(css(".blotches")) == 0
}

test "45 minutes of reduction color the load, and 44 don't" {
  tab = red_hot("Old Faithful")
  reduce(tab)
  pass_until(tab, "8:50")
  unload(tab)
  expect tab.is_visible("All four shelves came out well") and verdicts(tab) == all_four("Mature")
  expect tab.texts(css(".outcome .reduction")) == List.filled(4, "45 minutes of reduction.")

  tab.type("Time to go back to", "344")
  tab.click("Go back to 5:44")
  set(tab, 66, 58)
  pass_until(tab, "8:50")
  unload(tab)
  expect tab.is_visible(nothing_to_sell) and verdicts(tab) == all_four(off_color)
  expect tab.texts(css(".outcome .reduction")) == List.filled(4, "44 minutes of reduction.")
}
