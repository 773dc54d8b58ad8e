import test_tabs { css }

import ../potter { lit_kiln, pass, text, time, warm_up }
import ../rules/heatwork

with test_tabs

test "cones are hidden until they're looked at, and a look takes a minute" {
  tab = lit_kiln()
  expect tab.count(css(".cone")) == 0
    and text(tab, ".top .plug small") == "Cones 4, 6, 8, 9, 10, 11, 12"
  tab.click("Look at the bottom cones")
  expect tab.count(css(".bottom .cone")) == 7 and tab.count(css(".top .cone")) == 0
  expect text(tab, ".peephole.bottom p") == "0:00 · all standing" and time(tab) == "0:01"
}

// By 8:10 the top has truly had 1239.9 °C and the bottom 1222 °C, but the thermometer says 1236.1.
test "each spyhole shows its own shelf, corrects its estimate, and then stays as it was seen" {
  tab = lit_kiln()
  warm_up(tab)
  pass(tab, 130)
  tab.click("Look at the top cones")
  tab.click("Look at the bottom cones")
  seen = "8:10 · 6 down, 8 at 3 o’clock | 8:11 · 6 down"
  expect text(tab, ".peephole p") == seen
  expect text(tab, ".top .progress") == "1239 °C · cone 6.9"
  expect text(tab, ".bottom .progress") == "1230 °C · cone 6.4"
  for i, bend in [6, 6, 3, 0, 0, 0, 0] {
    drawn = tab.attribute(css(".peephole.top g:nth-of-type({i + 1}) .cone"), "d")
    expect drawn == silhouette(bend)
  }

  // The kiln's glow follows the two estimates.
  expect tab.attribute(css("#inside stop:first-of-type"), "stop-color") == "#ffc053ff"
  expect tab.attribute(css("#inside stop:last-of-type"), "stop-color") == "#ffbc4bff"

  pass(tab, 60)
  expect text(tab, ".peephole p") == seen
  tab.click("Look at the top cones")
  expect text(tab, ".peephole.top p").starts_with("9:12 · 10 down")
}

expect describe(cones.usual_glimpse(0)) == "all standing"
expect describe(cones.usual_glimpse(heatwork.of_rating(1150))) == "4 at 3 o’clock"

expect describe(cones.usual_glimpse(heatwork.of_rating(1284)))
  == "9 down, 10 at 5 o’clock, 11 at 3 o’clock"

expect describe(cones.usual_glimpse(heatwork.of_rating(1400))) == "12 down"
expect silhouette(0) != silhouette(1)
