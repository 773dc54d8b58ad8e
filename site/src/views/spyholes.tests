import test_tabs { css }

import ../potter { lit_kiln, pass, text, time, warm_up }

with test_tabs

test "cones are hidden until they're looked at, and a look takes a minute" {
  tab = lit_kiln()
  expect tab.count(css(".cone")) == 0
  tab.click("Look at the bottom cones")
  expect tab.count(css(".bottom .cone")) == 7 and tab.count(css(".top .cone")) == 0
  expect text(tab, ".peephole.bottom p") == "0:00 · all standing" and time(tab) == "0:01"
}

// By 8:10 the top has truly had 1239.9 °C and the bottom 1222 °C, but the thermometer says 1236.1.
test "each spyhole shows its own shelf, corrects its estimate, and then stays as it was seen" {
  tab = lit_kiln()
  warm_up(tab)
  pass(tab, 130)
  tab.click("Look at the top cones")
  tab.click("Look at the bottom cones")
  seen = "8:10 · 6 down, 8 at 3 o’clock | 8:11 · 6 down"
  expect text(tab, ".peephole p") == seen
  expect text(tab, ".top .progress") == "1239 °C · cone 6.9"
  expect text(tab, ".bottom .progress") == "1230 °C · cone 6.4"
  pass(tab, 60)
  expect text(tab, ".peephole p") == seen
}
