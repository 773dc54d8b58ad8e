import test_tabs { css, open_tab }

import ../potter { light, lit_kiln, pass, text, warm_up }

// The figures in these tests were worked out with a separate model of the kiln.

test "a cold kiln has made no progress" with test_tabs {
  tab = lit_kiln()
  expect tab.texts(css(".shelf .name"))
    == ["Top Tenmoku", "Upper Copper red", "Lower Celadon", "Bottom Shino"]
  expect text(tab, ".top .progress") == "20 °C · below cone 4"
  expect text(tab, ".top .timing") == "needs more heat"
}

test "each shelf is timed by its own glaze" with test_tabs {
  tab = lit_kiln()
  warm_up(tab)
  pass(tab, 130)
  expect text(tab, ".lower .progress") == "1236 °C · cone 6.8"
  expect text(tab, ".timing")
    == "ready in 32 min | ready in 32 min | ready in 32 min | ready in 8 min"
  pass(tab, 50)
  expect text(tab, ".timing")
    == "ready, 53 min left | too late | ready, 16 min left | ready, 53 min left"
}

test "a gauge shows the estimate, what cooling would add, and the glaze's range" with test_tabs {
  tab = lit_kiln()
  warm_up(tab)
  pass(tab, 130)

  // Those are ratings of 1236.1 °C, 1244.5 °C, and 1260 to 1294 °C.
  expect tab.attribute(css(".lower .done"), "style") == "width: 39.9%;"
  expect tab.attribute(css(".lower .cooling"), "style") == "width: 45.7%;"
  expect tab.attribute(css(".lower .wanted"), "style") == "left: 56.6%; width: 23.8%;"
}

test "a shelf whose last cone is seen to be down is called overfired" with test_tabs {
  tab = open_tab("/")
  tab.click("Hothead")
  light(tab)
  warm_up(tab)
  pass(tab, 220)
  tab.click("Shut off")
  tab.click("Shut off anyway")

  // By now the kiln is too cool for the minute of the look to add anything.
  pass(tab, 360)
  tab.click("Look at the top cones")
  expect text(tab, ".peephole.top p").ends_with("12 down")
  expect text(tab, ".top .timing") == "overfired"
}

test "every range is wide enough to see, and has room on both sides to be missed" {
  glaze = each(glazes.every_range())
  (from, to) = (position(glaze.from().heat(), [glaze; 4]), position(glaze.to().heat(), [glaze; 4]))
  expect from >= 18.0 and to - from >= 6.0 and to <= 97.0
}

test "the estimates go on rising after the shutoff" with test_tabs {
  tab = lit_kiln()
  warm_up(tab)
  pass(tab, 170)
  tab.click("Shut off")
  tab.click("Shut off anyway")
  expect text(tab, ".top .progress") == "1266 °C · cone 9.4"
  pass(tab, 60)
  expect text(tab, ".top .progress").ends_with("cone 9.7")
  expect text(tab, ".timing") == "mature | mature | mature | mature"
}
