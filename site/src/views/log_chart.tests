import test_tabs { css }

import ../potter { lit_kiln, pass, set }

test "the log draws the readings, a spell of reduction and a look" with test_tabs {
  tab = lit_kiln()
  pass(tab, 10)
  tab.click("Look at the top cones")
  pass(tab, 49)
  set(tab, 40, 20)
  pass(tab, 30)

  // At 0:10 of ten hours, the thermometer read 60 °C on a scale of 1400.
  points = (tab.attribute(css("polyline.trace"), "points") else "").words().list()
  expect points.size == 91 and points[0] == "0,98.57" and points[10] == "1.67,95.71"
  expect tab.attribute(css("path.look"), "d") == "M1.67 95.71h0"
  expect tab.attribute(css("rect.spell"), "x") == "10"
  expect tab.attribute(css("rect.spell"), "width") == "5"
  expect tab.texts(css(".hour")) == ["0:00", "2:00", "4:00", "6:00", "8:00", "10:00"]
}

test "on a phone, the whole log and its times can be scrolled clear of the clock" with test_tabs {
  set_time_limit(120s)

  tab = potter.phone(each(320, 360, 375, 390, 412), 844)
  potter.skip_ahead(tab)
  potter.scroll(tab, 9999.0)
  clock = tab.bounding_box(css(".timekeeper"))
  for box in tab.bounding_boxes(css(`[aria-label="Firing log"], .hour`)) {
    expect box.y >= 0.0 and box.y + box.height <= clock.y
  }
}
