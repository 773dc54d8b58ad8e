// The close calls on the advice card.
import test_tabs { css }

import ../potter {
  all_four, asked_for, follow_advice, go_on, off_color, pass_until, red_hot, set, text, time,
  unload, verdicts,
}
import ./advice_card { cooled, turned_down_at }

with test_tabs

fn warning(risks: Str) -> Text {
  "A close call: {risks}. The margin is less than 4 °C, and the estimate could be out by that much."
}

test "a look can make a close call of a kiln that has cooled" {
  tab = turned_down_at("8:26")
  pass_until(tab, "9:06")
  expect text(tab, ".advice h2") == "Shut off now" and tab.count(css(".close-call")) == 0
  tab.click("Look at the top cones")
  tab.click("Look at the bottom cones")
  expect time(tab) == "9:08" and text(tab, ".advice h2") == "Shut off now"
  expect text(tab, ".reason") == cooled
  expect text(tab, ".close-call") == warning("the lower shelf risks being underfired")
}

// The upper shelf is 4.2 °C inside its range at 8:44, and 3.4 °C at 8:45.
test "a close call shows beside a reminder, until the shelf is given up" {
  tab = red_hot("Old Faithful")
  set(tab, 66, 58)
  pass_until(tab, "8:44")
  expect text(tab, ".advice h2") == "Shut off now" and tab.count(css(".close-call")) == 0
  pass_until(tab, "8:45")
  expect text(tab, ".advice h2") == "Shut off now"
  expect text(tab, ".close-call") == warning("the upper shelf risks being overfired")
  expect tab.is_visible("Look now")
  pass_until(tab, "8:50")
  expect tab.count(css(".close-call")) == 0
  expect text(tab, ".conflict").ends_with("the upper shelf would be overfired.")
}

test "the hothead's close calls are named both ways, and one of them comes true" {
  set_time_limit(120s)

  tab = red_hot("Hothead")
  set(tab, 67, 53, damper: 60)
  follow_advice(tab)

  // The lower shelf is 4.3 °C inside its range.
  expect time(tab) == "8:53"
  expect text(tab, ".close-call")
    == warning("the upper shelf risks being overfired, and the bottom shelf risks being underfired")
  unload(tab)
  expect verdicts(tab) == [off_color, "Overfired", off_color, off_color]
}

test "a well watched firing in Old Faithful has no close call" {
  set_time_limit(120s)

  tab = red_hot("Old Faithful")
  set(tab, 66, 58)
  while asked_for(tab) == "" { go_on(tab) }
  expect time(tab) == "6:23" and asked_for(tab) == "top and bottom"
  while text(tab, ".advice h2") != "Shut off now" {
    go_on(tab)
    expect tab.count(css(".close-call")) == 0
  }

  expect time(tab) == "8:46"
  unload(tab)
  expect verdicts(tab) == all_four(off_color)
}
