import test_tabs { BrowserTab, css, open_tab, wait }

import ../potter {
  add_glaze, pass_until, red_hot, reduce, set, skip_ahead, stack, text, time, unload,
}

with test_tabs

test "the tally counts only a reducing or smoky flame, and goes back with the firing" {
  tab = red_hot("Old Faithful")
  expect text(tab, ".tally .minutes") == "0 min"
  reduce(tab)
  pass_until(tab, "6:00")
  expect text(tab, ".tally .minutes") == "45 min"

  // A look is a minute too.
  set(tab, 66, 20)
  tab.click("Look at the top cones")
  expect text(tab, ".atmosphere strong") == "Smoky" and text(tab, ".tally .minutes") == "46 min"
  unload(tab)
  tab.type("Time to go back to", "344")
  tab.click("Go back to 5:44")
  expect text(tab, ".tally .minutes") == "44 min"
}

test "the tally says what each shelf needs, and that it's no more than a guide" {
  tab = open_tab("/")
  tab.type("Upper glaze", "satin_white")
  skip_ahead(tab)
  expect text(tab, ".tally p")
    == "For color, the top, lower and bottom shelves need 45."
      + " Any shelf may have had more or less than this tally."
}

fn expect_in_view(tab: BrowserTab, height: F64) {
  for part in [".timekeeper", ".valves", ".tally"] {
    box = tab.bounding_box(css(part))
    expect box.y >= 0.0 and box.y + box.height <= height
  }
}

// The browser's own bars can leave as little as 620 of the 768.
test "in a window of 1366 by 768, the clock, the valves and the tally show without scrolling" {
  set_time_limit(120s)

  (tab, height) = (open_tab("/"), each(768, 620))
  tab.resize(1366, height)
  skip_ahead(tab)
  expect time(tab) == "5:00" and text(tab, ".needs") == "For color, all four shelves need 45."
  expect_in_view(tab, F64(height))

  // This load and this flame take the most words.
  unload(tab)
  tab.click("Load another kiln")
  add_glaze(tab, "Clear", "eight", "twelve", "oxidation")
  stack(tab, "Clear", shelves: ["Lower", "Bottom"])
  skip_ahead(tab)
  for _ in 0..3 { tab.press("g") }
  expect text(tab, ".atmosphere strong") == "Reducing"
  expect_in_view(tab, F64(height))
}

// On a phone, where the valves are in the middle of the screen and the advice is below it.
fn reducing_at_ten_past_five() -> BrowserTab {
  tab = potter.phone(390, 664)
  skip_ahead(tab)
  set(tab, 66, 50)
  pass_until(tab, "5:10")
  tab
}

// It starts three quarters of the way along the valve.
fn stroke(tab: BrowserTab, valve: Str, path: [(F64, F64)]) {
  box = tab.bounding_box(valve)
  potter.stroke(tab, box.x + 0.75 * box.width, box.y + box.height / 2.0, path)
}

test "a swipe up from a valve scrolls the page, and leaves the valve alone" {
  set_time_limit(120s)

  (valve, is_running) = (each("Gas", "Air", "Damper"), each(false, true))
  tab = reducing_at_ten_past_five()
  before = tab.bounding_box(valve).y
  if is_running { tab.click("Run") }
  stroke(tab, valve, [(0.0, -150.0)])
  wait(1s)
  tab.finger_up()
  if is_running { tab.click("Pause") }
  expect tab.bounding_box(valve).y < before - 100.0
  expect text(tab, ".opening") == "66% | 50% | 50%"
  expect ["Gas", "Air", "Damper"].map(it => tab.value(it)) == ["66", "50", "50"]
  pass_until(tab, "5:45")
  expect text(tab, ".tally .minutes") == "45 min"
}

test "a tap sets a valve, and so does a sideways drag, as it goes" {
  set_time_limit(120s)

  tab = reducing_at_ten_past_five()
  stroke(tab, "Air", [])
  tab.finger_up()
  expect text(tab, ".opening") == "66% | 77% | 50%"
  stroke(tab, "Air", [(tab.bounding_box("Air").width / 4.0, 0.0)])
  expect text(tab, ".opening") == "66% | 100% | 50%"
  tab.finger_up()
  expect text(tab, ".opening") == "66% | 100% | 50%"
}

test "a short drag sets a valve as it ends, and a touch that's interrupted doesn't" {
  set_time_limit(120s)

  tab = reducing_at_ten_past_five()
  stroke(tab, "Air", [])
  tab.cancel_touch()
  expect text(tab, ".opening") == "66% | 50% | 50%" and tab.value("Air") == "50"
  stroke(tab, "Air", [(18.0, 0.0)])
  tab.finger_up()
  expect text(tab, ".opening") == "66% | 87% | 50%"
}

test "after a swipe, the keys, the mouse and a tap all still work the valve" {
  set_time_limit(120s)

  tab = reducing_at_ten_past_five()
  stroke(tab, "Air", [(0.0, -100.0)])
  expect tab.value("Air") == "50"
  tab.finger_up()
  tab.press_in("Air", "right")
  expect text(tab, ".opening") == "66% | 51% | 50%"

  // The mouse turns it as soon as it's pressed, and goes on doing so however it strays.
  width = tab.bounding_box("Air").width
  tab.point_at("Air", 0.75 * width, 10.0)
  tab.pointer_down()
  expect text(tab, ".opening") == "66% | 77% | 50%"
  tab.point_at("Air", 0.5 * width, -100.0)
  expect text(tab, ".opening") == "66% | 50% | 50%"
  tab.pointer_up()
  stroke(tab, "Air", [])
  tab.finger_up()
  expect text(tab, ".opening") == "66% | 77% | 50%"
}
