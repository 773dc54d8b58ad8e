import random
import test_tabs { BrowserTab, css, wait }

import ../potter { pass_until, set, skip_ahead, text }

with test_tabs

// On a phone, where the valves are in the middle of the screen and the advice is below it.
fn reducing_at_ten_past_five() -> BrowserTab {
  tab = potter.phone(390, 664)
  skip_ahead(tab)
  set(tab, 66, 50)
  pass_until(tab, "5:10")
  tab
}

// It starts three quarters of the way along the valve.
fn stroke(tab: BrowserTab, valve: Str, path: [(F64, F64)]) {
  box = tab.bounding_box(valve)
  potter.stroke(tab, box.x + 0.75 * box.width, box.y + box.height / 2.0, path)
}

test "a swipe up from a valve scrolls the page, and leaves the valve alone" {
  set_time_limit(120s)

  (valve, is_running) = (each("Gas", "Air", "Damper"), each(false, true))
  tab = reducing_at_ten_past_five()
  before = tab.bounding_box(valve).y
  if is_running { tab.click("Run") }
  stroke(tab, valve, [(0.0, -150.0)])
  wait(1s)
  tab.finger_up()
  if is_running { tab.click("Pause") }
  expect tab.bounding_box(valve).y < before - 100.0
  expect text(tab, ".opening") == "66% | 50% | 50%"
  expect ["Gas", "Air", "Damper"].map(it => tab.value(it)) == ["66", "50", "50"]
  pass_until(tab, "5:45")
  expect text(tab, ".tally .minutes") == "45 min"
}

test "a tap sets a valve, and so does a sideways drag, as it goes" {
  set_time_limit(120s)

  tab = reducing_at_ten_past_five()
  stroke(tab, "Air", [])
  tab.finger_up()
  expect text(tab, ".opening") == "66% | 77% | 50%"
  stroke(tab, "Air", [(tab.bounding_box("Air").width / 4.0, 0.0)])
  expect text(tab, ".opening") == "66% | 100% | 50%"
  tab.finger_up()
  expect text(tab, ".opening") == "66% | 100% | 50%"
}

test "a short drag sets a valve as it ends, and a touch that's interrupted doesn't" {
  set_time_limit(120s)

  tab = reducing_at_ten_past_five()
  stroke(tab, "Air", [])
  tab.cancel_touch()
  expect text(tab, ".opening") == "66% | 50% | 50%" and tab.value("Air") == "50"
  stroke(tab, "Air", [(18.0, 0.0)])
  tab.finger_up()
  expect text(tab, ".opening") == "66% | 87% | 50%"
}

test "after a swipe, the keys, the mouse and a tap all still work the valve" {
  set_time_limit(120s)

  tab = reducing_at_ten_past_five()
  stroke(tab, "Air", [(0.0, -100.0)])
  expect tab.value("Air") == "50"
  tab.finger_up()
  tab.press_in("Air", "right")
  expect text(tab, ".opening") == "66% | 51% | 50%"

  // The mouse turns it as soon as it's pressed, and goes on doing so however it strays.
  width = tab.bounding_box("Air").width
  tab.point_at("Air", 0.75 * width, 10.0)
  tab.pointer_down()
  expect text(tab, ".opening") == "66% | 77% | 50%"
  tab.point_at("Air", 0.5 * width, -100.0)
  expect text(tab, ".opening") == "66% | 50% | 50%"
  tab.pointer_up()
  stroke(tab, "Air", [])
  tab.finger_up()
  expect text(tab, ".opening") == "66% | 77% | 50%"
}

// Each swipe may wander sideways at first, and then slants up or down, whichever way there's room
// to scroll. The bookmark has the firing's recording, so it would show even a turn that was put
// back.
test "a swipe that scrolls changes nothing, whichever control it starts on" {
  set_time_limit(4m)

  tab = potter.phone(390, 664)
  skip_ahead(tab)
  if each(true, false) { potter.unload(tab) }
  (shown, saved) = (text(tab, "main"), tab.stored(:session, "bookmark"))
  controls = css("main input, main button")
  var rng = random.new(1)
  for i in 0..tab.count(controls) {
    for _ in 0..6 {
      potter.scroll(tab, tab.bounding_boxes(controls)[i].y - 300.0)
      (box, top) = (tab.bounding_boxes(controls)[i], potter.scrolled(tab))
      down = F64(rng.between(40, 150)) * (if top > 300.0 { 1.0 } else { -1.0 })
      path = [(F64(rng.between(-12, 12)), 0.0), (down * (rng.float() - 0.5) * 0.6, down)]
      potter.stroke(
        tab,
        box.x + box.width * (0.2 + 0.6 * rng.float()),
        box.y + box.height / 2.0,
        path,
      )
      tab.finger_up()
      expect potter.scrolled(tab) != top
      expect text(tab, "main") == shown and tab.stored(:session, "bookmark") == saved
    }
  }
}
