import random
import test_tabs { css, open_tab }

import ./potter { lit_kiln, pass, text }

with test_tabs

// The kiln heads for 20 + 570 / 0.637 °C, and covers 0.455% of the way each minute.
test "the thermometer shows the reading and the climb" {
  tab = lit_kiln()
  pass(tab, 10)
  expect text(tab, ".reading") == "60 °C" and text(tab, ".rate") == "rising 240 °C/h"
}

test "each valve changes the flame, and leaves the others alone" {
  tab = lit_kiln()
  tab.type("Gas", "60")
  expect text(tab, ".atmosphere strong") == "Smoky"
  tab.type("Air", "50")
  expect text(tab, ".atmosphere strong") == "Neutral"
  tab.type("Damper", "30")
  expect text(tab, ".atmosphere strong") == "Reducing"
  expect text(tab, ".opening") == "60% | 50% | 30%"
  expect tab.attribute(css(".needle"), "style") == "left: 36%;"
  expect tab.attribute(css(".damper"), "transform") == "translate(6 0)"
}

test "every screen fits a phone" {
  set_time_limit(120s)

  tab = open_tab("/")
  tab.resize(360, 740)
  for button in [
    "Skip to red heat",
    "Look at the top cones",
    "Shut off",
    "Shut off anyway",
    "Let it cool, and unload",
    "Load another kiln",
    "Guide",
  ] {
    expect not tab.overflows_horizontally(css("html"))
    tab.click(button)
  }
}

test "on a phone, a firing opens at the top of the page, with the clock in reach" {
  tab = open_tab("/")
  tab.resize(360, 740)
  tab.click("Light the kiln")
  tab.click("Pause")
  expect tab.bounding_box(css(".masthead")).y == 0.0
  clock = tab.bounding_box(css(".timekeeper"))
  expect (clock.y + clock.height).is_near(740.0, 1.0) and clock.width <= 360.0
}

// The bar is fixed at the foot of any window up to 1120 wide, and its rows wrap differently in
// each.
test "at any width from 320, everything can be scrolled clear of the clock, which shows whole" {
  set_time_limit(4m)

  (is_touch, height) = (each(true, false), each(844, 360))
  tab = if is_touch { potter.phone(320, height) } else { open_tab("/") }
  potter.skip_ahead(tab)
  for width in 320..=1120 by 20 {
    tab.resize(width, height)
    potter.scroll(tab, 9999.0)
    (screen, clock) = (tab.bounding_box(css("main")), tab.bounding_box(css(".timekeeper")))
    expect screen.y + screen.height <= clock.y
    for part in tab.bounding_boxes(css(".timekeeper > *")) {
      expect part.y >= clock.y and part.y + part.height <= F64(height)
    }
  }
}

// Each swipe may wander sideways at first, and then slants up or down, whichever way there's room
// to scroll. The bookmark has the firing's recording, so it would show even a turn that was put
// back.
test "a swipe that scrolls changes nothing, whichever control it starts on" {
  set_time_limit(4m)

  tab = potter.phone(390, 664)
  potter.skip_ahead(tab)
  if each(true, false) { potter.unload(tab) }
  (shown, saved) = (text(tab, "main"), tab.stored(:session, "bookmark"))
  controls = css("main input, main button")
  var rng = random.new(1)
  for i in 0..tab.count(controls) {
    for _ in 0..6 {
      potter.scroll(tab, tab.bounding_boxes(controls)[i].y - 300.0)
      (box, top) = (tab.bounding_boxes(controls)[i], potter.scrolled(tab))
      down = F64(rng.between(40, 150)) * (if top > 300.0 { 1.0 } else { -1.0 })
      path = [(F64(rng.between(-12, 12)), 0.0), (down * (rng.float() - 0.5) * 0.6, down)]
      potter.stroke(
        tab,
        box.x + box.width * (0.2 + 0.6 * rng.float()),
        box.y + box.height / 2.0,
        path,
      )
      tab.finger_up()
      expect potter.scrolled(tab) != top
      expect text(tab, "main") == shown and tab.stored(:session, "bookmark") == saved
    }
  }
}

test "random clicking never breaks the page" {
  set_time_limit(120s)

  tab = open_tab("/")
  tab.click(each("Light the kiln", "Skip to red heat"))
  tab.run_random_steps(80)
}
