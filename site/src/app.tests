// The page as a whole: how it fits a window, and that nothing breaks it.
import test_tabs { css, open_tab }

import ./potter

with test_tabs

test "every screen fits a phone" {
  set_time_limit(120s)

  tab = open_tab("/")
  tab.resize(360, 740)
  for button in [
    "Skip to red heat",
    "Look at the top cones",
    "Shut off",
    "Shut off anyway",
    "Let it cool, and unload",
    "Load another kiln",
    "Guide",
  ] {
    expect not tab.overflows_horizontally(css("html"))
    tab.click(button)
  }
}

test "on a phone, a firing opens at the top of the page, with the clock in reach" {
  tab = open_tab("/")
  tab.resize(360, 740)
  tab.click("Light the kiln")
  tab.click("Pause")
  expect tab.bounding_box(css(".masthead")).y == 0.0
  clock = tab.bounding_box(css(".timekeeper"))
  expect (clock.y + clock.height).is_near(740.0, 1.0) and clock.width <= 360.0
}

// The bar is fixed at the foot of any window up to 1120 wide, and its rows wrap differently in
// each.
test "at any width from 320, everything can be scrolled clear of the clock, which shows whole" {
  set_time_limit(4m)

  (is_touch, height) = (each(true, false), each(844, 360))
  tab = if is_touch { potter.phone(320, height) } else { open_tab("/") }
  potter.skip_ahead(tab)
  for width in 320..=1120 by 20 {
    tab.resize(width, height)
    potter.scroll(tab, 9999.0)
    (screen, clock) = (tab.bounding_box(css("main")), tab.bounding_box(css(".timekeeper")))
    expect screen.y + screen.height <= clock.y
    for part in tab.bounding_boxes(css(".timekeeper > *")) {
      expect part.y >= clock.y and part.y + part.height <= F64(height)
    }
  }
}

test "random clicking never breaks the page" {
  set_time_limit(120s)

  tab = open_tab("/")
  tab.click(each("Light the kiln", "Skip to red heat"))
  tab.run_random_steps(80)
}
