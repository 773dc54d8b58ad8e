import test_tabs { BrowserTab, css, open_tab, wait }

import ../potter {
  add_glaze, all_four, lit_kiln, off_color, pass_until, red_hot, reduce, set, skip_ahead, stack,
  text, time, verdicts,
}

with test_tabs

fn press_at(tab: BrowserTab, clock: Str) {
  pass_until(tab, clock)
  tab.click("Shut off")
}

fn is_asking(tab: BrowserTab) -> Bool { tab.count(css(".question")) == 1 }

fn listed(tab: BrowserTab) -> List<Text> { tab.texts(css(".expected")) }

fn expect_early(tab: BrowserTab, is_early: Bool) {
  said = text(tab, ".question")
  expect is_asking(tab) and said.contains("the kiln can’t be relit") == is_early
  expect said.contains("early") == is_early and said.contains("advises going on") == is_early
}

// Answers yes, and gives the unloading's verdicts.
fn go_ahead(tab: BrowserTab) -> List<Text> {
  tab.click("Shut off anyway")
  tab.click("Let it cool, and unload")
  verdicts(tab)
}

test "shutting off early asks first, and stops the clock while it does" {
  tab = lit_kiln()
  tab.click("Run")
  tab.click("Shut off")
  wait(3s)
  tab.click("Keep firing")
  expect time(tab) == "0:00" and text(tab, ".advice h2") == "Keep climbing"
  tab.click("Shut off")
  tab.click("Shut off anyway")
  expect text(tab, ".advice h2") == "Cooling"
}

test "a potter who forgot to reduce is told so, though the advice is to shut off" {
  tab = red_hot("Old Faithful")
  pass_until(tab, "9:43")
  expect text(tab, ".advice h2") == "Shut off now"
  tab.click("Shut off")
  expect tab.texts(css(".stacked"))
    == ["Top Tenmoku", "Upper Copper red", "Lower Celadon", "Bottom Shino"]
  expect listed(tab) == all_four(off_color)
  expect text(tab, ".count") == "None should come out well."
  expect_early(tab, false)
  expect go_ahead(tab) == all_four(off_color)
  expect tab.is_visible("Old Faithful · Shut off at 9:43")
}

test "one press shuts off when that's advised, and all four should come out well" {
  tab = red_hot("Old Faithful")
  reduce(tab)
  press_at(tab, "8:50")
  expect not is_asking(tab) and text(tab, ".basis") == "Shut off at 8:50"
  tab.click("Let it cool, and unload")
  expect tab.is_visible("All four shelves came out well")
}

test "a tally of 44 is asked about" {
  tab = red_hot("Old Faithful")
  reduce(tab, until: "5:44")
  press_at(tab, "8:50")
  expect text(tab, ".tally .minutes") == "44 min" and listed(tab) == all_four(off_color)
}

test "a firing that's kept going ends just as if nothing had been asked" {
  (asked, unasked) = (red_hot("Old Faithful"), open_tab("/", browser: "other"))
  skip_ahead(unasked)
  reduce(asked)
  pass_until(asked, "8:00")
  before = asked.stored(:session, "bookmark")
  for uses_escape in [false, true] {
    asked.click("Shut off")
    expect_early(asked, true)
    expect listed(asked) == all_four("Underfired")
    expect text(asked, ".count") == "None should come out well."
    if uses_escape { asked.press("escape") } else { asked.click("Keep firing") }
    wait(3s)
    expect not is_asking(asked) and time(asked) == "8:00" and asked.is_visible("Run")
    expect text(asked, ".opening") == "66% | 58% | 50%"
      and text(asked, ".tally .minutes") == "45 min"
    expect before is not none and asked.stored(:session, "bookmark") == before
  }

  reduce(unasked)
  for tab in [asked, unasked] {
    press_at(tab, "8:50")
    tab.click("Let it cool, and unload")
  }

  expect verdicts(asked) == all_four("Mature") and text(asked, "main") == text(unasked, "main")
}

test "it counts the cooling, and asks during a hold though all four should come out well" {
  tab = open_tab("/")
  stack(tab, "Shino", shelves: ["Upper", "Lower"])
  skip_ahead(tab)
  reduce(tab)
  pass_until(tab, "8:36")
  expect text(tab, ".advice h2").starts_with("Hold")
    and text(tab, ".top .progress").contains("cone 8.")
  tab.click("Shut off")
  expect_early(tab, true)
  expect listed(tab) == all_four("Mature")
  expect text(tab, ".count") == "All four should come out well."
  expect go_ahead(tab) == all_four("Mature")
}

test "each shelf is judged by its own glaze" {
  tab = open_tab("/")
  add_glaze(tab, "Clear", "eight", "twelve", "oxidation")
  stack(tab, "Satin white", shelves: ["Top"])
  stack(tab, "Celadon", shelves: ["Upper"])
  stack(tab, "Clear", shelves: ["Lower"])
  stack(tab, "Rutile blue", shelves: ["Bottom"])
  skip_ahead(tab)
  reduce(tab)
  press_at(tab, "8:50")
  mixed: List<Text> = ["Overfired", "Mature", off_color, "Underfired"]
  expect listed(tab) == mixed and text(tab, ".count") == "One shelf should come out well."
  expect go_ahead(tab) == mixed and tab.is_visible("One shelf of four came out well")
}

test "a hard start is expected to have cracked the pots, and a gentle one isn't" {
  (is_hard, verdict) = each((true, "Cracked"), (false, "Underfired"))
  tab = lit_kiln()
  if is_hard { set(tab, 100, 100) }
  press_at(tab, "1:00")
  expect listed(tab) == all_four(verdict)
  expect text(tab, ".count") == "None should come out well."
  expect go_ahead(tab) == all_four(verdict)
}

test "the question gives away nothing that the cones haven't shown" {
  tab = red_hot("Hothead")
  reduce(tab)
  press_at(tab, "9:15")
  expect listed(tab) == all_four("Mature")
  expect go_ahead(tab) == ["Overfired", "Overfired", "Mature", "Mature"]
}

test "the question stops the clock, and neither keys nor a stray click get past it" {
  set_time_limit(120s)

  tab = red_hot("Old Faithful")
  tab.click("Pause for new advice")
  pass_until(tab, "9:43")
  tab.click("Run")
  tab.click("Shut off")
  before = tab.stored(:session, "bookmark")
  expect tab.is_focused("Keep firing")

  // This is on the page behind the question.
  box = tab.bounding_box(css("dialog[open]"))
  tab.point_at(css("dialog[open]"), -20.0, box.height / 2.0)
  tab.pointer_down()
  tab.pointer_up()
  for key in ["p", "n", "t", "g"] { tab.press(key) }
  wait(2s)
  expect_early(tab, false)
  tab.press("escape")
  wait(2s)
  expect not is_asking(tab) and tab.is_visible("Run") and not tab.is_disabled("Gas")
  expect before is not none and tab.stored(:session, "bookmark") == before
}

test "a reload drops the question, and leaves the gas on" {
  tab = red_hot("Old Faithful")
  tab.click("Shut off")
  expect is_asking(tab)
  tab.reload()
  expect not is_asking(tab) and time(tab) == "5:00" and text(tab, ".advice h2") == "Keep climbing"
}

test "nothing is asked when the gas runs out" {
  tab = lit_kiln()
  press_at(tab, "15:59")
  tab.click("Keep firing")
  tab.click("+1 min")
  expect not is_asking(tab) and text(tab, ".basis") == "The gas ran out at 16:00"
}

test "the whole question fits a phone, with the longest names and verdicts" {
  set_time_limit(120s)

  (tab, name) = (open_tab("/"), "W".repeat(24))
  (width, height) = each((390, 664), (360, 740))
  tab.resize(width, height)
  add_glaze(tab, name, "eight", "twelve", "reduction")
  stack(tab, name)
  potter.light(tab)
  for _ in 0..18 {
    for key in ["g", "a"] { tab.press(key) }
  }

  press_at(tab, "6:30")
  expect listed(tab) == all_four("Cracked and off color")
  expect not tab.overflows_horizontally(css("dialog[open]"))
  (frame, inside) = (tab.bounding_box(css("dialog[open]")), tab.bounding_box(css(".question")))
  expect frame.x >= 0.0 and frame.x + frame.width <= F64(width)
  expect frame.y >= 0.0 and frame.y + frame.height <= F64(height)
  expect inside.y >= frame.y and inside.y + inside.height <= frame.y + frame.height
  tab.click("Keep firing")
  tab.click("Shut off")
  tab.click("Shut off anyway")
  expect text(tab, ".basis") == "Shut off at 6:30"
}

test count_in_words {
  2 => "Two shelves should come out well."
  3 => "Three shelves should come out well."
}
