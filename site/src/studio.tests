// Firings of the potter's own glazes, and what later changes to those glazes leave alone.
import test_tabs { BrowserTab, css, open_tab }

import ./potter {
  add_glaze, all_four, fill_glaze, follow_advice, light, off_color, pass_until, set, skip_ahead,
  stack, text, time, unload, verdicts,
}

with test_tabs

const with_five = "Cones 4, 5, 6, 8, 9, 10, 11, 12"

test "a load that wants both flames can be lit, and each shelf is colored by its own minutes" {
  set_time_limit(4m)

  tab = open_tab("/")
  add_glaze(tab, "Clear", "eight", "twelve", "oxidation")
  stack(tab, "Clear", shelves: ["Bottom"])
  expect text(tab, ".clash")
    == "This load wants both flames: the top, upper and lower shelves need reduction,"
      + " and the bottom shelf needs oxidation. You can light it, but some may come out off color."
  tab.click("Hothead")
  light(tab)
  expect text(tab, ".tally .needs")
    == "For color, the top, upper and lower shelves need 45, and the bottom shelf must stay under 45."
  pass_until(tab, "2:00")
  set(tab, 45, 32)
  pass_until(tab, "4:00")
  set(tab, 66, 50)
  pass_until(tab, "4:52")
  expect text(tab, ".reading") == "901 °C" and text(tab, ".tally .minutes") == "0 min"
  pass_until(tab, "4:53")
  expect text(tab, ".tally .minutes") == "1 min"
  pass_until(tab, "5:37")
  expect text(tab, ".tally .minutes") == "45 min"
  set(tab, 66, 55, damper: 60)
  pass_until(tab, "9:20")
  unload(tab)
  expect tab.texts(css(".outcome .reduction"))
    == [59, 52, 42, 33].map(n => "{n} minutes of reduction.")
  expect verdicts(tab) == ["Mature", "Mature", off_color, "Mature"]
  expect tab.is_visible("Three shelves of four came out well")
  expect tab.count(css(".outcome.lower .blotches")) == 4
    and tab.count(css(".outcome .blotches")) == 4
  tab.click("Load another kiln")
  expect text(tab, ".past td") == "Firing 1 | Hothead | 9:20 | 3 of 4 | "
}

fn floating_blue_at_red_heat() -> BrowserTab {
  tab = open_tab("/")
  add_glaze(tab, "Floating blue", "five", "six", "oxidation")
  stack(tab, "Floating blue")
  skip_ahead(tab)
  tab
}

fn expect_floating_blue_to_end_well(tab: BrowserTab) {
  // The top falls due at 7:53, and the bottom during the minute of that look.
  follow_advice(tab, until: "7:53")
  tab.click("Look now")
  tab.click("Look now")
  expect text(tab, ".peephole p") == "7:53 · 5 down | 7:54 · 4 down, 5 at 5 o’clock"
  for spyhole in ["top", "bottom"] {
    expect text(tab, ".peephole.{spyhole} text") == "4 | 5 | 6 | 8 | 9 | 10 | 11 | 12"
  }

  follow_advice(tab)
  expect time(tab) == "7:58"
  unload(tab)
  expect tab.is_visible("All four shelves came out well")
}

test "a glaze that needs oxidation is spoiled by reduction" {
  tab = floating_blue_at_red_heat()
  set(tab, 66, 50)
  pass_until(tab, "5:45")
  set(tab, 60, 50)
  pass_until(tab, "8:00")
  unload(tab)
  expect verdicts(tab) == all_four(off_color)
  expect text(tab, ".outcome.top p").starts_with("Muddy, from too much reduction. 45 minutes")
  expect tab.count(css(".outcome .pot.mine.off-color")) == 16
}

fn expect_floating_blue_in_the_logbook(tab: BrowserTab) {
  expect text(tab, ".past td").ends_with("Firing 1 | Old Faithful | 7:58 | 4 of 4 | ")
  saved = tab.stored(:local, "glazes")
  tab.click("Firing 1")
  expect tab.texts(css(".outcome h3")).count(it => it.ends_with(" Floating blue, cone 5–6")) == 4
  expect tab.is_visible("All four shelves came out well") and tab.stored(:local, "glazes") == saved
}

test "a firing keeps its glaze through an edit and a deletion, and the next load follows them" {
  set_time_limit(4m)

  tab = floating_blue_at_red_heat()
  expect tab.texts(css(".plug small")) == [with_five, with_five]
  expect_floating_blue_to_end_well(tab)
  tab.click("Load another kiln")
  tab.click("Edit Floating blue")
  fill_glaze(tab, "Blue 2", "eleven", "thirteen", "reduction")
  tab.reload()
  expect_floating_blue_in_the_logbook(tab)
  tab.type("Time to go back to", "420")
  tab.click("Go back to 7:00")
  expect text(tab, ".peephole.top text") == "4 | 5 | 6 | 8 | 9 | 10 | 11 | 12"
  unload(tab)

  tab.click("Load another kiln")
  skip_ahead(tab)
  expect text(tab, ".shelf .name") == "Top Blue 2 | Upper Blue 2 | Lower Blue 2 | Bottom Blue 2"
  expect text(tab, ".top .plug small") == "Cones 4, 6, 8, 9, 10, 11, 12, 13"
  expect text(tab, ".scale .mark") == "6 | 8 | 9 | 10 | 11 | 12 | 13"
  unload(tab)

  tab.click("Load another kiln")
  potter.delete_glaze(tab, "Blue 2")
  expect_usual_load(tab)
  expect_floating_blue_in_the_logbook(tab)
  tab.click("Load another kiln")
  expect_usual_load(tab)
  expect tab.is_visible("My glazes, 0 of 20")
}

fn expect_usual_load(tab: BrowserTab) {
  expect ["Top", "Upper", "Lower", "Bottom"].map(shelf => tab.value("{shelf} glaze"))
    == ["tenmoku", "copper_red", "celadon", "shino"]
}

test "a deletion in another tab doesn't reach a firing, even after a reload" {
  set_time_limit(4m)

  tab = floating_blue_at_red_heat()
  follow_advice(tab, until: "7:00")
  before = text(tab, "main")
  potter.delete_glaze(open_tab("/"), "Floating blue")
  expect text(tab, "main") == before
  tab.reload()
  expect time(tab) == "7:00" and text(tab, "main") == before
  expect_floating_blue_to_end_well(tab)
}

test "an edit in another tab reaches a load that isn't lit yet" {
  (first, second) = (open_tab("/"), open_tab("/"))
  add_glaze(first, "Clear", "eight", "twelve", "oxidation")
  stack(first, "Clear", shelves: ["Top"])
  second.click("Edit Clear")
  fill_glaze(second, "Cloudy", "seven", "twelve", "either")
  light(first)
  expect text(first, ".top .name") == "Top Cloudy"
  expect text(first, ".top .plug small") == "Cones 4, 6, 7, 8, 9, 10, 11, 12"
}

test "a glaze can still be rehearsed when the browser's storage is full" {
  tab = open_tab("/")
  tab.set_storage_full(true)
  add_glaze(tab, "Clear", "eight", "twelve", "oxidation")
  stack(tab, "Clear")
  light(tab)
  expect text(tab, ".top .name") == "Top Clear" and tab.stored(:local, "glazes") is none
}
