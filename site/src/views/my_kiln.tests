import test_tabs { BrowserTab, css, open_tab }

import ../potter { pass_until, set_my_kiln, skip_ahead, text, unload }

with test_tabs

fn shown(tab: BrowserTab, model: Str) -> Text {
  text(tab, ".figures.{model}").replace("\u{a0}", " ")
}

fn reported(tab: BrowserTab) -> Text { text(tab, ".temperatures p") }

test "it starts at 0 and 0, beside the figures of the two known kilns" {
  tab = open_tab("/")
  expect shown(tab, "mine") == "Top 0 °C, thermometer 0 °C" and shown(tab, "borrowed") == ""
  expect shown(tab, "faithful") == "Top +17 °C, thermometer +7 °C"
  expect shown(tab, "hothead") == "Top +59 °C, thermometer −19 °C"
}

test "a firing reports the figures that it was lit with, and opening it leaves the saved ones alone" {
  set_time_limit(120s)

  tab = open_tab("/")
  set_my_kiln(tab, "-40", "20")
  skip_ahead(tab)
  pass_until(tab, "9:00")
  expect Set.of(tab.texts(css(".progress"))).size == 1
  unload(tab)
  first =
    "At the shutoff, the top was 40 °C cooler than the bottom, and the thermometer read 20 °C high."
  expect reported(tab) == first and tab.is_visible("My kiln · Shut off at 9:00")

  tab.click("Load another kiln")
  set_my_kiln(tab, " +80", "−40")
  skip_ahead(tab)
  pass_until(tab, "9:00")
  unload(tab)
  expect reported(tab)
    == "At the shutoff, the top was 80 °C hotter than the bottom, and the thermometer read 40 °C low."

  tab.click("Load another kiln")
  tab.click("Firing 1")
  expect reported(tab) == first
  tab.click("Load another kiln")
  expect tab.is_checked("My kiln") and shown(tab, "mine") == "Top +80 °C, thermometer −40 °C"
  skip_ahead(tab)
  expect (tab.stored(:session, "bookmark") else "").contains(`{"gap":80,"error":-40}`)
}

test "a change in another tab doesn't reach a firing, after a reload or on going back" {
  tab = open_tab("/")
  set_my_kiln(tab, "-40", "20")
  skip_ahead(tab)
  set_my_kiln(open_tab("/"), "80", "-40")
  tab.reload()
  unload(tab)
  tab.type("Time to go back to", "300")
  tab.click("Go back to 5:00")
  pass_until(tab, "9:00")
  unload(tab)
  expect reported(tab)
    .ends_with("40 °C cooler than the bottom, and the thermometer read 20 °C high.")
}

test "a figure that's refused gets a reason, keeps its typing, and saves neither" {
  top = "The top’s figure has to be a whole number from −80 to 80."
  thermometer = "The thermometer’s figure has to be a whole number from −40 to 40."
  (gap, error, why) = each(
    ("81", "5", top),
    ("-81", "5", top),
    ("2.5", "5", top),
    ("5", "-41", thermometer),
    ("5", "41", thermometer),
    ("", "low", "{top} {thermometer}"),
  )
  tab = open_tab("/")
  set_my_kiln(tab, gap, error)
  expect text(tab, "form .alert") == why and tab.stored(:local, "kiln") is none
  expect tab.value("How many °C hotter the top is than the bottom") == gap
  expect tab.value("How many °C high the thermometer reads") == error
}

test "its form fits a phone" {
  tab = open_tab("/")
  tab.resize(360, 740)
  set_my_kiln(tab, "81", "41")
  expect not tab.overflows_horizontally(css("html"))
    and not tab.overflows_horizontally(css("dialog[open]"))
}
