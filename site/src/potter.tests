// Steps that the page tests share.
import json { Json }
import test_tabs { BrowserTab, css, open_blank_tab, open_tab, role, wait }

import ./rules/script { Script }

pub const off_color = "Mature but off color"

// The usual load in the usual kiln, with the clock stopped at 0:00.
pub fn lit_kiln() -> BrowserTab {
  tab = open_tab("/")
  light(tab)
  tab
}

// The usual load, with the clock stopped at 5:00.
pub fn red_hot(kiln: Str) -> BrowserTab {
  tab = open_tab("/")
  tab.click(kiln)
  skip_ahead(tab)
  tab
}

// The first screen, on a touch screen of this size.
pub fn phone(width: Int, height: Int) -> BrowserTab {
  tab = open_blank_tab()
  tab.add_touch_screen()
  tab.resize(width, height)
  tab.visit("/")
  tab
}

pub fn light(tab: BrowserTab) {
  tab.click("Light the kiln")
  tab.click("Pause")
}

pub fn set(tab: BrowserTab, gas: Int, air: Int, damper: Int = 50) {
  tab.type("Gas", "{gas}")
  tab.type("Air", "{air}")
  tab.type("Damper", "{damper}")
}

pub fn pass(tab: BrowserTab, minutes: Int) {
  for _ in 0..minutes / 10 { tab.click("+10 min") }
  for _ in 0..minutes % 10 { tab.click("+1 min") }
}

// Presses Run, and says where the clock has got to after this many minutes' worth of waiting.
pub fn run(tab: BrowserTab, minutes: Int) -> Text {
  tab.click("Run")
  wait(100ms * minutes + 50ms)
  time(tab)
}

// Lets the clock reach a time such as "8:26".
pub fn pass_until(tab: BrowserTab, clock: Str) {
  pass(tab, minute_of(clock) - minute_of(time(tab)))
}

// Takes the look that's offered, or else lets a minute pass.
pub fn go_on(tab: BrowserTab) {
  tab.click(if tab.is_visible("Look now") { "Look now" } else { "+1 min" })
}

// Takes every look, until that time or the advice to shut off.
pub fn follow_advice(tab: BrowserTab, until: Str = "16:00") {
  while minute_of(time(tab)) < minute_of(until) and text(tab, ".advice h2") != "Shut off now" {
    go_on(tab)
  }
}

fn minute_of(clock: Str) -> Int {
  (hours, minutes) = clock.cut(':')
  60 * (hours.to_int() else panic("no hours")) + (minutes?.to_int() else panic("no minutes"))
}

// Six hours of a sensible climb, which leave the gas turned up for the last stretch.
pub fn warm_up(tab: BrowserTab) {
  pass(tab, 120)
  set(tab, 45, 32)
  pass(tab, 120)
  set(tab, 60, 50)
  pass(tab, 120)
  set(tab, 66, 58)
}

// Skips to red heat with the kiln and glazes that are chosen, and stops the clock at 5:00.
pub fn skip_ahead(tab: BrowserTab) {
  tab.click("Skip to red heat")
  tab.click("Pause")
}

// A reducing flame until that time, and then a neutral one. From 5:00, the default gives a tally of
// 45.
pub fn reduce(tab: BrowserTab, until: Str = "5:45") {
  set(tab, 66, 50)
  pass_until(tab, until)
  set(tab, 66, 58)
}

pub fn all_four(verdict: Str) -> List<Text> { List<Text>.filled(4, verdict) }

// Each shelf's verdict, without its cone.
pub fn verdicts(tab: BrowserTab) -> List<Text> {
  tab.texts(css(".verdict")).map(verdict => verdict.cut_text(" · ").0)
}

pub fn text(tab: BrowserTab, selector: Str) -> Text { tab.texts(css(selector)).join(" | ") }

pub fn time(tab: BrowserTab) -> Text { tab.texts(role(:timer)).join("") }

pub fn unload(tab: BrowserTab) {
  tab.click("Shut off")
  if tab.is_visible("Shut off anyway") { tab.click("Shut off anyway") }
  tab.click("Let it cool, and unload")
}

// Fills in the form for a glaze, and presses Save. The cones are words, such as "five".
pub fn fill_glaze(tab: BrowserTab, name: Str, from: Str, to: Str, flame: Str) {
  tab.type("Name", name)
  tab.type("First cone", from)
  tab.type("Last cone", to)
  tab.type("Flame that it needs", flame)
  tab.click("Save")
}

pub fn add_glaze(tab: BrowserTab, name: Str, from: Str, to: Str, flame: Str) {
  tab.click("Add a glaze")
  fill_glaze(tab, name, from, to, flame)
}

pub fn delete_glaze(tab: BrowserTab, name: Str) {
  tab.click("Delete {name}")
  tab.click("Delete")
}

// Puts the glaze of this name on each of these shelves.
pub fn stack(tab: BrowserTab, name: Str, shelves: [Str] = ["Top", "Upper", "Lower", "Bottom"]) {
  choices = tab.texts(css(`select[aria-label="Top glaze"] option`))
  choice = choices.first_where(it => it.starts_with("{name},")) else panic("there's no such glaze")
  for shelf in shelves { tab.type("{shelf} glaze", choice) }
}

// Chooses My kiln, fills in its form, and presses Save.
pub fn set_my_kiln(tab: BrowserTab, gap: Str, error: Str) {
  tab.click("My kiln")
  tab.click("Set my kiln")
  tab.type("How many °C hotter the top is than the bottom", gap)
  tab.type("How many °C high the thermometer reads", error)
  tab.click("Save")
}

// Puts a finger on this point of the screen, and moves it to each of these offsets from there in
// turn. It's left down.
pub fn stroke(tab: BrowserTab, x: F64, y: F64, path: [(F64, F64)]) {
  tab.finger_down(css("body"), x, y + scrolled(tab))
  for (right, down) in path {
    tab.finger_move(css("body"), x + right, y + down + scrolled(tab))
  }
}

pub fn scrolled(tab: BrowserTab) -> F64 { -tab.bounding_box(css("body")).y }

pub fn scroll(tab: BrowserTab, down: F64) { tab.scroll_by(css("body"), 0.0, down) }

// What the console asks for, such as "top and bottom", or "" if no look is due.
pub fn asked_for(tab: BrowserTab) -> Text {
  (_, some(rest)) = text(tab, ".reminder span").cut_text("Check the ") else return ""
  rest.cut_text(" cones").0
}

pub fn says_cracked(tab: BrowserTab) -> Bool {
  text(tab, ".advice").contains("The pots have probably cracked")
}

// A bookmark, as resume.stet saves it.
pub data Saved { script: Script, screen: Text }
pub Saved is Json

// The console, with the clock stopped where this script leaves off.
pub fn reopened(script: Script) -> BrowserTab {
  tab = open_tab("/")
  tab.store(:session, "bookmark", json.encode(Saved { script, screen: "firing" }))
  tab.reload()
  tab
}
