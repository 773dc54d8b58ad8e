// The reminders on the advice card, and its word that the pots have cracked.
import test_tabs { BrowserTab, css }

import ../potter {
  all_four, asked_for, go_on, lit_kiln, pass, pass_until, red_hot, reopened, says_cracked, set,
  text, time, unload, verdicts,
}
import ../rules/burners { Burners }
import ../rules/script { Script }
import ../rules/setup { Setup }
import ./advice_card { turned_down_at }

with test_tabs

test "a hard start and a stall each get a reminder" {
  tab = lit_kiln()
  set(tab, 60, 50)
  pass(tab, 5)
  expect text(tab, ".reminder").starts_with("Ease off the gas.")
  set(tab, 5, 50)
  pass(tab, 30)
  expect text(tab, ".reminder").starts_with("The climb has stalled.")
}

test "a request to look doesn't hide a stall, and the stall outlasts the look" {
  tab = turned_down_at("8:10")
  pass_until(tab, "8:50")
  stalled = "The climb has stalled. Give it more gas, and enough air to burn it."
  expect tab.texts(css(".reminder span"))
    == ["Check the top and bottom cones. The thermometer drifts.", stalled]
  tab.click("Look now")
  expect tab.texts(css(".reminder span")) == [stalled]
}

// It first reads 1000 °C at 6:31, and never gets hot enough for the estimates to call for a look.
fn stalling_hothead() -> BrowserTab {
  tab = red_hot("Hothead")
  set(tab, 93, 83, damper: 0)
  tab
}

test "a stalled kiln is asked for both spyholes every hour, and said to have stalled" {
  set_time_limit(120s)

  tab = stalling_hothead()
  pass_until(tab, "7:30")
  expect asked_for(tab) == ""
  pass_until(tab, "7:31")
  expect text(tab, ".reminder span").contains("The climb has stalled.")
  var requests = List<Text>()
  while text(tab, ".advice h2") != "Cooling" {
    if asked_for(tab) != "" { requests.push("{time(tab)} {asked_for(tab)}") }
    go_on(tab)
  }

  expect requests == List.filled_by(9, i => "{7 + i}:31 top and bottom")
}

test "each spyhole's hour is counted from its own last look" {
  tab = stalling_hothead()
  pass_until(tab, "7:00")
  tab.click("Look at the top cones")
  pass_until(tab, "7:31")
  expect asked_for(tab) == "bottom"
  expect tab.count(css(".peephole .primary")) == 1 and tab.count(css(".bottom .primary")) == 1
  tab.click("Look now")
  pass_until(tab, "7:59")
  expect asked_for(tab) == ""
  pass_until(tab, "8:00")
  expect asked_for(tab) == "top"
}

test "no hourly look is asked for once the kiln is back below 1000 °C" {
  tab = stalling_hothead()
  pass_until(tab, "7:00")
  set(tab, 30, 20)
  pass_until(tab, "8:00")
  expect text(tab, ".reading") == "983 °C" and asked_for(tab) == ""
}

test "easing off a minute sooner saves the pots, and the advice says which it was" {
  set_time_limit(120s)

  (eased_at, is_cracked, verdict) = each((19, false, "Underfired"), (20, true, "Cracked"))
  tab = lit_kiln()
  set(tab, 66, 58)
  for minute in 1..=240 {
    pass(tab, 1)
    expect says_cracked(tab) == (is_cracked and minute >= 20)
    if minute == eased_at { set(tab, 30, 20) }
    if minute == 120 { set(tab, 45, 32) }
  }

  expect text(tab, ".advice").contains("The pots are safe now") == not is_cracked
  unload(tab)
  expect verdicts(tab) == all_four(verdict)
}

// These can crack the pots or not, and can end where the tip would call them safe. None is long
// enough for one press to shut off.
type Gas = Int where 25 <= it <= 65
type UpToTwoHours = Int where 1 <= it <= 120

test "whatever the start, the advice speaks of cracks just when the question lists them" (
  seed: Int,
  schedule: [(Gas, UpToTwoHours); 3],
) {
  set_time_limit(120s)

  var start = Script { setup: Setup { model: :borrowed, seed } }
  for (gas, minutes) in schedule {
    start.add(:adjust(Burners { gas, air: gas - 10, damper: 50 }))
    start.add(:wait(minutes))
  }

  tab = reopened(start)
  said = text(tab, ".advice")
  tab.click("Shut off")
  is_listed = text(tab, ".expected").contains("Cracked")
  expect said.contains("The pots have probably cracked") == is_listed
  if is_listed { expect not said.contains("safe") }
}
