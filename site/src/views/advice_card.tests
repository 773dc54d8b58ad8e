import random
import test_tabs { BrowserTab, css, open_tab, wait }

import ../potter {
  all_four, asked_for, follow_advice, go_on, light, lit_kiln, off_color, pass, pass_until, red_hot,
  reduce, says_cracked, set, text, time, unload, verdicts, warm_up,
}
import ../rules/burners { Burners, Percent }
import ../rules/glazes { Load }
import ../rules/helpers { unloaded }
import ../rules/script { Script }
import ../rules/setup { Setup }
import ../rules/shutoff { Plan, Window }

test "the advice goes from climbing to holding to shutting off" with test_tabs {
  tab = lit_kiln()
  warm_up(tab)
  expect text(tab, ".advice h2") == "Keep climbing"
  expect text(tab, ".basis") == "Advice from the thermometer alone"

  // Copper red has the narrowest window, from 3 minutes ago to 57 ahead.
  pass(tab, 150)
  expect text(tab, ".advice h2") == "Hold for 17 minutes"
  expect text(tab, ".reason")
    == "At this temperature, a shutoff 0 to 57 min from now suits every shelf."
      + " The kiln is still rising, so it will be sooner."
  pass(tab, 20)
  expect text(tab, ".advice h2") == "Shut off now"
  expect text(tab, ".reason")
    == "That suits every shelf, counting the cooling, with 12 min to spare."
  expect tab.count(css(".conflict")) == 0

  // It asks first, since nothing has been reduced.
  tab.click("Shut off")
  tab.click("Shut off anyway")
  expect text(tab, ".advice h2") == "Cooling" and text(tab, ".basis") == "Shut off at 8:50"
  expect tab.is_disabled("Gas") and text(tab, ".opening") == "0% | 0% | 0%"
}

test "it says how to hold, and what the pots gain as the kiln cools" with test_tabs {
  set_time_limit(120s)

  tab = red_hot("Old Faithful")
  reduce(tab)
  follow_advice(tab, until: "8:30")
  expect time(tab) == "8:30" and text(tab, ".advice h2") == "Hold for 58 minutes"
  expect text(tab, ".tip") == "To hold, trim the gas and the air until the thermometer is level."
  follow_advice(tab)
  expect time(tab) == "9:00" and text(tab, ".advice h2") == "Shut off now"
  expect text(tab, ".tip") == "The pots will gain a little more as the kiln cools."
  tab.click("Shut off")
  expect text(tab, ".reason")
    == "The pots go on gathering heat while the kiln is hot, most of it in the first half hour."
  pass_until(tab, "15:00")
  expect text(tab, ".reading") == "639 °C"
  expect text(tab, ".reason") == "The pots have had all the heat that they’re going to get."
}

test "a missed shutoff names the shelves that it has cost" with test_tabs {
  tab = lit_kiln()
  warm_up(tab)
  pass(tab, 180)
  expect text(tab, ".conflict")
    == "No shutoff time suits every shelf. At the best one, the upper shelf would be overfired."
  expect text(tab, ".reason")
    == "That suits the top, lower and bottom shelves, counting the cooling, with 16 min to spare."
  pass(tab, 40)
  expect text(tab, ".conflict")
    .contains("the top, upper, lower and bottom shelves would be overfired")
  expect text(tab, ".reason") == "No shelf can gain by waiting."
}

test "an uneven kiln goes unnoticed until the cones are seen" with test_tabs {
  tab = lit_kiln()
  warm_up(tab)
  set(tab, 66, 78, damper: 10)
  pass(tab, 150)
  expect tab.count(css(".conflict")) == 0
  expect text(tab, ".reminder span") == "Check the top and bottom cones. The thermometer drifts."
  tab.click("Look now")
  expect text(tab, ".basis") == "Advice from the thermometer, and cones last seen at 8:31"
  expect text(tab, ".conflict").contains("the lower and bottom shelves would be underfired")
  expect tab.count(css(".reminder")) == 0
}

test "the estimates go on rising after the shutoff" with test_tabs {
  tab = lit_kiln()
  warm_up(tab)
  pass(tab, 170)
  tab.click("Shut off")
  tab.click("Shut off anyway")
  expect text(tab, ".top .progress") == "1266 °C · cone 9.4"
  pass(tab, 60)
  expect text(tab, ".top .progress").ends_with("cone 9.7")
  expect text(tab, ".timing") == "mature | mature | mature | mature"
}

test "shutting off early asks first, and stops the clock while it does" with test_tabs {
  tab = lit_kiln()
  tab.click("Run")
  tab.click("Shut off")
  wait(3s)
  tab.click("Keep firing")
  expect time(tab) == "0:00" and text(tab, ".advice h2") == "Keep climbing"
  tab.click("Shut off")
  tab.click("Shut off anyway")
  expect text(tab, ".advice h2") == "Cooling"
}

test "a hard start and a stall each get a reminder" with test_tabs {
  tab = lit_kiln()
  set(tab, 60, 50)
  pass(tab, 5)
  expect text(tab, ".reminder").starts_with("Ease off the gas.")
  set(tab, 5, 50)
  pass(tab, 30)
  expect text(tab, ".reminder").starts_with("The climb has stalled.")
}

test "the damper is suggested in the direction that would help" {
  (early, right, late) = (
    Window { opens: 0, closes: 5 },
    Window { opens: 9, closes: 20 },
    Window { opens: 30, closes: 40 },
  )
  (windows, expected) = each(
    ([early, right, right, right], " Opening the damper pulls heat down."),
    ([right, right, right, late], " Opening the damper pulls heat down."),
    ([late, right, right, early], " Closing the damper holds heat up."),
    ([early, right, right, early], ""),
    ([Window { opens: -9, closes: -1 }, right, right, right], ""),
  )
  expect remedy(Advice {
    action: :hold,
    plan: Plan { wait: 10, windows },
    reminders: [],
    gas_left: 500,
  }) == expected
}

test "the tip follows the thermometer" with test_tabs {
  tab = lit_kiln()
  expect text(tab, ".tip").starts_with("Go gently")
  pass(tab, 120)
  set(tab, 45, 32)
  pass(tab, 120)
  expect text(tab, ".tip") == "The pots are safe now, so you can turn up the gas."

  // From 900 °C, the tally speaks for color.
  set(tab, 60, 50)
  pass(tab, 60)
  expect tab.count(css(".notice")) == 0
}

test "a shelf that needs more heat than the one above it calls for an open damper" with test_tabs {
  tab = open_tab("/")
  tab.type("Top glaze", "copper_red")
  tab.type("Upper glaze", "rutile_blue")
  tab.type("Lower glaze", "tenmoku")
  light(tab)
  expect text(tab, ".conflict")
    .ends_with("the upper shelf would be underfired. Opening the damper pulls heat down.")
}

// Each shelf's true heatwork, in °C on the scale of cone ratings, after a firing with the damper
// here. The air is trimmed to keep the flame the same.
fn ratings_with(damper: Percent) -> List<F64> {
  burners = Burners { gas: 66, air: (660 - 4 * damper) / 8, damper }
  found = unloaded(Script { setup: Setup {}, steps: [:adjust(burners), :wait(420)] }.replay())
  found.outcomes.map(outcome => heatwork.rating(outcome.heat))
}

// By how many degrees the worst pair of shelves miss each other, in a kiln that's this uneven. It's
// negative if they can all be suited.
fn clash(load: Load, ratings: [F64]) -> F64 {
  var short = -1e6, past = -1e6
  for i, glaze in load {
    short = max(short, F64(glaze.from().celsius) - ratings[i])
    past = max(past, ratings[i] - F64(glaze.to().celsius))
  }

  short + past
}

test "for every load, the suggested damper eases the clash in a real firing" {
  set_time_limit(120s)

  // Old Faithful fires evenly with its damper at 60.
  (damper, word) = each((55, "Closing"), (65, "Opening"))
  moved = ratings_with(damper)
  for n in 0..glazes.built_in.size.pow(4) {
    var load = Setup {}.load
    for i in 0..4 {
      load[i] = glazes.built_in[n / glazes.built_in.size.pow(i) % glazes.built_in.size]
    }

    expect_a_fair_remedy(load, word, moved)
  }
}

test "so it does for loads of my own glazes" {
  set_time_limit(120s)

  (damper, word) = each((55, "Closing"), (65, "Opening"))
  (moved, ranges) = (ratings_with(damper), glazes.every_range())
  var rng = random.new(1), load = Setup {}.load
  for _ in 0..5000 {
    for edit glaze in load { glaze = ranges[rng.below(ranges.size)] }
    expect_a_fair_remedy(load, word, moved)
  }
}

fn expect_a_fair_remedy(load: Load, word: Str, moved: [F64]) {
  given = advice.advise(Notebook(), load)
  if given.plan.suits_all() { return }
  if remedy(given).contains(word) {
    expect clash(load, moved) < clash(load, [0.0; 4])
  } else {
    // It doesn't keep quiet about a move that would save them all.
    expect clash(load, moved) >= 0.0
  }
}

// At 15:50 the bottom is ready and the rest need 17 minutes, but there's gas for only 10.
test "shelves that the gas won't last for are named" with test_tabs {
  tab = lit_kiln()
  pass(tab, 750)
  set(tab, 66, 58)
  pass(tab, 200)
  expect text(tab, ".advice h2") == "Keep climbing"
  expect text(tab, ".reason") == "At this temperature, the gas runs out first, in 10 min."
  expect text(tab, ".conflict").ends_with("the top, upper and lower shelves would be underfired.")
}

test "the time to spare is no longer than the gas would last" with test_tabs {
  tab = lit_kiln()
  warm_up(tab)
  pass(tab, 161)
  set(tab, 0, 0, damper: 0)
  pass(tab, 400)
  expect text(tab, ".reason")
    == "That suits every shelf, counting the cooling, with 39 min to spare."
}

// Old Faithful, fired until this time and then left to cool slowly.
fn turned_down_at(clock: Str) -> BrowserTab {
  tab = red_hot("Old Faithful")
  set(tab, 66, 58)
  pass_until(tab, clock)
  set(tab, 20, 10)
  tab
}

const cooled = "That suits every shelf. The kiln has cooled, and there’s little to gain by waiting."

test "a finished load that has cooled is to be shut off, and not reheated" with test_tabs {
  tab = turned_down_at("8:26")
  pass_until(tab, "8:38")
  expect text(tab, ".reading") == "1231 °C" and text(tab, ".advice h2") == "Hold for 19 minutes"
  pass_until(tab, "9:06")
  expect text(tab, ".reading") == "1176 °C"
  expect text(tab, ".timing") == "ready | ready | ready | ready"
  expect text(tab, ".advice h2") == "Shut off now" and text(tab, ".reason") == cooled
}

test "a finished load that has cooled isn't held until the gas runs out" with test_tabs {
  tab = turned_down_at("8:26")
  pass_until(tab, "9:06")
  set(tab, 40, 30)
  pass_until(tab, "15:10")
  expect text(tab, ".reading") == "1109 °C"
  expect text(tab, ".advice h2") == "Shut off now" and text(tab, ".reason") == cooled
}

test "a kiln that has cooled should still climb if a shelf needs more" with test_tabs {
  tab = turned_down_at("8:10")
  pass_until(tab, "8:50")
  expect text(tab, ".reading") == "1166 °C" and tab.count(css(".timing.underfired")) == 3
  expect text(tab, ".advice h2") == "Keep climbing"
}

fn warning(risks: Str) -> Text {
  "A close call: {risks}. The margin is less than 4 °C, and the estimate could be out by that much."
}

test "a look can make a close call of a kiln that has cooled" with test_tabs {
  tab = turned_down_at("8:26")
  pass_until(tab, "9:06")
  expect text(tab, ".advice h2") == "Shut off now" and tab.count(css(".close-call")) == 0
  tab.click("Look at the top cones")
  tab.click("Look at the bottom cones")
  expect time(tab) == "9:08" and text(tab, ".advice h2") == "Shut off now"
  expect text(tab, ".reason") == cooled
  expect text(tab, ".close-call") == warning("the lower shelf risks being underfired")
}

// The upper shelf is 4.2 °C inside its range at 8:44, and 3.4 °C at 8:45.
test "a close call shows beside a reminder, until the shelf is given up" with test_tabs {
  tab = red_hot("Old Faithful")
  set(tab, 66, 58)
  pass_until(tab, "8:44")
  expect text(tab, ".advice h2") == "Shut off now" and tab.count(css(".close-call")) == 0
  pass_until(tab, "8:45")
  expect text(tab, ".advice h2") == "Shut off now"
  expect text(tab, ".close-call") == warning("the upper shelf risks being overfired")
  expect tab.is_visible("Look now")
  pass_until(tab, "8:50")
  expect tab.count(css(".close-call")) == 0
  expect text(tab, ".conflict").ends_with("the upper shelf would be overfired.")
}

test "a request to look doesn't hide a stall, and the stall outlasts the look" with test_tabs {
  tab = turned_down_at("8:10")
  pass_until(tab, "8:50")
  stalled = "The climb has stalled. Give it more gas, and enough air to burn it."
  expect tab.texts(css(".reminder span"))
    == ["Check the top and bottom cones. The thermometer drifts.", stalled]
  tab.click("Look now")
  expect tab.texts(css(".reminder span")) == [stalled]
}

test "the hothead's close calls are named both ways, and one of them comes true" with test_tabs {
  set_time_limit(120s)

  tab = red_hot("Hothead")
  set(tab, 67, 53, damper: 60)
  follow_advice(tab)

  // The lower shelf is 4.3 °C inside its range.
  expect time(tab) == "8:53"
  expect text(tab, ".close-call")
    == warning("the upper shelf risks being overfired, and the bottom shelf risks being underfired")
  unload(tab)
  expect verdicts(tab) == [off_color, "Overfired", off_color, off_color]
}

test "a well watched firing in Old Faithful has no close call" with test_tabs {
  set_time_limit(120s)

  tab = red_hot("Old Faithful")
  set(tab, 66, 58)
  while asked_for(tab) == "" { go_on(tab) }
  expect time(tab) == "6:23" and asked_for(tab) == "top and bottom"
  while text(tab, ".advice h2") != "Shut off now" {
    go_on(tab)
    expect tab.count(css(".close-call")) == 0
  }

  expect time(tab) == "8:46"
  unload(tab)
  expect verdicts(tab) == all_four(off_color)
}

// It first reads 1000 °C at 6:31, and never gets hot enough for the estimates to call for a look.
fn stalling_hothead() -> BrowserTab {
  tab = red_hot("Hothead")
  set(tab, 93, 83, damper: 0)
  tab
}

test "a stalled kiln is asked for both spyholes every hour, and said to have stalled"
    with test_tabs {
  set_time_limit(120s)

  tab = stalling_hothead()
  pass_until(tab, "7:30")
  expect asked_for(tab) == ""
  pass_until(tab, "7:31")
  expect text(tab, ".reminder span").contains("The climb has stalled.")
  var requests = List<Text>()
  while text(tab, ".advice h2") != "Cooling" {
    if asked_for(tab) != "" { requests.push("{time(tab)} {asked_for(tab)}") }
    go_on(tab)
  }

  expect requests == List.filled_by(9, i => "{7 + i}:31 top and bottom")
}

test "each spyhole's hour is counted from its own last look" with test_tabs {
  tab = stalling_hothead()
  pass_until(tab, "7:00")
  tab.click("Look at the top cones")
  pass_until(tab, "7:31")
  expect asked_for(tab) == "bottom"
  expect tab.count(css(".peephole .primary")) == 1 and tab.count(css(".bottom .primary")) == 1
  tab.click("Look now")
  pass_until(tab, "7:59")
  expect asked_for(tab) == ""
  pass_until(tab, "8:00")
  expect asked_for(tab) == "top"
}

test "no hourly look is asked for once the kiln is back below 1000 °C" with test_tabs {
  tab = stalling_hothead()
  pass_until(tab, "7:00")
  set(tab, 30, 20)
  pass_until(tab, "8:00")
  expect text(tab, ".reading") == "983 °C" and asked_for(tab) == ""
}

test "easing off a minute sooner saves the pots, and the advice says which it was" with test_tabs {
  set_time_limit(120s)

  (eased_at, is_cracked, verdict) = each((19, false, "Underfired"), (20, true, "Cracked"))
  tab = lit_kiln()
  set(tab, 66, 58)
  for minute in 1..=240 {
    pass(tab, 1)
    expect says_cracked(tab) == (is_cracked and minute >= 20)
    if minute == eased_at { set(tab, 30, 20) }
    if minute == 120 { set(tab, 45, 32) }
  }

  expect text(tab, ".advice").contains("The pots are safe now") == not is_cracked
  unload(tab)
  expect verdicts(tab) == all_four(verdict)
}
