// The card's headline, reason and tip, the shelves that it names, and its hint about the damper.
// Its close calls and its reminders are tested in the two files beside this one.
import random
import test_tabs { BrowserTab, css, open_tab }

import ../potter {
  follow_advice, light, lit_kiln, pass, pass_until, red_hot, reduce, set, text, time, warm_up,
}
import ../rules/burners { Burners, Percent }
import ../rules/glazes { Load }
import ../rules/helpers { unloaded }
import ../rules/script { Script }
import ../rules/setup { Setup }
import ../rules/shutoff { Plan, Window }

test "the advice goes from climbing to holding to shutting off" with test_tabs {
  tab = lit_kiln()
  warm_up(tab)
  expect text(tab, ".advice h2") == "Keep climbing"
  expect text(tab, ".basis") == "Advice from the thermometer alone"

  // Copper red has the narrowest window, from 3 minutes ago to 57 ahead.
  pass(tab, 150)
  expect text(tab, ".advice h2") == "Hold for 17 minutes"
  expect text(tab, ".reason")
    == "At this temperature, a shutoff 0 to 57 min from now suits every shelf."
      + " The kiln is still rising, so it will be sooner."
  pass(tab, 20)
  expect text(tab, ".advice h2") == "Shut off now"
  expect text(tab, ".reason")
    == "That suits every shelf, counting the cooling, with 12 min to spare."
  expect tab.count(css(".conflict")) == 0

  // It asks first, since nothing has been reduced.
  tab.click("Shut off")
  tab.click("Shut off anyway")
  expect text(tab, ".advice h2") == "Cooling" and text(tab, ".basis") == "Shut off at 8:50"
  expect tab.is_disabled("Gas") and text(tab, ".opening") == "0% | 0% | 0%"
}

test "it says how to hold, and what the pots gain as the kiln cools" with test_tabs {
  set_time_limit(120s)

  tab = red_hot("Old Faithful")
  reduce(tab)
  follow_advice(tab, until: "8:30")
  expect time(tab) == "8:30" and text(tab, ".advice h2") == "Hold for 58 minutes"
  expect text(tab, ".tip") == "To hold, trim the gas and the air until the thermometer is level."
  follow_advice(tab)
  expect time(tab) == "9:00" and text(tab, ".advice h2") == "Shut off now"
  expect text(tab, ".tip") == "The pots will gain a little more as the kiln cools."
  tab.click("Shut off")
  expect text(tab, ".reason")
    == "The pots go on gathering heat while the kiln is hot, most of it in the first half hour."
  pass_until(tab, "15:00")
  expect text(tab, ".reading") == "639 °C"
  expect text(tab, ".reason") == "The pots have had all the heat that they’re going to get."
}

test "a missed shutoff names the shelves that it has cost" with test_tabs {
  tab = lit_kiln()
  warm_up(tab)
  pass(tab, 180)
  expect text(tab, ".conflict")
    == "No shutoff time suits every shelf. At the best one, the upper shelf would be overfired."
  expect text(tab, ".reason")
    == "That suits the top, lower and bottom shelves, counting the cooling, with 16 min to spare."
  pass(tab, 40)
  expect text(tab, ".conflict")
    .contains("the top, upper, lower and bottom shelves would be overfired")
  expect text(tab, ".reason") == "No shelf can gain by waiting."
}

test "an uneven kiln goes unnoticed until the cones are seen" with test_tabs {
  tab = lit_kiln()
  warm_up(tab)
  set(tab, 66, 78, damper: 10)
  pass(tab, 150)
  expect tab.count(css(".conflict")) == 0
  expect text(tab, ".reminder span") == "Check the top and bottom cones. The thermometer drifts."
  tab.click("Look now")
  expect text(tab, ".basis") == "Advice from the thermometer, and cones last seen at 8:31"
  expect text(tab, ".conflict").contains("the lower and bottom shelves would be underfired")
  expect tab.count(css(".reminder")) == 0
}

test "the tip follows the thermometer" with test_tabs {
  tab = lit_kiln()
  expect text(tab, ".tip").starts_with("Go gently")
  pass(tab, 120)
  set(tab, 45, 32)
  pass(tab, 120)
  expect text(tab, ".tip") == "The pots are safe now, so you can turn up the gas."

  // From 900 °C, the tally speaks for color.
  set(tab, 60, 50)
  pass(tab, 60)
  expect tab.count(css(".notice")) == 0
}

// At 15:50 the bottom is ready and the rest need 17 minutes, but there's gas for only 10.
test "shelves that the gas won't last for are named" with test_tabs {
  tab = lit_kiln()
  pass(tab, 750)
  set(tab, 66, 58)
  pass(tab, 200)
  expect text(tab, ".advice h2") == "Keep climbing"
  expect text(tab, ".reason") == "At this temperature, the gas runs out first, in 10 min."
  expect text(tab, ".conflict").ends_with("the top, upper and lower shelves would be underfired.")
}

test "the time to spare is no longer than the gas would last" with test_tabs {
  tab = lit_kiln()
  warm_up(tab)
  pass(tab, 161)
  set(tab, 0, 0, damper: 0)
  pass(tab, 400)
  expect text(tab, ".reason")
    == "That suits every shelf, counting the cooling, with 39 min to spare."
}

// Old Faithful, fired until this time and then left to cool slowly.
pub fn turned_down_at(clock: Str) -> BrowserTab {
  tab = red_hot("Old Faithful")
  set(tab, 66, 58)
  pass_until(tab, clock)
  set(tab, 20, 10)
  tab
}

pub const cooled =
  "That suits every shelf. The kiln has cooled, and there’s little to gain by waiting."

test "a finished load that has cooled is to be shut off, and not reheated" with test_tabs {
  tab = turned_down_at("8:26")
  pass_until(tab, "8:38")
  expect text(tab, ".reading") == "1231 °C" and text(tab, ".advice h2") == "Hold for 19 minutes"
  pass_until(tab, "9:06")
  expect text(tab, ".reading") == "1176 °C"
  expect text(tab, ".timing") == "ready | ready | ready | ready"
  expect text(tab, ".advice h2") == "Shut off now" and text(tab, ".reason") == cooled
}

test "a finished load that has cooled isn't held until the gas runs out" with test_tabs {
  tab = turned_down_at("8:26")
  pass_until(tab, "9:06")
  set(tab, 40, 30)
  pass_until(tab, "15:10")
  expect text(tab, ".reading") == "1109 °C"
  expect text(tab, ".advice h2") == "Shut off now" and text(tab, ".reason") == cooled
}

test "a kiln that has cooled should still climb if a shelf needs more" with test_tabs {
  tab = turned_down_at("8:10")
  pass_until(tab, "8:50")
  expect text(tab, ".reading") == "1166 °C" and tab.count(css(".timing.underfired")) == 3
  expect text(tab, ".advice h2") == "Keep climbing"
}

test "the damper is suggested in the direction that would help" {
  (early, right, late) = (
    Window { opens: 0, closes: 5 },
    Window { opens: 9, closes: 20 },
    Window { opens: 30, closes: 40 },
  )
  (windows, expected) = each(
    ([early, right, right, right], " Opening the damper pulls heat down."),
    ([right, right, right, late], " Opening the damper pulls heat down."),
    ([late, right, right, early], " Closing the damper holds heat up."),
    ([early, right, right, early], ""),
    ([Window { opens: -9, closes: -1 }, right, right, right], ""),
  )
  expect remedy(Advice {
    action: :hold,
    plan: Plan { wait: 10, windows },
    reminders: [],
    gas_left: 500,
  }) == expected
}

test "a shelf that needs more heat than the one above it calls for an open damper" with test_tabs {
  tab = open_tab("/")
  tab.type("Top glaze", "copper_red")
  tab.type("Upper glaze", "rutile_blue")
  tab.type("Lower glaze", "tenmoku")
  light(tab)
  expect text(tab, ".conflict")
    .ends_with("the upper shelf would be underfired. Opening the damper pulls heat down.")
}

// Each shelf's true heatwork, in °C on the scale of cone ratings, after a firing with the damper
// here. The air is trimmed to keep the flame the same.
fn ratings_with(damper: Percent) -> List<F64> {
  burners = Burners { gas: 66, air: (660 - 4 * damper) / 8, damper }
  found = unloaded(Script { setup: Setup {}, steps: [:adjust(burners), :wait(420)] }.replay())
  found.outcomes.map(outcome => heatwork.rating(outcome.heat))
}

// By how many degrees the worst pair of shelves miss each other, in a kiln that's this uneven. It's
// negative if they can all be suited.
fn clash(load: Load, ratings: [F64]) -> F64 {
  var short = -1e6, past = -1e6
  for i, glaze in load {
    short = max(short, F64(glaze.from().celsius) - ratings[i])
    past = max(past, ratings[i] - F64(glaze.to().celsius))
  }

  short + past
}

test "for every load, the suggested damper eases the clash in a real firing" {
  set_time_limit(120s)

  // Old Faithful fires evenly with its damper at 60.
  (damper, word) = each((55, "Closing"), (65, "Opening"))
  moved = ratings_with(damper)
  for n in 0..glazes.built_in.size.pow(4) {
    var load = Setup {}.load
    for i in 0..4 {
      load[i] = glazes.built_in[n / glazes.built_in.size.pow(i) % glazes.built_in.size]
    }

    expect_a_fair_remedy(load, word, moved)
  }
}

test "so it does for loads of my own glazes" {
  set_time_limit(120s)

  (damper, word) = each((55, "Closing"), (65, "Opening"))
  (moved, ranges) = (ratings_with(damper), glazes.every_range())
  var rng = random.new(1), load = Setup {}.load
  for _ in 0..5000 {
    for edit glaze in load { glaze = ranges[rng.below(ranges.size)] }
    expect_a_fair_remedy(load, word, moved)
  }
}

fn expect_a_fair_remedy(load: Load, word: Str, moved: [F64]) {
  given = advice.advise(Notebook(), load)
  if given.plan.suits_all() { return }
  if remedy(given).contains(word) {
    expect clash(load, moved) < clash(load, [0.0; 4])
  } else {
    // It doesn't keep quiet about a move that would save them all.
    expect clash(load, moved) >= 0.0
  }
}
