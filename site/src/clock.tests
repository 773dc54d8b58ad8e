// The running clock, and which advice stops it. The question before a shutoff and the Guide stop it
// too, as views/shutting_off.tests and keys.tests show.
import test_tabs { BrowserTab, css, open_tab, role, wait }

import ./potter {
  asked_for, lit_kiln, pass, pass_until, red_hot, run, says_cracked, set, text, time, unload,
  warm_up,
}

with test_tabs

test "the clock runs at the chosen speed, and stops when it's paused" {
  tab = lit_kiln()
  tab.click("Run")
  wait(2050ms)
  tab.click("Pause")
  wait(5s)
  expect time(tab) == "0:20"
  tab.click("slow")
  tab.click("Run")
  wait(2050ms)
  expect time(tab) == "0:24"
}

test "lighting the kiln starts the clock" {
  tab = open_tab("/")
  tab.click("Light the kiln")
  wait(1050ms)
  expect time(tab) == "0:10"
}

test "the clock stops for each piece of new advice, and not again while that stands" {
  tab = lit_kiln()
  set(tab, 60, 50)
  tab.click("Run")
  wait(5s)
  expect time(tab) == "0:01" and text(tab, ".reminder").starts_with("Ease off")
  tab.click("Run")
  wait(5s)

  // The warning has stood all along, and the next news is that the pots have cracked.
  expect time(tab) == "0:20" and tab.count(css(".cracks")) == 1
  tab.click("Run")
  wait(2050ms)
  expect time(tab) == "0:40" and text(tab, ".reminder").starts_with("Ease off")
}

test "a fast clock doesn't run past the shutoff" {
  tab = lit_kiln()
  warm_up(tab)
  pass(tab, 150)
  tab.click("fast")
  tab.click("Run")
  wait(10s)
  expect text(tab, ".advice h2") == "Shut off now" and time(tab) == "8:41"
}

test "the clock can be left to run through the advice" {
  tab = lit_kiln()
  set(tab, 60, 50)
  tab.click("Pause for new advice")
  tab.click("Run")
  wait(2050ms)
  expect time(tab) == "0:20"
}

test "after going back, the clock stops for the same advice again" {
  tab = lit_kiln()
  warm_up(tab)
  pass(tab, 180)
  unload(tab)
  tab.type("Time to go back to", "510")
  tab.click("Go back to 8:30")
  tab.click("Run")
  wait(10s)
  expect time(tab) == "8:41"
}

test "a kiln that's left alone runs out of gas, cools, and stops the clock" {
  tab = lit_kiln()
  tab.click("Pause for new advice")
  tab.click("fast")
  tab.click("Run")
  wait(80s)
  expect text(tab, ".basis") == "The gas ran out at 16:00" and tab.is_visible("Run")
  tab.click("Let it cool, and unload")
  tab.type("Time to go back to", "959")
  tab.click("Go back to 15:59")
  expect not tab.is_disabled("Gas")
}

test "the clock stops for the last hour of gas, even if a shelf had been given up already" {
  tab = open_tab("/")
  tab.type("Bottom glaze", "satin_white")
  potter.light(tab)
  pass(tab, 890)
  tab.click("Run")
  wait(5s)
  expect time(tab) == "15:00"
    and text(tab, ".reason").ends_with("the gas runs out first, in 60 min.")
}

test "the clock stops for an hourly look" {
  tab = red_hot("Old Faithful")
  set(tab, 66, 58)
  tab.click("Run")
  wait(20s)
  expect time(tab) == "6:23" and asked_for(tab) == "top and bottom"
}

test "a close call doesn't stop the clock" {
  tab = red_hot("Old Faithful")
  set(tab, 66, 58)
  pass_until(tab, "8:44")
  tab.click("Run")
  wait(250ms)
  expect time(tab) == "8:46" and tab.count(css(".close-call")) == 1 and tab.is_visible("Pause")
}

test "the clock runs on as the tally passes 45" {
  tab = red_hot("Old Faithful")
  set(tab, 66, 50)
  tab.click("Run")
  wait(5050ms)
  expect time(tab) == "5:50" and text(tab, ".tally .minutes") == "50 min"
}

fn says_safe(tab: BrowserTab) -> Bool { text(tab, ".advice").contains("safe") }

test "the advice says that the pots have probably cracked, and stops the clock once for it" {
  tab = lit_kiln()
  set(tab, 66, 58)
  expect run(tab, 30) == "0:01"
  expect run(tab, 18) == "0:19" and not says_cracked(tab)
  wait(5s)
  expect time(tab) == "0:20" and says_cracked(tab)
  expect text(tab, ".reminder").starts_with("Ease off the gas.")
  expect run(tab, 70) == "1:30" and tab.is_visible("Pause")
  expect says_cracked(tab) and not says_safe(tab)
  tab.reload()
  expect time(tab) == "1:30" and says_cracked(tab) and not says_safe(tab)
  expect run(tab, 10) == "1:40"
  tab.click("Pause")
  pass_until(tab, "6:40")
  expect text(tab, ".advice h2") == "Shut off now" and says_cracked(tab)
  expect text(tab, ".reason").starts_with("That suits every shelf")
}

fn is_warning(tab: BrowserTab) -> Bool { text(tab, ".reminder").starts_with("Ease off the gas.") }

test "the clock stops for a warning of cracks that returns" {
  (turned_up_at, warned_at) = each(("0:10", "0:12"), ("0:05", "0:07"))
  tab = lit_kiln()
  set(tab, 45, 32)
  expect run(tab, 30) == "0:01" and is_warning(tab)
  set(tab, 30, 20)
  pass_until(tab, turned_up_at)
  expect not is_warning(tab)
  set(tab, 45, 32)
  expect run(tab, 30) == warned_at and is_warning(tab)
}

test "it stops for no warning of cracks when it isn't to pause for new advice" {
  tab = lit_kiln()
  tab.click("Pause for new advice")
  set(tab, 45, 32)
  expect run(tab, 1) == "0:01" and is_warning(tab)
  set(tab, 30, 20)
  wait(each(400ms, 900ms))
  expect not is_warning(tab)
  set(tab, 45, 32)
  wait(3s)
  expect is_warning(tab) and tab.is_visible("Pause")
}

test "it runs on through a warning of cracks that wavers for a minute" {
  tab = lit_kiln()
  set(tab, 41, 30)
  expect run(tab, 30) == "0:01"
  expect run(tab, 41) == "0:42" and is_warning(tab)
  for is_back in [false, true, false, true] {
    wait(100ms)
    expect is_warning(tab) == is_back
  }

  wait(1400ms)
  expect time(tab) == "1:00" and tab.is_visible("Pause")
}

table Setting | gas: Int | air: Int {
  gentle      | 30       | 20
  wavering    | 41       | 30
  brisk       | 45       | 32
  fierce      | 66       | 58
}

type FewMinutes = Int where 1 <= it <= 6
type Schedule = List<(Setting, FewMinutes)> where it.size <= 4

test "however the gas is worked, the clock never runs past a new warning of cracks" (
  schedule: Schedule,
) {
  set_time_limit(120s)

  tab = lit_kiln()
  var minutes_without = 2
  for (setting, minutes) in schedule {
    set(tab, setting.gas, setting.air)
    for _ in 0..minutes {
      _ = run(tab, 1)
      if is_warning(tab) and minutes_without >= 2 { expect tab.is_visible("Run") }
      minutes_without = if is_warning(tab) { 0 } else { minutes_without + 1 }
      if tab.is_visible(role(:button, "Pause")) { tab.click("Pause") }
    }
  }
}
