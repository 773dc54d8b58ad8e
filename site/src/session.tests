import test_tabs { BrowserTab, open_tab, role, wait }

import ./potter { all_four, lit_kiln, off_color, pass_until, run, set, text, time, unload, warm_up }

with test_tabs

test "skipping to red heat starts five hours in" {
  tab = open_tab("/")
  tab.click("Skip to red heat")
  expect time(tab) == "5:00" and text(tab, ".opening") == "60% | 50% | 50%"
}

test "going back restores that minute, and a better shutoff matures the load" {
  tab = lit_kiln()
  warm_up(tab)
  potter.pass(tab, 170)
  set(tab, 90, 80)
  tab.click("Look at the top cones")
  potter.pass(tab, 30)
  unload(tab)
  expect tab.is_visible("Go back to 7:21") and potter.verdicts(tab).has("Overfired")

  tab.type("Time to go back to", "521")
  tab.click("Go back to 8:41")
  wait(2s)
  expect time(tab) == "8:41" and text(tab, ".reading") == "1260 °C"
  expect text(tab, ".opening") == "66% | 58% | 50%"

  // What was learned later, from the cones or the unloading, is no longer known.
  expect text(tab, ".basis") == "Advice from the thermometer alone"
  unload(tab)
  expect potter.verdicts(tab) == all_four(off_color)
}

test "after going back, the clock stops for the same advice again" {
  tab = lit_kiln()
  warm_up(tab)
  potter.pass(tab, 180)
  unload(tab)
  tab.type("Time to go back to", "510")
  tab.click("Go back to 8:30")
  tab.click("Run")
  wait(10s)
  expect time(tab) == "8:41"
}

test "going back to the shutoff itself finds the gas still on" {
  tab = lit_kiln()
  potter.pass(tab, 30)
  unload(tab)
  tab.type("Time to go back to", "30")
  tab.click("Go back to 0:30")
  expect text(tab, ".advice h2") == "Keep climbing" and not tab.is_disabled("Gas")
}

test "a kiln that's left alone runs out of gas, cools, and stops the clock" {
  tab = lit_kiln()
  tab.click("Pause for new advice")
  tab.click("fast")
  tab.click("Run")
  wait(80s)
  expect text(tab, ".basis") == "The gas ran out at 16:00" and tab.is_visible("Run")
  tab.click("Let it cool, and unload")
  tab.type("Time to go back to", "959")
  tab.click("Go back to 15:59")
  expect not tab.is_disabled("Gas")
}

test "the clock stops for the last hour of gas, even if a shelf had been given up already" {
  tab = open_tab("/")
  tab.type("Bottom glaze", "satin_white")
  potter.light(tab)
  potter.pass(tab, 890)
  tab.click("Run")
  wait(5s)
  expect time(tab) == "15:00"
    and text(tab, ".reason").ends_with("the gas runs out first, in 60 min.")
}

fn is_warning(tab: BrowserTab) -> Bool { text(tab, ".reminder").starts_with("Ease off the gas.") }

test "the clock stops for a warning of cracks that returns" {
  (turned_up_at, warned_at) = each(("0:10", "0:12"), ("0:05", "0:07"))
  tab = lit_kiln()
  set(tab, 45, 32)
  expect run(tab, 30) == "0:01" and is_warning(tab)
  set(tab, 30, 20)
  pass_until(tab, turned_up_at)
  expect not is_warning(tab)
  set(tab, 45, 32)
  expect run(tab, 30) == warned_at and is_warning(tab)
}

test "it stops for no warning of cracks when it isn't to pause for new advice" {
  tab = lit_kiln()
  tab.click("Pause for new advice")
  set(tab, 45, 32)
  expect run(tab, 1) == "0:01" and is_warning(tab)
  set(tab, 30, 20)
  wait(each(400ms, 900ms))
  expect not is_warning(tab)
  set(tab, 45, 32)
  wait(3s)
  expect is_warning(tab) and tab.is_visible("Pause")
}

test "it runs on through a warning of cracks that wavers for a minute" {
  tab = lit_kiln()
  set(tab, 41, 30)
  expect run(tab, 30) == "0:01"
  expect run(tab, 41) == "0:42" and is_warning(tab)
  for is_back in [false, true, false, true] {
    wait(100ms)
    expect is_warning(tab) == is_back
  }

  wait(1400ms)
  expect time(tab) == "1:00" and tab.is_visible("Pause")
}

table Setting | gas: Int | air: Int {
  gentle      | 30       | 20
  wavering    | 41       | 30
  brisk       | 45       | 32
  fierce      | 66       | 58
}

type FewMinutes = Int where 1 <= it <= 6
type Schedule = List<(Setting, FewMinutes)> where it.size <= 4

test "however the gas is worked, the clock never runs past a new warning of cracks" (
  schedule: Schedule,
) {
  set_time_limit(120s)

  tab = lit_kiln()
  var minutes_without = 2
  for (setting, minutes) in schedule {
    set(tab, setting.gas, setting.air)
    for _ in 0..minutes {
      _ = run(tab, 1)
      if is_warning(tab) and minutes_without >= 2 { expect tab.is_visible("Run") }
      minutes_without = if is_warning(tab) { 0 } else { minutes_without + 1 }
      if tab.is_visible(role(:button, "Pause")) { tab.click("Pause") }
    }
  }
}
