// The steps for each of the six limits that README.md admits to, in its order. The owner has chosen
// to leave them, so these tests say what happens, and not what would be best.
import test_tabs { BrowserTab, css, open_tab }

import ./potter {
  all_four, follow_advice, light, lit_kiln, off_color, pass_until, red_hot, reduce, set, stack,
  text, time, verdicts,
}

with test_tabs

// Takes every look until that time, and then turns the valves.
fn set_at(tab: BrowserTab, clock: Str, gas: Int, air: Int, damper: Int = 50) {
  follow_advice(tab, until: clock)
  expect time(tab) == clock
  set(tab, gas, air, damper: damper)
}

// It's to shut off by then, and one press does so without a question.
fn shut_off_unasked_at(tab: BrowserTab, clock: Str) {
  expect time(tab) == clock and text(tab, ".advice h2") == "Shut off now"
  tab.click("Shut off")
  expect text(tab, ".basis") == "Shut off at {clock}"
  tab.click("Let it cool, and unload")
}

test "a tally of just 45 can leave every shelf off color, with no question" {
  set_time_limit(4m)

  tab = open_tab("/")
  potter.set_my_kiln(tab, "0", "+40")
  light(tab)
  set_at(tab, "2:00", 45, 32)
  set_at(tab, "4:00", 60, 50)
  set_at(tab, "4:41", 66, 50)
  set_at(tab, "5:26", 66, 58)
  follow_advice(tab)
  expect text(tab, ".tally .minutes") == "45 min"
  shut_off_unasked_at(tab, "8:53")
  expect verdicts(tab) == all_four(off_color)
  expect tab.texts(css(".outcome .reduction")) == all_four("41 minutes of reduction.")
}

test "a climb near the limit can crack pots, with no word that they have cracked" {
  set_time_limit(4m)

  tab = lit_kiln()
  set(tab, 41, 30)
  set_at(tab, "4:00", 60, 50)
  set_at(tab, "5:00", 66, 50)
  set_at(tab, "5:45", 66, 58)
  follow_advice(tab)
  expect not text(tab, ".advice").contains("crack")
  shut_off_unasked_at(tab, "8:55")
  expect verdicts(tab) == ["Cracked", "Cracked", "Cracked", "Mature"]
}

test "a close call isn't asked about, and can lose the shelf that it names" {
  set_time_limit(4m)

  tab = red_hot("Hothead")
  set(tab, 66, 50)
  set_at(tab, "5:45", 67, 53, damper: 60)
  follow_advice(tab)
  expect text(tab, ".close-call").starts_with(
    "A close call: the upper shelf risks being overfired,"
      + " and the lower and bottom shelves risk being underfired."
  )
  shut_off_unasked_at(tab, "9:05")
  expect verdicts(tab) == ["Mature", "Overfired", "Mature", "Mature"]
}

test "a look that's due isn't asked about, and shelves can be lost for want of it" {
  tab = red_hot("Hothead")
  reduce(tab)
  pass_until(tab, "9:21")
  expect text(tab, ".reminder").starts_with("Check the top and bottom cones.")
  shut_off_unasked_at(tab, "9:21")
  expect verdicts(tab) == ["Overfired", "Overfired", "Mature", "Mature"]
}

test "a cooled kiln can be told to climb for a shelf that has been given up" {
  tab = open_tab("/")
  stack(tab, "Satin white", shelves: ["Top", "Upper", "Lower"])
  stack(tab, "Rutile blue", shelves: ["Bottom"])
  potter.skip_ahead(tab)
  pass_until(tab, "8:22")
  set(tab, 0, 0, damper: 0)
  pass_until(tab, "10:22")
  expect text(tab, ".reading") == "969 °C" and text(tab, ".advice h2") == "Keep climbing"
  expect text(tab, ".conflict").contains("At the best one, the bottom shelf would be underfired.")
  expect tab.texts(css(".reminder span")).map(said => said.cut('.').0)
    == ["Check the top and bottom cones", "The climb has stalled"]
  tab.click("Shut off")
  tab.click("Shut off anyway")
  tab.click("Let it cool, and unload")
  expect verdicts(tab) == ["Mature", "Mature", "Mature", "Underfired"]
}

test "\"Shut off now\" can last one minute between two long holds, and cost a shelf" {
  set_time_limit(4m)

  tab = red_hot("Hothead")
  set(tab, 66, 50)
  set_at(tab, "5:45", 68, 60)
  follow_advice(tab, until: "8:28")
  expect time(tab) == "8:28" and text(tab, ".advice h2") == "Hold for 32 minutes"
  pass_until(tab, "8:29")
  expect text(tab, ".advice h2") == "Shut off now"
  pass_until(tab, "8:30")
  expect text(tab, ".advice h2") == "Hold for 27 minutes"
  pass_until(tab, "8:42")
  potter.unload(tab)
  expect verdicts(tab) == ["Mature", "Mature", "Mature", "Underfired"]

  tab.type("Time to go back to", "509")
  tab.click("Go back to 8:29")
  potter.unload(tab)
  expect verdicts(tab) == ["Mature", "Mature", "Underfired", "Underfired"]
}
