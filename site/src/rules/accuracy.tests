// How far the console's estimates end from the truth, for a potter who skips to red heat, takes
// every look that it asks for, and shuts off when it says. README.md quotes these figures.
import random

import ./advice
import ./burners { Burners }
import ./glazes { Load }
import ./heatwork
import ./helpers { follow_advice, unloaded }
import ./script { Script }
import ./setup { Figures, Model, Setup }

// The valves are left at a setting for some minutes. The last one lasts until the shutoff.
data HeldSetting { burners: Burners, minutes: Int = 0 }

fn held(
  gas: burners.Percent,
  air: burners.Percent,
  damper: burners.Percent,
  minutes: Int = 0,
) -> HeldSetting {
  HeldSetting { burners: Burners { gas, air, damper }, minutes }
}

// Gas 60 to 80, the damper 30 to 70, and air that makes a reducing or a neutral flame.
fn moderate_setting(edit rng: random.Rng) -> HeldSetting {
  loop {
    drawn = held(
      rng.between(60, 80),
      rng.between(0, 100),
      rng.between(30, 70),
      minutes: rng.between(1, 240),
    )
    if drawn.burners.atmosphere() is :reducing | :neutral { return drawn }
  }
}

// `errors` are in °C on the scale of cone ratings, from the top down. `was_to_suit_all` and
// `was_close_call` are what the console said at the shutoff. `sound` counts the shelves that are
// mature and uncracked, since the advice says nothing of color.
data Ending {
  errors: List<F64>,
  ran_out_of_gas: Bool,
  was_to_suit_all: Bool,
  was_close_call: Bool,
  sound: Int,
}

fn Ending.error(self) -> F64 { @errors.max() else panic("there are four shelves") }

fn fire(setup: Setup, schedule: [HeldSetting]) -> Ending {
  var fired = Script { setup, steps: script.to_red_heat }.replay()
  for next in schedule {
    fired.adjust(next.burners)
    _ = follow_advice(edit fired, until: fired.minute + next.minutes)
  }

  _ = follow_advice(edit fired)
  last_advice = advice.advise(fired.notebook, setup.load)
  found = unloaded(fired)
  Ending {
    errors: found.outcomes.map(
      it => (heatwork.rating(it.estimated) - heatwork.rating(it.heat)).abs()
    ),
    ran_out_of_gas: found.shut_off_at >= burners.longest_burn,
    was_to_suit_all: last_advice.plan.suits_all(),
    was_close_call: not last_advice.close_calls.is_empty(),
    sound: found.finishes().count(it => it.fate == :mature and not it.is_cracked),
  }
}

test "with the usual glazes and one moderate setting, they end within 25 °C, if the gas lasts" (
  model: Model,
  seed: Int,
) {
  var rng = random.new(seed)
  ending = fire(Setup { model, seed: rng.below(1_000_000) }, [moderate_setting(edit rng)])
  if not ending.ran_out_of_gas { expect ending.error() <= 25.0 }
}

// The bound above is too loose to notice an estimate that has got a little worse.
test "with any glazes and up to four moderate settings, 19 firings in 20 end within 9 °C" {
  set_time_limit(120s)

  var rng = random.new(1), errors = List<F64>()
  for _ in 0..1000 {
    var setup = Setup { model: :borrowed, seed: rng.below(1_000_000) }
    var schedule = List<HeldSetting>()
    for edit glaze in setup.load { glaze = glazes.built_in[rng.below(glazes.built_in.size)] }
    for _ in 0..rng.between(1, 4) { schedule.push(moderate_setting(edit rng)) }
    ending = fire(setup, schedule)
    if not ending.ran_out_of_gas { errors.push(ending.error()) }
  }

  // The rest never get hot enough, and run out of gas.
  expect errors.size >= 650
  expect 2 * errors.count(error => error <= 5.0) >= errors.size
  expect 20 * errors.count(error => error <= 9.0) >= 19 * errors.size
  expect errors.all(error => error <= 20.0)
}

test "with any of my glazes in any kiln of mine, 19 firings in 20 end within 11 °C" {
  set_time_limit(120s)

  ranges = glazes.every_range()
  var rng = random.new(1), errors = List<F64>()
  for _ in 0..1000 {
    var setup = mine(rng.between(-80, 80), rng.between(-40, 40)), schedule = List<HeldSetting>()
    for edit glaze in setup.load { glaze = ranges[rng.below(ranges.size)] }
    for _ in 0..rng.between(1, 4) { schedule.push(moderate_setting(edit rng)) }
    ending = fire(setup, schedule)
    if not ending.ran_out_of_gas { errors.push(ending.error()) }
  }

  expect errors.size >= 650
  expect 2 * errors.count(error => error <= 5.0) >= errors.size
  expect 20 * errors.count(error => error <= 11.0) >= 19 * errors.size
}

test "with the usual glazes, one shutoff in eight belies \"suits every shelf\", and most are warned of" {
  set_time_limit(120s)

  var rng = random.new(7), promised = List<Ending>()
  for _ in 0..1000 {
    var setup = borrowed(rng.below(1_000_000)), schedule = List<HeldSetting>()
    for _ in 0..rng.between(1, 4) { schedule.push(moderate_setting(edit rng)) }
    ending = fire(setup, schedule)
    if ending.was_to_suit_all and not ending.ran_out_of_gas { promised.push(ending) }
  }

  broken = promised.filter(ending => ending.sound < 4)
  expect promised.size >= 400
  expect 9 * broken.size >= promised.size >= 7 * broken.size

  // A close call comes with a fifth to a quarter of them, and with over nine in ten that spoil a
  // shelf.
  warned = promised.count(ending => ending.was_close_call)
  expect 5 * warned >= promised.size >= 4 * warned
  expect 10 * broken.count(ending => ending.was_close_call) > 9 * broken.size
}

// The rest of these tests keep the bad cases that README.md admits to, so that it stays true.

fn borrowed(seed: Int) -> Setup { Setup { model: :borrowed, seed } }

fn mine(gap: setup.Gap, error: setup.Misreading) -> Setup {
  Setup { model: :mine, my_kiln: Figures { gap, error } }
}

fn error_at_shutoff(setup: Setup, schedule: [HeldSetting]) -> F64 {
  ending = fire(setup, schedule)
  if ending.ran_out_of_gas { panic("the console never said to shut off") }
  ending.error()
}

test "one moderate setting can end 21 °C out" {
  expect error_at_shutoff(borrowed(458624), [held(65, 55, 34)]).is_near(21.0, 0.5)
}

test "in my kiln at its extremes, one moderate setting can end 26 °C out" {
  expect error_at_shutoff(mine(-80, -40), [held(78, 47, 70)]).is_near(26.0, 0.5)
}

test "my own glazes in a very uneven kiln can end 62 °C out" {
  load: Load = [
    glazes.own(:eleven, :twelve), glazes.own(:six, :seven), glazes.own(:five, :six),
    glazes.own(:five, :thirteen),
  ]
  schedule = [held(66, 53, 69, minutes: 238), held(77, 80, 65)]
  expect error_at_shutoff(Setup { ..mine(-80, 11), load }, schedule).is_near(62.5, 0.5)
}

const clashing: Load = [:satin_white, :rutile_blue, :satin_white, :rutile_blue]

test "glazes that call for an uneven kiln can end 55 °C out" {
  setup = Setup { ..borrowed(463945), load: clashing }
  expect error_at_shutoff(setup, [held(78, 69, 30)]).is_near(55.0, 0.5)
}

test "swinging the damper can end 73 °C out" {
  setup = Setup { ..borrowed(316586), load: [:tenmoku, :celadon, :satin_white, :satin_white] }
  schedule = [
    held(63, 51, 70, minutes: 13),
    held(78, 71, 30, minutes: 217),
    held(61, 33, 49, minutes: 240),
    held(80, 72, 70),
  ]
  expect error_at_shutoff(setup, schedule).is_near(73.0, 0.5)
}

test "a kiln that stalls and runs out of gas ends 58 °C out, but within 5 °C on the top shelf" {
  ending = fire(Setup { model: :hothead }, [held(93, 83, 0)])
  expect ending.ran_out_of_gas and ending.error().is_near(58.0, 0.5) and ending.errors[0] <= 5.0
}

test "a kiln that stalls below 1000 °C is never looked at, and can end over 100 °C out" {
  ending = fire(Setup { model: :hothead }, [held(100, 84, 0)])
  expect ending.ran_out_of_gas and ending.error() > 100.0
}

// These mislead the estimates, so how well they end depends on the hourly looks.
test "with hourly looks, four misleading firings end 2, 7, 49 and 7 °C out" {
  expect error_at_shutoff(Setup { model: :hothead }, [held(64, 52, 40)]).is_near(2.0, 0.5)
  expect error_at_shutoff(borrowed(15815), [held(64, 69, 46)]).is_near(7.0, 0.5)
  uneven = Setup { ..borrowed(59425), load: clashing }
  expect error_at_shutoff(uneven, [held(79, 68, 30)]).is_near(49.0, 0.5)
  swinging = [
    held(75, 80, 30, minutes: 104),
    held(60, 45, 36, minutes: 214),
    held(74, 43, 70, minutes: 240),
    held(80, 71, 70),
  ]
  expect error_at_shutoff(borrowed(31223), swinging).is_near(7.0, 0.5)
}
