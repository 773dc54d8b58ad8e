// How far the console's estimates end from the truth, for a potter who skips to red heat, takes
// every look that it asks for, and shuts off when it says. README.md quotes these figures.
import random

import ./advice
import ./burners { Burners }
import ./firing { Firing }
import ./glazes { Glaze }
import ./heatwork
import ./script { Script }
import ./setup { Model, Setup }

// The valves are left at a setting for some minutes. The last spell lasts until the shutoff.
data Spell { burners: Burners, minutes: Int = 0 }

fn spell(
  gas: burners.Percent,
  air: burners.Percent,
  damper: burners.Percent,
  minutes: Int = 0,
) -> Spell {
  Spell { burners: Burners { gas, air, damper }, minutes }
}

// Gas 60 to 80, the damper 30 to 70, and air that makes a reducing or a neutral flame.
fn moderate_spell(edit rng: random.Rng) -> Spell {
  loop {
    drawn = spell(
      rng.between(60, 80),
      rng.between(0, 100),
      rng.between(30, 70),
      minutes: rng.between(1, 240),
    )
    if drawn.burners.atmosphere() is :reducing | :neutral { return drawn }
  }
}

fn obey(edit firing: Firing, until: Int) {
  while firing.minute < until {
    given = firing.advice() else return
    if not given.looks().is_empty() {
      for spyhole in given.looks() { firing.look(spyhole) }
    } else if given.action == :shut_off {
      firing.shut_off()
    } else {
      firing.pass_minute()
    }
  }
}

// `error` is the worst shelf's, in °C on the scale of cone ratings. `was_to_suit_all` is
// what the console said at the shutoff.
data Ending { error: F64, ran_out_of_gas: Bool, was_to_suit_all: Bool, saleable: Int }

fn fire(setup: Setup, schedule: [Spell]) -> Ending {
  var fired = Script { setup, steps: script.to_red_heat }.replay()
  for next in schedule {
    fired.adjust(next.burners)
    obey(edit fired, fired.minute + next.minutes)
  }

  obey(edit fired, burners.longest_burn)
  was_to_suit_all = advice.advise(fired.notebook, setup.load).plan.suits_all()
  fired.cool()
  found = fired.unload() else panic("a cold kiln can be unloaded")
  var error = 0.0
  for outcome in found.outcomes {
    error = max(error, (heatwork.rating(outcome.estimated) - heatwork.rating(outcome.heat)).abs())
  }

  Ending {
    error,
    ran_out_of_gas: found.shut_off_at >= burners.longest_burn,
    was_to_suit_all,
    saleable: found.saleable(),
  }
}

test "with the usual glazes and one moderate setting, they end within 30 °C, if the gas lasts" (
  model: Model,
  seed: Int,
) {
  var rng = random.new(seed)
  ending = fire(Setup { model, seed: rng.below(1_000_000) }, [moderate_spell(edit rng)])
  if not ending.ran_out_of_gas { expect ending.error <= 30.0 }
}

// The bound above is too loose to notice an estimate that has got a little worse.
test "with any glazes and up to four moderate settings, 19 firings in 20 end within 10 °C" {
  set_time_limit(120s)

  var rng = random.new(1), errors = List<F64>()
  for _ in 0..1000 {
    var setup = Setup { model: :borrowed, seed: rng.below(1_000_000) }, schedule = List<Spell>()
    for edit glaze in setup.load { glaze = Glaze.all[rng.below(Glaze.all.size)] }
    for _ in 0..rng.between(1, 4) { schedule.push(moderate_spell(edit rng)) }
    ending = fire(setup, schedule)
    if not ending.ran_out_of_gas { errors.push(ending.error) }
  }

  // The rest never get hot enough, and run out of gas.
  expect errors.size >= 650
  expect 2 * errors.count(error => error <= 5.0) >= errors.size
  expect 20 * errors.count(error => error <= 10.0) >= 19 * errors.size
  expect errors.all(error => error <= 25.0)
}

test "with the usual glazes, about one shutoff in eight that's said to suit every shelf doesn't" {
  set_time_limit(120s)

  var rng = random.new(7), promised = 0, broken = 0
  for _ in 0..1000 {
    var setup = borrowed(rng.below(1_000_000)), schedule = List<Spell>()
    for _ in 0..rng.between(1, 4) { schedule.push(moderate_spell(edit rng)) }
    ending = fire(setup, schedule)
    if ending.ran_out_of_gas or not ending.was_to_suit_all { continue }
    promised += 1
    if ending.saleable < 4 { broken += 1 }
  }

  expect promised >= 400
  expect 9 * broken >= promised >= 7 * broken
}

// The rest of these tests keep the bad cases that README.md admits to, so that it stays true.

fn borrowed(seed: Int) -> Setup { Setup { model: :borrowed, seed } }

fn error_at_shutoff(setup: Setup, schedule: [Spell]) -> F64 {
  ending = fire(setup, schedule)
  if ending.ran_out_of_gas { panic("the console never said to shut off") }
  ending.error
}

test "one moderate setting can end well over 8 °C out" {
  expect error_at_shutoff(Setup { model: :hothead }, [spell(64, 52, 40)]).is_near(13.0, 0.5)
  expect error_at_shutoff(borrowed(15815), [spell(64, 69, 46)]).is_near(27.0, 0.5)
}

test "glazes that call for an uneven kiln can end 59 °C out" {
  setup = Setup {
    ..borrowed(59425),
    load: [:satin_white, :rutile_blue, :satin_white, :rutile_blue],
  }

  expect error_at_shutoff(setup, [spell(79, 68, 30)]).is_near(59.0, 0.5)
}

test "swinging the damper between looks can end 83 °C out" {
  schedule = [
    spell(75, 80, 30, minutes: 104),
    spell(60, 45, 36, minutes: 214),
    spell(74, 43, 70, minutes: 240),
    spell(80, 71, 70),
  ]
  expect error_at_shutoff(borrowed(31223), schedule).is_near(83.0, 0.5)
}

test "a kiln that stalls before any look is due can run out of gas over 100 °C out" {
  ending = fire(Setup { model: :hothead }, [spell(93, 83, 0)])
  expect ending.ran_out_of_gas and ending.error > 100.0
}
