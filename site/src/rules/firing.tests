import ./forecast
import ./glazes { Fate }
import ./helpers { Move, follow_advice, unloaded }
import ./setup { Figures, Model }

fn run(
  edit firing: Firing,
  minutes: Int,
  gas: burners.Percent,
  air: burners.Percent,
  damper: burners.Percent = 50,
) {
  firing.adjust(Burners { gas, air, damper })
  for _ in 0..minutes { firing.pass_minute() }
}

// Six hours of a sensible climb, to about 1050 °C.
fn warmed(setup: Setup) -> Firing {
  var firing = Firing(setup)
  run(edit firing, 120, 30, 20)
  run(edit firing, 120, 45, 32)
  run(edit firing, 120, 60, 50)
  firing
}

fn fates(found: Unloading) -> List<Fate> { found.finishes().map(finish => finish.fate) }

test "following the advice in the faithful kiln matures every shelf" {
  var firing = warmed(Setup {})
  firing.adjust(Burners { gas: 66, air: 58, damper: 50 })
  expect follow_advice(edit firing)?.plan.suits_all() == true
  expect unloaded(firing).finishes().all(it => it.fate == :mature and not it.is_cracked)
}

test "trusting the hothead's thermometer overfires the top, with no warning" {
  var firing = warmed(Setup { model: :hothead })
  firing.adjust(Burners { gas: 66, air: 58, damper: 50 })
  expect follow_advice(edit firing, takes_looks: false)?.plan.suits_all() == true
  expect fates(unloaded(firing)) == [:overfired, :overfired, :mature, :mature]
}

test "cones and an open damper save the hothead's whole load" {
  var firing = warmed(Setup { model: :hothead })
  firing.adjust(Burners { gas: 66, air: 43, damper: 80 })
  expect follow_advice(edit firing)?.plan.suits_all() == true
  expect unloaded(firing).finishes().all(it => it.fate == :mature and not it.is_cracked)
}

test "on one schedule, with the cones watched, 40 borrowed kilns end within 8 °C of their estimates" {
  var firing = warmed(Setup { model: :borrowed, seed: each(0..40) })
  firing.adjust(Burners { gas: 66, air: 58, damper: 50 })
  expect follow_advice(edit firing) is not none
  for outcome in unloaded(firing).outcomes {
    expect heatwork.rating(outcome.estimated).is_near(heatwork.rating(outcome.heat), 8.0)
  }
}

test "early cooling does a good share of the work, and about as much as the console allows" {
  var firing = warmed(Setup {})
  firing.adjust(Burners { gas: 66, air: 58, damper: 50 })
  expect follow_advice(edit firing) is not none
  allowed = forecast.outlook(firing.notebook.estimate, :upper, :celadon).heat
  outcome = unloaded(firing).outcomes[1]
  expect 15 <= outcome.cooling_share() <= 30
  expect heatwork.rating(outcome.estimated).is_near(heatwork.rating(allowed), 1.0)
}

test "kilns that differ only in their lean get the same advice until a cone is seen" {
  var even = Firing(Setup {}), uneven = Firing(Setup {})
  (even.kiln, uneven.kiln) =
    (Kiln(kiln.Quirks { lean: 0.0, drift: 0.0 }), Kiln(kiln.Quirks { lean: 0.1, drift: 0.0 }))
  run(edit even, 420, 60, 50)
  run(edit uneven, 420, 60, 50)
  expect even.advice() == uneven.advice()
  even.look(:top)
  uneven.look(:top)
  expect even.advice() != uneven.advice()
}

test "a kiln can't be unloaded until it's off and cold, or relit" {
  var firing = Firing(Setup {})
  expect firing.unload() is none
  run(edit firing, 120, 30, 20)
  firing.shut_off()
  run(edit firing, 10, 100, 100)
  firing.shut_off()
  expect firing.unload() is none and firing.advice() is none
  expect firing.burners == burners.closed and firing.shut_off_at() == 120
}

test "a kiln left on full cracks and melts its load, and runs out of gas" {
  var firing = Firing(Setup { model: each(Model.faithful, Model.hothead) })
  run(edit firing, 1000, 100, 100)
  expect firing.shut_off_at() == 960
  expect unloaded(firing).finishes().all(it => it.is_cracked and it.fate == :overfired)
}

test "any firing gives advice throughout, cools and unloads" (seed: Int, moves: List<Move>) {
  // A drawn shutoff tends to come early, so the same moves are tried with the gas left on too.
  may_stop = each(false, true)
  var firing = Firing(Setup { model: :borrowed, seed })
  for move in moves {
    match move {
      :set(setting) => firing.adjust(setting)
      :peek(spyhole) => firing.look(spyhole)
      :pass(minutes) => for _ in 0..minutes { firing.pass_minute() }
      :stop => if may_stop { firing.shut_off() }
    }

    expect (firing.advice() is not none) == firing.is_lit()
  }

  expect unloaded(firing).outcomes.all(outcome => outcome.heat >= outcome.heat_at_shutoff)
}

fn extreme_kilns() -> List<Setup> {
  figures = [
    Figures { gap: 80, error: 40 },
    Figures { gap: 80, error: -40 },
    Figures { gap: -80, error: 40 },
    Figures { gap: -80, error: -40 },
  ]
  figures.map(my_kiln => Setup { model: :mine, my_kiln })
}

test "the head start cracks nothing in my kiln, however it's set" {
  var firing = Firing(each(extreme_kilns()))
  run(edit firing, 120, 30, 20)
  run(edit firing, 120, 45, 32)
  run(edit firing, 60, 60, 50)
  expect unloaded(firing).finishes().all(it => not it.is_cracked)
}

test "no steady start with the damper half open cracks a pot without a warning" {
  gas: burners.Percent = each(30..=45)
  var firing = Firing(each(extreme_kilns() + [Setup { model: :hothead }])), was_warned = false
  firing.adjust(Burners { gas, air: gas - 10, damper: 50 })
  for _ in 0..240 {
    firing.pass_minute()
    if firing.advice() is some(given) and given.reminders.has(:too_fast) { was_warned = true }
  }

  expect was_warned or unloaded(firing).finishes().all(it => not it.is_cracked)
}
