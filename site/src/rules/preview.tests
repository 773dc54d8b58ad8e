import random

import ./burners { Burners, Percent }
import ./firing { Firing }
import ./glazes { Fate, Glaze, Pick }
import ./helpers { follow_advice, unloaded }
import ./script { Script, Step }
import ./setup { Setup }

fn valves(gas: Percent, air: Percent) -> Step { :adjust(Burners { gas, air, damper: 50 }) }

fn expected(firing: Firing) -> List<Finish> { firing.preview().verdicts.map(it => it.finish) }

fn actual(firing: Firing) -> List<Finish> { unloaded(firing).finishes() }

// Reduced for 45 minutes from red heat, and then left on a neutral flame until this minute.
fn reduced_until(setup: Setup, minute: Int) -> Firing {
  steps = script.to_red_heat + [valves(66, 50), :wait(45), valves(66, 58), :wait(minute - 345)]
  Script { setup, steps }.replay()
}

test "it counts the heatwork that cooling will add" {
  firing = reduced_until(Setup { load: [:tenmoku, :shino, :shino, :shino] }, 8 * 60 + 36)
  expect Glaze.tenmoku.fate(firing.notebook.estimate.heat(:top)) == :underfired
  expect unloading.count_saleable(firing.preview().verdicts) == 4
    and expected(firing) == actual(firing)
}

test "it knows nothing of an uneven kiln until the cones are seen" {
  var firing = reduced_until(Setup { model: :hothead }, 9 * 60)
  expect follow_advice(edit firing, takes_looks: false) is not none
  expect unloading.count_saleable(firing.preview().verdicts) == 4
  expect actual(firing)[0].fate == Fate.overfired
  firing.look(:top)
  expect expected(firing)[0].fate == Fate.overfired
}

test "a fast start is expected to crack the pots from its twentieth minute, however long ago" {
  (minutes, is_cracked) = each((19, false), (20, true))
  steps = [valves(100, 100), :wait(minutes), valves(30, 20), :wait(each(0, 600))]
  firing = Script { setup: Setup {}, steps }.replay()
  expect expected(firing).all(finish => finish.is_cracked == is_cracked)
  expect expected(firing) == actual(firing)
}

test "the head start is never expected to crack anything" (setup_seed: Int, mine: setup.Figures) {
  chosen = Setup { model: each(setup.Model.all), seed: setup_seed, my_kiln: mine }
  firing = Script { setup: chosen, steps: script.to_red_heat }.replay()
  expect expected(firing).all(finish => not finish.is_cracked)
}

test "over brisk starts in borrowed kilns, it's right about cracks for 19 shelves in 20" {
  set_time_limit(120s)

  var rng = random.new(1), cracked = 0, wrong = 0
  for _ in 0..500 {
    var firing = Firing(Setup { model: :borrowed, seed: rng.below(1_000_000) })
    for _ in 0..rng.between(1, 4) {
      gas = rng.between(25, 65)
      script.perform(edit firing, valves(gas, gas - 10))
      firing.wait(rng.between(1, 60))
    }

    foreseen = expected(firing)
    for i, finish in actual(firing) {
      if finish.is_cracked { cracked += 1 }
      if finish.is_cracked != foreseen[i].is_cracked { wrong += 1 }
    }
  }

  // Of the 2,000 shelves, plenty are on each side.
  expect 500 <= cracked <= 1500 and wrong <= 100
}

test "it agrees with the gauges, for any load at any time" (picks: [Pick; 4], minutes: u8) {
  firing = reduced_until(Setup { load: glazes.picked(picks) }, 400 + Int(minutes))
  given = firing.advice() else panic("the gas is on")
  expect expected(firing).map(it => it.fate) == given.plan.windows.map(window => window.fate(0))
}
