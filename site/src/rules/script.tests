import ./helpers { Move, unloaded }
import ./setup { Model }

test "a script replays the firing that it recorded, and every minute on the way" (
  seed: Int,
  moves: List<Move>,
) {
  setup = Setup { model: :borrowed, seed }
  var script = Script { setup }, firing = Firing(setup), earlier = List<Firing>()
  for move in moves {
    (step, started) = (move.step(), firing.minute)
    perform(edit firing, step)
    script.add(step)
    if firing.is_lit() and firing.minute > started { earlier.push(firing) }
  }

  expect json.decode<Script>(json.encode(script)).replay() == firing
  for then in earlier { expect script.until(then.minute).replay() == then }
}

test "going back to any minute, even within a wait, finds the firing as it was" (
  moves: List<Move>,
  draw: u16,
) {
  // This has a step for each minute, so the script's merged waits play no part in it.
  var steps = List<Step>()
  for move in moves {
    match move {
      :pass(minutes) => for _ in 0..minutes { steps.push(:wait(1)) }
      else => steps.push(move.step())
    }
  }

  var script = Script { setup: Setup {} }
  for step in steps { script.add(step) }
  ended = script.replay()
  minute = Int(draw) % ((ended.shut_off_at() else ended.minute) + 1)

  var then = Firing(Setup {})
  for step in steps {
    if then.minute < minute { perform(edit then, step) }
  }

  expect then.minute == minute and script.until(minute).replay() == then
}

test "runs of waits and of adjustments are merged" {
  var script = Script { setup: Setup {} }
  steps: List<Step> = [
    :wait(1),
    :wait(2),
    :adjust(burners.closed),
    :adjust(burners.gentle),
    :wait(4),
  ]
  for step in steps { script.add(step) }
  expect script.steps == [:wait(3), :adjust(burners.gentle), :wait(4)]
  expect script.until(5).steps == [:wait(3), :adjust(burners.gentle), :wait(2)]
  expect script.until(0).steps.is_empty()
}

test "an endless wait ends when the kiln is cold" {
  expect Script { setup: Setup {}, steps: [:wait(Int.max_value())] }.replay().is_cold()
}

test "the head start reaches red heat and cracks nothing" {
  setup = Setup { model: each(Model.faithful, Model.hothead, Model.borrowed), seed: each(0..10) }
  firing = Script { setup, steps: to_red_heat }.replay()
  expect 920 <= firing.notebook.estimate.reading <= 970
  expect unloaded(firing).finishes().all(it => not it.is_cracked)
}

test "a saved script that ends in an endless wait can still be added to" {
  var script = Script { setup: Setup {}, steps: [:wait(Int.max_value())] }
  script.add(:wait(1))
  expect script.replay().is_cold()
}
