// Everything that the potter did in a firing. The kiln has no chance in it, so a script is enough
// to bring a firing back, or to go back to any minute of it.
import json { Json }

import ./burners { Burners }
import ./cones
import ./firing { Firing }
import ./glazes
import ./setup { Setup }
import ./shelves { Shelf, Spyhole }

pub type Minutes = Int where it >= 0

pub type Step = wait(Minutes) | adjust(Burners) | look(Spyhole) | shut_off

pub data Script { setup: Setup, steps: List<Step> = [] }
pub Script is Json

// Five careful hours, which bring any of the kilns to about 950 °C.
pub const to_red_heat: List<Step> = [
  :wait(120),
  :adjust(Burners { gas: 45, air: 32, damper: 50 }),
  :wait(120),
  :adjust(Burners { gas: 60, air: 50, damper: 50 }),
  :wait(60),
]

pub fn perform(edit firing: Firing, step: Step) {
  // Nothing that the potter can do takes heatwork away.
  claim every shelf: Shelf { firing.true_heat(shelf) >= old firing.true_heat(shelf) }

  // The console learns of cones only at a look, and only those at that spyhole. Otherwise it's told
  // one reading a minute.
  claim if step is :look(spyhole) {
    firing.notebook.notes
      == old firing.notebook.notes + [
        :look(
          spyhole,
          cones.glimpse(old firing.true_heat(spyhole.shelf), glazes.pack_for(firing.setup.load)),
        ),
        :reading(firing.thermometer()),
      ]
  } else {
    firing.has_only_read_since(old firing)
  }

  // Only a look can lower an estimate.
  claim if step is not :look(_) {
    every shelf: Shelf {
      firing.estimated_heat(shelf) >= old firing.estimated_heat(shelf)
    }
  }

  // Both go on building during a wait, even if the gas is off.
  claim if step is :wait(minutes) and minutes > 0 and not old firing.is_cold() {
    firing.has_built_on(old firing)
  }

  // A step does the same when it's replayed.
  claim identical(firing, after(old firing, step))

  match step {
    :wait(minutes) => firing.wait(minutes)
    :adjust(setting) => firing.adjust(setting)
    :look(spyhole) => firing.look(spyhole)
    :shut_off => firing.shut_off()
  }
}

// The firing that one step leads to.
pub spec fn after(then: Firing, step: Step) -> Firing {
  match step {
    :wait(minutes) => then.left_for(minutes)
    :adjust(setting) => then.adjusted(setting)
    :look(spyhole) => then.after_a_look(spyhole)
    :shut_off => then.after_shutting_off()
  }
}

// The firing that these steps lead to, from a cold kiln.
pub spec fn replayed(setup: Setup, steps: [Step]) -> Firing {
  last = steps.last() else return Firing(setup)
  after(replayed(setup, steps[..steps.size - 1]), last)
}

pub fn Script.replay(self) -> Firing {
  claim identical(result, replayed(@setup, @steps))
  claim result.setup == @setup

  var firing = Firing(@setup)
  for step in @steps { perform(edit firing, step) }
  firing
}

// A running clock or a dragged slider sends a stream of steps, which are kept as one.
pub fn Script.add(edit self, step: Step) {
  // Keeping them as one makes no difference to the replay.
  claim @setup == old @setup
  claim identical(replayed(@setup, @steps), after(replayed(@setup, old @steps), step))

  match (@steps.last(), step) {
    (some(:wait(before)), :wait(more)) if before <= Int.max_value() - more => {
      proof firing.waits_add_up(replayed(@setup, @steps[..@steps.size - 1]), before, more)
      @steps[@steps.size - 1] = :wait(before + more)
    }
    (some(:adjust(_)), :adjust(_)) => @steps[@steps.size - 1] = step
    else => @steps.push(step)
  }
}

// The script as it stood when the clock reached this minute.
pub fn Script.until(self, minute: Minutes) -> Script {
  claim identical(result.setup, @setup)

  var steps = List<Step>(), left = minute
  for step in @steps {
    if left == 0 { break }
    match step {
      :wait(minutes) => {
        steps.push(:wait(min(minutes, left)))
        left -= min(minutes, left)
      }
      :look(_) => {
        steps.push(step)
        left -= 1
      }
      else => steps.push(step)
    }
  }

  Script { setup: @setup, steps }
}
