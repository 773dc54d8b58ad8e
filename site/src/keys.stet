// Keyboard shortcuts, so that the valves can be worked while the clock runs.
import widgets/shortcuts { Command }

import ./rules/burners { Burners, Percent }
import ./rules/shelves { Spyhole }
import ./session

pub type Order = toggle_clock | step | look(Spyhole) | gas(Int) | air(Int) | damper(Int)

pub const commands: List<Command<Order>> = [
  Command { id: :toggle_clock, label: "Run or pause", keys: "p" },
  Command { id: :step, label: "One minute on", keys: "n" },
  Command { id: :look(:top), label: "Look at the top cones", keys: "t" },
  Command { id: :look(:bottom), label: "Look at the bottom cones", keys: "b" },
  Command { id: :gas(2), label: "More gas", keys: "g" },
  Command { id: :gas(-2), label: "Less gas", keys: "shift+g" },
  Command { id: :air(2), label: "More air", keys: "a" },
  Command { id: :air(-2), label: "Less air", keys: "shift+a" },
  Command { id: :damper(2), label: "Open the damper", keys: "d" },
  Command { id: :damper(-2), label: "Close the damper", keys: "shift+d" },
]

var listener = shortcuts.Listener()

pub fn press(key: KeyEvent) {
  if session.stage is not :firing { return }
  order = @listener.press(key, commands) else return
  now = session.current.burners
  match order {
    :toggle_clock => session.toggle_clock()
    :step => session.pass(1)
    :look(spyhole) => session.look([spyhole])
    :gas(turn) => session.adjust(Burners { ..now, gas: turned(now.gas, turn) })
    :air(turn) => session.adjust(Burners { ..now, air: turned(now.air, turn) })
    :damper(turn) => session.adjust(Burners { ..now, damper: turned(now.damper, turn) })
  }
}

fn turned(open: Percent, turn: Int) -> Percent { (open + turn).clamp(0, 100) }
