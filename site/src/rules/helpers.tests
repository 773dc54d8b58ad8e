// What the tests of the rules share. Those of the page have potter.tests.
import ./advice { Advice }
import ./burners { Burners }
import ./firing { Firing }
import ./script { Step }
import ./shelves { Spyhole }
import ./unloading { Unloading }

// Shuts off if the gas is still on, and lets the kiln cool.
pub fn unload(edit firing: Firing) -> Unloading {
  firing.shut_off()
  firing.cool()
  firing.unload() else panic("a cold kiln can be unloaded")
}

// The same for a copy, which leaves the caller's firing as it is.
pub fn unloaded(take firing: Firing) -> Unloading { unload(edit firing) }

// Goes on until the console says to shut off, and returns that advice without acting on it. It's
// none if that minute comes first, or the gas runs out.
pub fn follow_advice(
  edit firing: Firing,
  until: Int = burners.longest_burn,
  takes_looks: Bool = true,
) -> Advice? {
  while firing.minute < until {
    given = try firing.advice()
    if takes_looks and not given.looks().is_empty() {
      for spyhole in given.looks() { firing.look(spyhole) }
    } else if given.action == :shut_off {
      return given
    } else {
      firing.pass_minute()
    }
  }

  none
}

// A step for a test to draw, whose wait is short enough to leave gas for the next.
pub type Move = pass(u8) | set(Burners) | peek(Spyhole) | stop

pub fn Move.step(self) -> Step {
  match self {
    :pass(minutes) => :wait(minutes)
    :set(setting) => :adjust(setting)
    :peek(spyhole) => :look(spyhole)
    :stop => :shut_off
  }
}
