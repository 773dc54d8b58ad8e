// The firing that's on the screen. Only a var's own file can change it, so the three functions here
// are all that any handler can do to it. Keep this file that small, and give each its claims.
import ./rules/rehearsal { Rehearsal }
import ./rules/script { Script, Step }
import ./rules/setup { Setup }
import ./rules/shelves { Shelf }

pub var rehearsal = Rehearsal(Script { setup: Setup {} })

// This is the one way to less heatwork, and app.stet says who may take it.
pub fn replace(opened: Script) {
  claim @rehearsal.recording == opened

  @rehearsal = Rehearsal(opened)
}

pub fn perform(step: Step) {
  claim identical(@rehearsal.firing, script.after(old @rehearsal.firing, step))
  claim every shelf: Shelf {
    @rehearsal.firing.true_heat(shelf) >= (old @rehearsal.firing).true_heat(shelf)
  }

  @rehearsal.perform(step)
}

pub fn cool() {
  claim @rehearsal.firing.has_only_read_since(old @rehearsal.firing)
  claim every shelf: Shelf {
    @rehearsal.firing.true_heat(shelf) >= (old @rehearsal.firing).true_heat(shelf)
  }

  @rehearsal.cool()
}
