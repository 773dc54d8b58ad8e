// A firing together with its recording, which can't part company.
import ./firing { Firing }
import ./script { Script, Step }
import ./setup { Setup }
import ./shelves { Shelf }

pub type Rehearsal { pub readonly recording: Script, pub readonly firing: Firing }
  // The firing is always the replay of its recording.
  claim identical(@firing, script.replayed(@recording.setup, @recording.steps))

  // It has the glazes and kiln that it was lit with, and so does its recording.
  claim @firing.setup == @recording.setup
  claim every method { @recording.setup == old @recording.setup }

  claim every method {
    every shelf: Shelf { @firing.true_heat(shelf) >= old @firing.true_heat(shelf) }
  }

  // Only a step can be a look, so nothing else shows the console any cones, or lowers an estimate.
  claim every method except [perform] {
    @firing.has_only_read_since(old @firing) and every shelf: Shelf {
      @firing.estimated_heat(shelf) >= old @firing.estimated_heat(shelf)
    }
  }

pub fn Rehearsal.new(recording: Script) -> Rehearsal {
  claim result.recording == recording

  Rehearsal { recording, firing: recording.replay() }
}

pub fn Rehearsal.perform(edit self, step: Step) {
  // It takes that step and no other, so the claims on `script.perform` hold here too.
  claim identical(@firing, script.after(old @firing, step))

  script.perform(edit @firing, step)
  @recording.add(step)
}

// Waits until a kiln that has been shut off can be opened.
pub fn Rehearsal.cool(edit self) {
  claim if old @firing.is_lit() { identical(self, old self) } else { @firing.is_cold() }

  started = @firing.minute
  @firing.cool()
  if @firing.minute > started { @recording.add(:wait(@firing.minute - started)) }
}

// The prover asks for an example, to show that the claims about the page's var cover something.
pub spec fn example() -> Rehearsal {
  Rehearsal { recording: Script { setup: Setup {} }, firing: Firing(Setup {}) }
}
