// The console's belief about each shelf. It's built from notes, and a note can hold only a reading
// of the thermometer or a glimpse of cones.
import ./cones { Cone, Glimpse }
import ./glazes { Load }
import ./heatwork { Heat }
import ./shelves { Shelf, Spyhole }

// There's one reading for each minute.
pub type Note = reading(celsius: Int) | look(spyhole: Spyhole, glimpse: Glimpse)

// `offset` is how much hotter than the thermometer the shelf is thought to run.
pub data Belief { heat: Heat = 0, offset: Int = 0 }

pub data Estimate { reading: Int = 20, beliefs: [Belief; 4] = [Belief {}; 4] }

pub fn Estimate.heat(self, shelf: Shelf) -> Heat { @beliefs[Int(shelf)].heat }

pub fn Estimate.degrees(self, shelf: Shelf) -> Int { @reading + @beliefs[Int(shelf)].offset }

pub fn Estimate.after(self, note: Note) -> Estimate {
  // A reading adds the work of the minute that it ends, at the temperature that each shelf was
  // thought to have.
  claim if note is :reading(celsius) {
    result.reading == celsius and every shelf: Shelf {
      result.heat(shelf) == @heat(shelf) + heatwork.minute_at(@degrees(shelf))
        and result.beliefs[Int(shelf)].offset == @beliefs[Int(shelf)].offset
    }
  }

  // A look at one end of the kiln leaves the other end alone.
  claim if note is :look(seen, _) {
    result.reading == @reading and every other: Spyhole {
      other == seen or result.beliefs[Int(other.shelf)] == @beliefs[Int(other.shelf)]
    }
  }

  match note {
    :reading(celsius) => @after_reading(celsius)
    :look(spyhole, glimpse) => @after_look(spyhole, glimpse)
  }
}

fn Estimate.after_reading(self, reading: Int) -> Estimate {
  // Time alone never lowers an estimate. Only a look at the cones can.
  claim every shelf: Shelf { result.heat(shelf) >= @heat(shelf) }

  var beliefs = @beliefs
  for edit belief in beliefs { belief.heat += heatwork.minute_at(@reading + belief.offset) }
  Estimate { reading, beliefs }
}

// The shelf that was seen moves just far enough to agree with its cones. The two shelves that have
// no spyhole are placed between the top and the bottom.
fn Estimate.after_look(self, spyhole: Spyhole, glimpse: Glimpse) -> Estimate {
  bounds = glimpse.bounds()
  if bounds.has(@heat(spyhole.shelf)) { return self }
  agreed = max(bounds.least, min(@heat(spyhole.shelf), bounds.most))
  top = if spyhole == :top { corrected(@beliefs[0], agreed) } else { @beliefs[0] }
  bottom = if spyhole == :bottom { corrected(@beliefs[3], agreed) } else { @beliefs[3] }
  Estimate { ..self, beliefs: [top, middle_shelf(top, bottom), middle_shelf(bottom, top), bottom] }
}

// If the cones are 10 °C ahead of the estimate, the shelf must be running 10 °C hotter than it was
// thought to.
fn corrected(belief: Belief, heat: Heat) -> Belief {
  error = heatwork.rating(heat) - heatwork.rating(belief.heat)
  Belief { heat, offset: belief.offset + error.round().to_int_clamped(-1000, 1000) }
}

// A middle shelf lies three tenths of the way from the nearer end to the farther. That's less than
// a third because the end shelves have only one neighbor to share heat with. Heatwork grows
// exponentially with temperature, so its fair average is a geometric one.
fn middle_shelf(near: Belief, far: Belief) -> Belief {
  Belief {
    heat: (F64(near.heat).pow(0.7) * F64(far.heat).pow(0.3)).to_int_clamped(0),
    offset: (F64(7 * near.offset + 3 * far.offset) / 10.0).round().to_int_clamped(),
  }
}

// After a look, that shelf's estimate fits what was seen, and is no further from the truth.
pub proof fn a_look_never_misleads(before: Estimate, spyhole: Spyhole, pack: [Cone], truth: Heat) {
  spec seen = cones.glimpse(truth, pack)
  spec revised = before.after(:look(spyhole, seen)).heat(spyhole.shelf)
  claim seen.bounds().has(revised)
  claim (revised - truth).abs() <= (before.heat(spyhole.shelf) - truth).abs()
}

// Every range in a load begins and ends at a cone of its pack. So the console can't call a shelf
// mature, or spoiled, when the cones that it has just seen say otherwise.
pub proof fn a_look_settles_the_fate(before: Estimate, spyhole: Spyhole, truth: Heat, load: Load) {
  spec pack = glazes.pack_for(load)
  spec revised = before.after(:look(spyhole, cones.glimpse(truth, pack))).heat(spyhole.shelf)
  claim every glaze in load { glaze.fate(revised) == glaze.fate(truth) }

  cones.a_glimpse_shows_what_is_down(pack, truth, revised)
}
