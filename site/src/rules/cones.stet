// Cones, and what can be learned from a glimpse of them.
import ./heatwork { Heat }

// `celsius` is where a cone's tip touches down on the standard climb.
pub table Cone | number: Int | celsius: Int {
  four         | 4           | 1162
  five         | 5           | 1186
  six          | 6           | 1222
  seven        | 7           | 1239
  eight        | 8           | 1249
  nine         | 9           | 1260
  ten          | 10          | 1285
  eleven       | 11          | 1294
  twelve       | 12          | 1306
  thirteen     | 13          | 1331
}

pub fn Cone.heat(self) -> Heat { heatwork.of_rating(@celsius) }

// Cone 4 is only there to give early warning, so no glaze's range begins or ends at it.
pub const for_ranges: List<Cone> = Cone.all.filter(cone => cone != :four)

// The cones that are always behind each spyhole. The first two fall early, while there's time to
// even the kiln out.
pub const usual_pack: [Cone; 7] = [:four, :six, :eight, :nine, :ten, :eleven, :twelve]

// Potters read a cone's tip like the hand of a clock. It stands at 0, and is down at 6 o'clock.
pub type Bend = Int where 0 <= it <= 6
pub const down = 6

const degrees_per_bend = 4

// The least heatwork that bends a cone this far.
fn heat_to_bend(cone: Cone, bend: Int) -> Heat {
  if bend == 0 { return 0 }
  heatwork.of_rating(cone.celsius - degrees_per_bend * (down - bend))
}

// All that the eye can tell from cones: the heatwork is from `least` to `most`. Once every cone is
// down, there's no upper limit.
pub data Bounds { least: Heat = 0, most: Heat = Int.max_value() }

pub fn Bounds.has(self, heat: Heat) -> Bool { @least <= heat <= @most }

pub data Sighting { key cone: Cone, bend: Bend }

// How far each cone of a pack has bent.
pub data Glimpse { sightings: List<Sighting> }

pub fn glimpse(heat: Heat, pack: [Cone]) -> Glimpse {
  // It shows the cones of the pack, and no others.
  claim result.sightings.map(seen => seen.cone) == pack

  // Cones are coarse, but they never lie.
  claim result.bounds().has(heat)

  Glimpse { sightings: pack.map(cone => Sighting { cone, bend: bend(cone, heat) }) }
}

fn bend(cone: Cone, heat: Heat) -> Bend {
  claim bounds_of(cone, result).has(heat)

  var reached: Bend = 0
  while reached < down and heat >= heat_to_bend(cone, reached + 1) { reached += 1 }

  reached
}

fn bounds_of(cone: Cone, bent: Bend) -> Bounds {
  least = heat_to_bend(cone, bent)
  if bent == down { return Bounds { least } }
  Bounds { least, most: max(heat_to_bend(cone, bent + 1) - 1, 0) }
}

pub fn Glimpse.bounds(self) -> Bounds {
  claim every heat: Heat {
    result.has(heat) == every seen in @sightings { bounds_of(seen.cone, seen.bend).has(heat) }
  }

  var all = Bounds {}
  for seen in @sightings {
    one = bounds_of(seen.cone, seen.bend)
    all = Bounds { least: max(all.least, one.least), most: min(all.most, one.most) }
  }

  all
}

// Heatwork as a cone number, such as 9.4 for two fifths of the way from cone 9 to cone 10. It's
// none outside the table.
pub fn number_for(heat: Heat) -> F64? {
  next = try Cone.all.find_where(cone => heat < cone.heat())
  if next == 0 { return none }
  (below, above) = (Cone.all[next - 1], Cone.all[next])
  part = (heatwork.rating(heat) - F64(below.celsius)) / F64(above.celsius - below.celsius)
  F64(below.number) + part
}

// A cone is down only after it has passed through every other bend.
proof fn bends_come_in_order() {
  claim every cone: Cone {
    every bent in 0..=down { heat_to_bend(cone, bent) <= cone.heat() }
  }
}

// A glimpse leaves no doubt whether a cone of the pack is down.
pub proof fn a_glimpse_shows_what_is_down(pack: [Cone], truth: Heat, guess: Heat) {
  require glimpse(truth, pack).bounds().has(guess)

  claim every cone in pack { (guess >= cone.heat()) == (truth >= cone.heat()) }

  bends_come_in_order()
}
