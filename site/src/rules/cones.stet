// Cones, and what can be learned from a glimpse of them.
import ./heatwork { Heat }

// `celsius` is where a cone's tip touches down on the standard climb.
pub table Cone | number: Int | celsius: Int {
  four         | 4           | 1162
  five         | 5           | 1186
  six          | 6           | 1222
  seven        | 7           | 1239
  eight        | 8           | 1249
  nine         | 9           | 1260
  ten          | 10          | 1285
  eleven       | 11          | 1294
  twelve       | 12          | 1306
  thirteen     | 13          | 1331
}

pub fn Cone.heat(self) -> Heat { heatwork.of_rating(@celsius) }

// The cones behind each spyhole. The first two fall early, while there's time to even the kiln out.
pub const pack: [Cone; 7] = [:four, :six, :eight, :nine, :ten, :eleven, :twelve]

// Potters read a cone's tip like the hand of a clock. It stands at 0, and is down at 6 o'clock.
pub type Bend = Int where 0 <= it <= 6
pub const down = 6

const degrees_per_bend = 4

// The least heatwork that bends a cone this far.
fn heat_to_bend(cone: Cone, bend: Int) -> Heat {
  if bend == 0 { return 0 }
  heatwork.of_rating(cone.celsius - degrees_per_bend * (down - bend))
}

// All that the eye can tell from cones: the heatwork is from `least` to `most`. Once every cone is
// down, there's no upper limit.
pub data Bounds { least: Heat = 0, most: Heat = Int.max_value() }

pub fn Bounds.has(self, heat: Heat) -> Bool { @least <= heat <= @most }

// How far each cone of the pack has bent.
pub data Glimpse { bends: [Bend; 7] }

pub fn glimpse(heat: Heat) -> Glimpse {
  // Cones are coarse, but they never lie.
  claim result.bounds().has(heat)

  Glimpse {
    bends: [
      bend(pack[0], heat), bend(pack[1], heat), bend(pack[2], heat),
      bend(pack[3], heat), bend(pack[4], heat), bend(pack[5], heat), bend(pack[6], heat),
    ],
  }
}

fn bend(cone: Cone, heat: Heat) -> Bend {
  claim bounds_of(cone, result).has(heat)

  var reached: Bend = 0
  while reached < down and heat >= heat_to_bend(cone, reached + 1) { reached += 1 }

  reached
}

fn bounds_of(cone: Cone, bent: Bend) -> Bounds {
  least = heat_to_bend(cone, bent)
  if bent == down { return Bounds { least } }
  Bounds { least, most: max(heat_to_bend(cone, bent + 1) - 1, 0) }
}

pub fn Glimpse.bounds(self) -> Bounds {
  var all = Bounds {}
  for i, cone in pack {
    one = bounds_of(cone, @bends[i])
    all = Bounds { least: max(all.least, one.least), most: min(all.most, one.most) }
  }

  all
}

// Heatwork as a cone number, such as 9.4 for two fifths of the way from cone 9 to cone 10. It's
// none outside the table.
pub fn number_for(heat: Heat) -> F64? {
  next = try Cone.all.find_where(cone => heat < cone.heat())
  if next == 0 { return none }
  (below, above) = (Cone.all[next - 1], Cone.all[next])
  part = (heatwork.rating(heat) - F64(below.celsius)) / F64(above.celsius - below.celsius)
  F64(below.number) + part
}

// A cone is down only after it has passed through every other bend.
proof fn bends_come_in_order() {
  claim every cone: Cone {
    every bent in 0..=down { heat_to_bend(cone, bent) <= cone.heat() }
  }
}

// A glimpse leaves no doubt whether a cone of the pack is down.
pub proof fn a_glimpse_shows_what_is_down(truth: Heat, guess: Heat) {
  require glimpse(truth).bounds().has(guess)

  claim every cone in pack { (guess >= cone.heat()) == (truth >= cone.heat()) }

  bends_come_in_order()
}
