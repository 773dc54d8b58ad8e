// What really happens inside the kiln. Nothing that estimates or advises is given a Kiln.
import ./burners { Burners }
import ./cones { Cone, Glimpse }
import ./heatwork { Heat }
import ./shelves { Shelf, Spyhole }

pub const room_celsius = 20.0

// Glazes take their color from the atmosphere only above this temperature.
pub const coloring_celsius = 900

// Raw clay is strained by each minute that it climbs faster than this while it's below that.
pub const safe_degrees_an_hour = 300
pub const fragile_below_celsius = 600

// These set the kiln's character. They're tuned so that a cone 10 firing takes about nine hours,
// and the first hour of cooling loses about 150 °C.
const flame_degrees = 1900.0
const wall_loss = 0.277
const thermal_mass = 140.0
const mixing = 3.0
const spyhole_chill = 3.0

// What sets one kiln apart from another. `lean` is the extra share of the flame that the top shelf
// gets, and `drift` is the degrees that the thermometer gains in an hour at full heat.
pub data Quirks { lean: F64, drift: F64 }

// The pots on one shelf.
pub data Ware {
  celsius: F64 = room_celsius,
  heat: Heat = 0,
  reduced_minutes: Int = 0,
  strained_minutes: Int = 0,
}

pub fn Ware.degrees(self) -> Int { whole_degrees(@celsius) }

pub type Kiln { quirks: Quirks, pub readonly wares: [Ware; 4], thermometer_error: F64 }

pub fn Kiln.new(quirks: Quirks) -> Kiln {
  Kiln { quirks, wares: [Ware {}; 4], thermometer_error: 0.0 }
}

pub fn Kiln.ware(self, shelf: Shelf) -> Ware { @wares[Int(shelf)] }

// The thermometer's probe is halfway up the stack.
fn Kiln.middle_celsius(self) -> F64 { (@ware(:upper).celsius + @ware(:lower).celsius) / 2.0 }

pub fn Kiln.thermometer(self) -> Int { whole_degrees(@middle_celsius() + @thermometer_error) }

// How many degrees too high the thermometer reads.
pub fn Kiln.drift(self) -> Int { @thermometer_error.round().to_int_clamped() }

fn whole_degrees(celsius: F64) -> Int { celsius.round().to_int_clamped(0, 2000) }

// Opening a spyhole lets in a breath of cold air.
pub fn Kiln.open(edit self, spyhole: Spyhole, pack: [Cone]) -> Glimpse {
  claim result == cones.glimpse(@ware(spyhole.shelf).heat, pack)
  claim every shelf: Shelf { @ware(shelf).heat == old @ware(shelf).heat }
  claim every shelf: Shelf {
    @ware(shelf).reduced_minutes == old @ware(shelf).reduced_minutes
  }

  edit ware = @wares[Int(spyhole.shelf)]
  ware.celsius = max(ware.celsius - spyhole_chill, room_celsius)
  cones.glimpse(ware.heat, pack)
}

pub fn Kiln.pass_minute(edit self, burners: Burners) {
  // Each shelf gains the work of a minute at its own temperature, however the burners are set.
  claim every shelf: Shelf {
    @ware(shelf).heat == old @ware(shelf).heat + heatwork.minute_at(old @ware(shelf).degrees())
  }

  // A shelf gains a minute of reduction just if the flame is reducing or smoky, and it's truly at
  // 900 °C.
  claim every shelf: Shelf {
    is_reduced = burners.atmosphere() is :reducing | :smoky and old @ware(shelf).degrees() >= 900
    @ware(shelf).reduced_minutes
      == old @ware(shelf).reduced_minutes + (if is_reduced { 1 } else { 0 })
  }

  @wares = [
    @next_ware(:top, burners), @next_ware(:upper, burners),
    @next_ware(:lower, burners), @next_ware(:bottom, burners),
  ]

  // A probe ages faster the hotter it is.
  @thermometer_error += @quirks.drift / 60.0 * (@middle_celsius() / 1200.0).powi(2)
}

fn Kiln.next_ware(self, shelf: Shelf, burners: Burners) -> Ware {
  ware = @ware(shelf)
  rise = (@flame_gain(shelf, burners) + @neighbor_gain(shelf) - loss(ware, burners)) / thermal_mass
  is_reduced = burners.atmosphere().is_reduction() and ware.degrees() >= coloring_celsius
  is_strained = rise * 60.0 > F64(safe_degrees_an_hour) and ware.degrees() < fragile_below_celsius
  Ware {
    celsius: ware.celsius + rise,
    heat: ware.heat + heatwork.minute_at(ware.degrees()),
    reduced_minutes: ware.reduced_minutes + (if is_reduced { 1 } else { 0 }),
    strained_minutes: ware.strained_minutes + (if is_strained { 1 } else { 0 }),
  }
}

// Only the gas that finds air burns. The flue leaves by the floor, so an open damper pulls the
// flame down, and a flame that's short of air stretches up in search of more.
fn Kiln.flame_gain(self, shelf: Shelf, burners: Burners) -> F64 {
  burnt = min(F64(burners.gas), burners.air_supply()) / 100.0
  hunger = F64((100 - (burners.mixture() else 100)).clamp(-30, 30)) / 100.0
  lean = @quirks.lean + 0.2 * F64(50 - burners.damper) / 100.0 + 0.1 * hunger
  flame_degrees * burnt * (1.0 + lean * shelf.height)
}

fn Kiln.neighbor_gain(self, shelf: Shelf) -> F64 {
  at = Int(shelf)
  (above, below) = (@wares[max(at - 1, 0)], @wares[min(at + 1, 3)])
  mixing * (above.celsius + below.celsius - 2.0 * @wares[at].celsius)
}

// Heat leaves through the walls, and with everything that goes up the chimney.
fn loss(ware: Ware, burners: Burners) -> F64 {
  flow = max(F64(burners.gas), burners.air_supply()) / 100.0
  (wall_loss + flow) * (ware.celsius - room_celsius)
}
