// The three things that the potter can adjust, and the flame that they make.

pub type Percent = Int where 0 <= it <= 100

// Each is how far it's open.
pub data Burners { gas: Percent, air: Percent, damper: Percent }

// The gas runs out after 16 hours.
pub const longest_burn = 16 * 60

pub const gentle = Burners { gas: 30, air: 20, damper: 50 }
pub const closed = Burners { gas: 0, air: 0, damper: 0 }

pub table Atmosphere | label: Str  | effect: Str {
  unlit              | "No flame"  | "Nothing is heating the kiln."
  smoky              | "Smoky"     | "Far too little air. Gas goes up the chimney unburnt."
  reducing           | "Reducing"  | "A long, hungry flame. It colors glazes, and favors the top."
  neutral            | "Neutral"   | "Gas and air are in balance, which heats best."
  oxidizing          | "Oxidizing" | "Spare air is carrying heat up the chimney."
}

// How much gas the air could burn. Some is blown in at the burners, and the chimney draws the rest.
pub fn Burners.air_supply(self) -> F64 { F64(8 * @air + 4 * @damper) / 10.0 }

// The air as a percentage of what the gas needs.
pub fn Burners.mixture(self) -> Int? {
  if @gas == 0 { return none }
  10 * (8 * @air + 4 * @damper) / @gas
}

pub fn Burners.atmosphere(self) -> Atmosphere {
  match @mixture() else return :unlit {
    0..=69 => :smoky
    70..=94 => :reducing
    95..=120 => :neutral
    else => :oxidizing
  }
}

pub fn Atmosphere.is_reduction(self) -> Bool { self is :smoky | :reducing }

expect gentle.atmosphere() == :neutral
expect closed.atmosphere() == :unlit
expect Burners { gas: 60, air: 50, damper: 50 }.mixture() == 100
expect Burners { gas: 60, air: 50, damper: 30 }.atmosphere() == :reducing
expect Burners { gas: 60, air: 20, damper: 50 }.atmosphere() == :smoky
expect Burners { gas: 60, air: 70, damper: 50 }.atmosphere() == :oxidizing
