// What's chosen before a firing: a kiln, and what goes in it.
import random

import ./glazes { Load }
import ./kiln { Quirks }

pub table Model | label: Str      | reputation: Str {
  faithful      | "Old Faithful"  | "Fires almost evenly, and its thermometer is almost honest."
  hothead       | "Hothead"       | "The top races ahead, and the thermometer reads low."
  borrowed      | "Borrowed kiln" | "Nobody knows its habits. It’s a different one each time."
}

// The seed picks out which kiln was borrowed.
pub data Setup { model: Model = :faithful, seed: Int = 0, load: Load = usual_load }

pub const usual_load: Load = [:tenmoku, :copper_red, :celadon, :shino]

pub fn Setup.quirks(self) -> Quirks {
  match @model {
    :faithful => Quirks { lean: 0.02, drift: 1.5 }
    :hothead => Quirks { lean: 0.07, drift: -4.0 }
    :borrowed => {
      var rng = random.new(@seed)
      Quirks { lean: 0.14 * rng.float() - 0.06, drift: 12.0 * rng.float() - 6.0 }
    }
  }
}

expect Setup { model: :borrowed, seed: 1 }.quirks() != Setup { model: :borrowed, seed: 2 }.quirks()
