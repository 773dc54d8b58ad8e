// What's chosen before a firing: a kiln, and what goes in it.
import json { Json }
import random

import ./glazes { Load }
import ./kiln { Quirks }

pub table Model | label: Str      | reputation: Str {
  faithful      | "Old Faithful"  | "Fires almost evenly, and its thermometer is almost honest."
  hothead       | "Hothead"       | "The top races ahead, and the thermometer reads low."
  borrowed      | "Borrowed kiln" | "Nobody knows its habits. It’s a different one each time."
  mine          | "My kiln"       | "Has the habits that you give it."
}

pub type Gap = Int where -80 <= it <= 80
pub type Misreading = Int where -40 <= it <= 40

// How many °C hotter the top is than the bottom, and how many °C high the thermometer reads. They
// hold at 9:00, for a potter who skips to red heat and touches nothing.
pub data Figures { gap: Gap = 0, error: Misreading = 0 }
pub Figures is Json

// The seed picks out which kiln was borrowed, and `my_kiln` counts only if that's the model.
pub data Setup {
  model: Model = :faithful,
  seed: Int = 0,
  load: Load = usual_load,
  my_kiln: Figures = Figures {},
}

pub const usual_load: Load = [:tenmoku, :copper_red, :celadon, :shino]

// Each figure grows in proportion to one quirk. These rates were measured, and the tests hold them
// to the kiln.
const gap_per_lean = 845.84
const error_per_drift = 4.6538

// A borrowed kiln's are a secret.
pub table figures_of(model: Model, my_kiln: Figures) -> Figures? {
  :faithful | _ => Figures { gap: 17, error: 7 }
  :hothead  | _ => Figures { gap: 59, error: -19 }
  :borrowed | _ => none
  :mine     | _ => my_kiln
}

pub fn Setup.quirks(self) -> Quirks {
  match @model {
    :faithful => Quirks { lean: 0.02, drift: 1.5 }
    :hothead => Quirks { lean: 0.07, drift: -4.0 }
    :borrowed => {
      var rng = random.new(@seed)
      Quirks { lean: 0.14 * rng.float() - 0.06, drift: 12.0 * rng.float() - 6.0 }
    }
    :mine => Quirks {
      lean: F64(@my_kiln.gap) / gap_per_lean,
      drift: F64(@my_kiln.error) / error_per_drift,
    }
  }
}

expect Setup { model: :borrowed, seed: 1 }.quirks() != Setup { model: :borrowed, seed: 2 }.quirks()
