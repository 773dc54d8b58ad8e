// The glazes that a shelf can hold, and the heatwork and the flame that each one wants.
import ./cones { Bounds, Cone }
import ./heatwork { Heat }
import ./shelves { Shelf }

// The flame that a glaze needs for its color.
pub table Flame | label: Str {
  reduction     | "Reduction"
  oxidation     | "Oxidation"
  either        | "Either flame"
}

// A glaze matures from the moment that one cone is down until the moment that another is.
pub table Glaze | label: Str    | from: Cone | to: Cone | flame: Flame {
  shino         | "Shino"       | :eight     | :twelve  | :reduction
  tenmoku       | "Tenmoku"     | :nine      | :twelve  | :reduction
  celadon       | "Celadon"     | :nine      | :eleven  | :reduction
  wood_ash      | "Wood ash"    | :eight     | :ten     | :reduction
  copper_red    | "Copper red"  | :nine      | :ten     | :reduction
  rutile_blue   | "Rutile blue" | :ten       | :twelve  | :reduction
  satin_white   | "Satin white" | :six       | :eight   | :either
}

// The glaze on each shelf, from the top down.
pub type Load = [Glaze; 4]

pub fn shelves_needing(flame: Flame, load: Load) -> List<Shelf> {
  claim every shelf: Shelf { result.has(shelf) == (load[Int(shelf)].flame == flame) }

  Shelf.all.filter(shelf => load[Int(shelf)].flame == flame)
}

pub type Fate = underfired | mature | overfired

// A shelf that's less than this far inside its range is a close call. It's in °C on the scale of
// cone ratings.
pub const close_call_degrees = 4

pub fn Glaze.wanted(self) -> Bounds { Bounds { least: @from.heat(), most: @to.heat() - 1 } }

// The part of its range that isn't a close call.
pub fn Glaze.inner(self) -> Bounds {
  Bounds {
    least: heatwork.of_rating(@from.celsius + close_call_degrees),
    most: heatwork.of_rating(@to.celsius - close_call_degrees),
  }
}

pub fn Glaze.range(self) -> Text { "cone {@from.number}–{@to.number}" }

pub fn Glaze.fate(self, heat: Heat) -> Fate {
  claim (result == :mature) == @wanted().has(heat)
  claim (result == :underfired) == (heat < @wanted().least)

  if heat < @wanted().least { return :underfired }
  if heat > @wanted().most { :overfired } else { :mature }
}

expect Glaze.celadon.fate(Cone.nine.heat() - 1) == :underfired
expect Glaze.celadon.fate(Cone.nine.heat()) == :mature
expect Glaze.celadon.fate(Cone.eleven.heat() - 1) == :mature
expect Glaze.celadon.fate(Cone.eleven.heat()) == :overfired
expect Glaze.all.all(glaze => glaze.from.number < glaze.to.number)
