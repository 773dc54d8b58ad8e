// The glazes that a shelf can hold, and the heatwork and the flame that each one wants.
import colors { Color }

import ./cones { Bounds, Cone }
import ./heatwork { Heat }
import ./shelves { Shelf }

// The flame that a glaze needs for its color.
pub table Flame | label: Str {
  reduction     | "Reduction"
  oxidation     | "Oxidation"
  either        | "Either flame"
}

// One of the potter's own glazes. Its id stays the same through every edit.
pub data Recipe { id: Text, name: Text, from: Cone, to: Cone, flame: Flame, color: Color }
  where 5 <= from.number < to.number

// One of the potter's own holds its whole recipe, so a firing needs nothing from her saved glazes.
pub type Glaze =
  | shino
  | tenmoku
  | celadon
  | wood_ash
  | copper_red
  | rutile_blue
  | satin_white
  | mine(Recipe)

pub const built_in: [Glaze; 7] = [
  :shino, :tenmoku, :celadon, :wood_ash, :copper_red, :rutile_blue, :satin_white,
]

// A glaze matures from the moment that one cone is down until the moment that another is.
table needs(glaze: Glaze) -> (Cone, Cone, Flame) {
  :shino        => (:eight, :twelve, :reduction)
  :tenmoku      => (:nine, :twelve, :reduction)
  :celadon      => (:nine, :eleven, :reduction)
  :wood_ash     => (:eight, :ten, :reduction)
  :copper_red   => (:nine, :ten, :reduction)
  :rutile_blue  => (:ten, :twelve, :reduction)
  :satin_white  => (:six, :eight, :either)
  :mine(recipe) => (recipe.from, recipe.to, recipe.flame)
}

pub fn Glaze.from(self) -> Cone { needs(self).0 }

pub fn Glaze.to(self) -> Cone { needs(self).1 }

pub fn Glaze.flame(self) -> Flame { needs(self).2 }

pub fn Glaze.label(self) -> Str {
  match self {
    :shino => "Shino"
    :tenmoku => "Tenmoku"
    :celadon => "Celadon"
    :wood_ash => "Wood ash"
    :copper_red => "Copper red"
    :rutile_blue => "Rutile blue"
    :satin_white => "Satin white"
    :mine(recipe) => recipe.name
  }
}

// What tells a glaze from every other, even once it has been edited.
pub fn Glaze.id(self) -> Str {
  if self is :mine(recipe) { recipe.id } else { @name }
}

// The glaze on each shelf, from the top down.
pub type Load = [Glaze; 4]

pub fn shelves_needing(flame: Flame, load: Load) -> List<Shelf> {
  claim every shelf: Shelf { result.has(shelf) == (load[Int(shelf)].flame() == flame) }

  Shelf.all.filter(shelf => load[Int(shelf)].flame() == flame)
}

// The cones that are set behind both spyholes for this load.
pub fn pack_for(load: Load) -> List<Cone> {
  claim every cone: Cone {
    result.has(cone)
      == (cone.number is not 5 | 7 | 13
        or any glaze in load { glaze.from() == cone or glaze.to() == cone })
  }

  Cone.all.filter(
    cone => cones.usual_pack.has(cone)
      or load.any(glaze => glaze.from() == cone or glaze.to() == cone)
  )
}

pub type Fate = underfired | mature | overfired

// A shelf that's less than this far inside its range is a close call. It's in °C on the scale of
// cone ratings.
pub const close_call_degrees = 4

pub fn Glaze.wanted(self) -> Bounds { Bounds { least: @from().heat(), most: @to().heat() - 1 } }

// The part of its range that isn't a close call.
pub fn Glaze.inner(self) -> Bounds {
  Bounds {
    least: heatwork.of_rating(@from().celsius + close_call_degrees),
    most: heatwork.of_rating(@to().celsius - close_call_degrees),
  }
}

pub fn Glaze.range(self) -> Text { "cone {@from().number}–{@to().number}" }

pub fn Glaze.fate(self, heat: Heat) -> Fate {
  claim (result == :mature) == @wanted().has(heat)
  claim (result == :underfired) == (heat < @wanted().least)

  if heat < @wanted().least { return :underfired }
  if heat > @wanted().most { :overfired } else { :mature }
}

expect Glaze.celadon.fate(Cone.nine.heat() - 1) == :underfired
expect Glaze.celadon.fate(Cone.nine.heat()) == :mature
expect Glaze.celadon.fate(Cone.eleven.heat() - 1) == :mature
expect Glaze.celadon.fate(Cone.eleven.heat()) == :overfired
expect built_in.all(glaze => glaze.from().number < glaze.to().number)
