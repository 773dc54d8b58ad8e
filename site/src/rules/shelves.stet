// The kiln's four shelves, and the two spyholes that look in on them.

// `height` runs from 1 at the top of the stack to -1 at the bottom.
pub table Shelf | label: Str | height: F64 {
  top           | "Top"      | 1.0
  upper         | "Upper"    | 0.333
  lower         | "Lower"    | -0.333
  bottom        | "Bottom"   | -1.0
}

pub table Spyhole | shelf: Shelf {
  top             | :top
  bottom          | :bottom
}

// Names shelves in a sentence, as in "the top and upper shelves".
pub fn in_words(shelves: [Shelf]) -> Text {
  names = shelves.map(shelf => shelf.name)
  match names {
    [] => "no shelf"
    [only] => "the {only} shelf"
    [.., last] => "the {names[..names.size - 1].join(", ")} and {last} shelves"
  }
}

expect in_words([:lower]) == "the lower shelf"
expect in_words([:top, :bottom]) == "the top and bottom shelves"
expect in_words([:top, :upper, :lower]) == "the top, upper and lower shelves"
