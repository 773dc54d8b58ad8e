import colors

fn draft(name: Str, id: Str = "new", from: Cone = :five, to: Cone = :six) -> Draft {
  Draft { id, name, from, to, flame: :oxidation, color: colors.rgb(58, 110, 165) }
}

fn names(recipes: Recipes) -> List<Text> { recipes.all.map(recipe => copy recipe.name) }

// "Glaze 1" has the id "1", and so on.
pub fn numbered(count: Int) -> Recipes {
  var recipes = Recipes()
  for n in 1..=count { recipes.save(draft("Glaze {n}", id: "{n}")) }
  recipes
}

test "a name is 1 to 24 characters once it's trimmed" {
  var recipes = Recipes()
  expect recipes.save(draft(each("", "   ", "\u{a0}\t"))) fails Refusal.no_name
  expect recipes.save(draft("a".repeat(25))) fails Refusal.long_name

  // An accent doesn't count, however it was typed.
  name = each("a", "a".repeat(24), "é".repeat(24), "e\u{301}".repeat(24), "青".repeat(24))
  recipes.save(draft("  {name} "))
  expect names(recipes) == [name]
}

test "a name can't be another glaze's, in any case" {
  var recipes = Recipes()
  recipes.save(draft("Écume", id: "1"))
  expect recipes.save(draft(" SHINO ")) fails Refusal.name_taken("Shino")
  expect recipes.save(draft(each("écume", "E\u{301}CUME"))) fails Refusal.name_taken("Écume")
  recipes.save(draft("ÉCUME", id: "1"))
  expect names(recipes) == ["ÉCUME"]
}

test "a range runs upward, from cone 5 at the least" {
  var recipes = Recipes()
  (from, to) = each((Cone.ten, Cone.ten), (Cone.eleven, Cone.nine), (Cone.four, Cone.six))
  expect recipes.save(draft("Ash", from: from, to: to)) fails Refusal.bad_range
  expect recipes.save(draft("Ash", from: :five, to: :thirteen)) succeeds
}

test "with 20 glazes, one can be edited in its place, and another added only after a deletion" {
  var recipes = numbered(20)
  expect recipes.save(draft("One more")) fails Refusal.no_room
  expect recipes.save(draft("glaze 3", id: "2")) fails Refusal.name_taken("Glaze 3")
  recipes.save(draft("Glaze 2", id: "2", to: :nine))
  expect names(recipes) == names(numbered(20)) and recipes.all[1].to == :nine
  recipes.delete("1")
  recipes.save(draft("One more"))
  expect names(recipes).first() == "Glaze 2" and names(recipes).last() == "One more"
  expect json.decode<Recipes>(json.encode(recipes)) == recipes
}

test "a load follows an edit, and a deleted glaze gives way even if its name is used again" {
  var recipes = numbered(2)
  (one, two) = (Glaze.mine(copy recipes.all[0]), Glaze.mine(copy recipes.all[1]))
  recipes.save(draft("Renamed", id: "1", to: :nine))
  recipes.delete("2")
  recipes.save(draft("Glaze 2"))
  expect recipes.refresh([one, two, :satin_white, two])
    == [:mine(recipes.all[0]), :copper_red, :satin_white, :shino]
}

// Each piece of a name is a character as it's typed, and what the potter sees of it.
table Piece          | typed: Str  | seen: Str {
  a                  | "a"         | "a"
  capital_a          | "A"         | "a"
  b                  | "b"         | "b"
  space              | " "         | " "
  tab                | "\t"        | " "
  no_break_space     | "\u{a0}"    | " "
  thin_space         | "\u{2009}"  | " "
  line_separator     | "\u{2028}"  | " "
  braille_blank      | "\u{2800}"  | " "
  ideographic_space  | "\u{3000}"  | " "
  control            | "\u{1}"     | ""
  soft_hyphen        | "\u{ad}"    | ""
  zero_width_space   | "\u{200b}"  | ""
  zero_width_joiner  | "\u{200d}"  | ""
  left_to_right_mark | "\u{200e}"  | ""
  word_joiner        | "\u{2060}"  | ""
  hangul_filler      | "\u{3164}"  | ""
  variation_selector | "\u{fe0f}"  | ""
  byte_order_mark    | "\u{feff}"  | ""
  annotation_anchor  | "\u{fff9}"  | ""
  object_replacement | "\u{fffc}"  | ""
  tag                | "\u{e0061}" | ""
}

type Pieces = List<Piece> where it.size <= 12

test "a name is refused just when it's seen as nothing, or as another's" (pieces: Pieces) {
  (before, after) = each(("", ""), ("a", "b"))
  typed = before + pieces.map(piece => piece.typed).join("") + after
  seen = (before + pieces.map(piece => piece.seen).join("") + after).words().list().join(" ")
  var recipes = Recipes()
  if seen.is_empty() {
    expect recipes.save(draft(typed)) fails Refusal.no_name
    return
  }

  recipes.save(draft(typed, id: "1"))
  for other in [seen, seen.replace(" ", ""), "a", "ab", "a b"] {
    if other == seen {
      expect recipes.save(draft(other)) fails Refusal.name_taken(_)
    } else {
      expect recipes.save(draft(other)) succeeds
    }
  }
}
