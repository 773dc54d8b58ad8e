// The potter's own glazes: which are allowed, and what an edit means for the next load.
import colors { Color }
import json { Json }
import unicode

import ./cones { Cone }
import ./glazes { Flame, Glaze, Load, Recipe }
import ./setup { usual_load }
import ./shelves { Shelf }

pub const most_recipes = 20
pub const longest_name = 24

// A recipe as it was typed.
pub data Draft { id: Text, name: Text, from: Cone, to: Cone, flame: Flame, color: Color }

pub type Refusal = no_name | long_name | name_taken(by: Text) | bad_range | no_room

pub type Recipes { pub readonly all: List<Recipe> = [] }
  claim @all.size <= 20

  // allow(slow-guard): there are at most 20.
  claim every i in 0..@all.size {
    every j in 0..@all.size { i == j or @all[i].id != @all[j].id }
  }

  // Names aren't judged again as they're read, so a stricter rule or a later Unicode can't make
  // them all unreadable.
  claim every method {
    if old @are_well_named() { @are_well_named() }
  }

// Each name has 1 to 24 characters, isn't blank, and is unlike that of any other glaze.
spec fn Recipes.are_well_named(self) -> Bool {
  every i in 0..@all.size {
    1 <= unicode.grapheme_count(@all[i].name) <= 24
      and not as_seen(@all[i].name).is_empty()
      and (every glaze in glazes.built_in { not is_same_name(glaze.label(), @all[i].name) })
      and every j in 0..@all.size { i == j or not is_same_name(@all[i].name, @all[j].name) }
  }
}

pub Recipes is Json

pub fn Recipes.new() -> Recipes { Recipes {} }

fn is_same_name(one: Str, other: Str) -> Bool {
  unicode.name_key(as_seen(one)) == unicode.name_key(as_seen(other))
}

// The name without its invisible characters, and with one plain space between its words.
fn as_seen(name: Str) -> Text {
  var seen = ""
  for character in name.chars {
    if character.is_space() or character == blank_braille {
      seen.push(' ')
    } else if not is_invisible(character) {
      seen.push_char(character)
    }
  }

  unicode.words(seen).join(" ")
}

// Unicode doesn't call this a space, but it's drawn as one.
const blank_braille: Char = '\u{2800}'

// Unicode's list leaves out the controls, and the marks for annotations and embedded objects.
fn is_invisible(character: Char) -> Bool {
  unicode.is_default_ignorable(character)
    or unicode.category(character) == :control
    or character is '\u{fff9}'..='\u{fffc}'
}

pub fn Recipes.find(self, id: Str) -> Recipe? { @all.first_where(recipe => recipe.id == id) }

// Everything that a shelf can hold.
pub fn Recipes.choices(self) -> List<Glaze> {
  glazes.built_in + @all.map(recipe => Glaze.mine(recipe))
}

// Replaces the recipe that has the draft's id, or else adds one.
pub fn Recipes.save(edit self, draft: Draft) {
  spec trimmed = unicode.trim(draft.name)
  spec is_unique = (every glaze in glazes.built_in { not is_same_name(glaze.label(), trimmed) })
    and every other in old @all {
      other.id == draft.id or not is_same_name(other.name, trimmed)
    }

  spec has_room = old @all.size < 20 or any other in old @all { other.id == draft.id }
  claim succeeds
    == (1 <= unicode.grapheme_count(trimmed) <= 24
      and not as_seen(trimmed).is_empty()
      and is_unique
      and 5 <= draft.from.number < draft.to.number <= 13
      and has_room)
  claim if fails { identical(self, old self) }

  // It's kept as it was typed, and no other is lost or changed.
  claim if succeeds {
    any kept in @all {
      kept.id == draft.id
        and kept.name == trimmed
        and (kept.from, kept.to, kept.flame, kept.color)
          == (draft.from, draft.to, draft.flame, draft.color)
    }
  }

  claim every other in old @all { other.id == draft.id or @all.has(other) }

  name = unicode.trim(draft.name)
  length = unicode.grapheme_count(name)
  if length < 1 or as_seen(name).is_empty() { fail Refusal.no_name }
  if length > longest_name { fail Refusal.long_name }
  if glazes.built_in.first_where(glaze => is_same_name(glaze.label(), name)) is some(glaze) {
    fail Refusal.name_taken(glaze.label())
  }

  if @all.first_where(it => it.id != draft.id and is_same_name(it.name, name)) is some(other) {
    fail Refusal.name_taken(other.name)
  }

  if not (5 <= draft.from.number < draft.to.number) { fail Refusal.bad_range }
  recipe = Recipe {
    id: draft.id,
    name,
    from: draft.from,
    to: draft.to,
    flame: draft.flame,
    color: draft.color,
  }

  if @all.find_where(it => it.id == draft.id) is some(at) {
    @all[at] = recipe
  } else if @all.size < most_recipes {
    @all.push(recipe)
  } else {
    fail Refusal.no_room
  }
}

pub fn Recipes.delete(edit self, id: Str) {
  claim every recipe: Recipe {
    @all.has(recipe) == (old @all.has(recipe) and recipe.id != id)
  }

  if @all.find_where(recipe => recipe.id == id) is some(at) { _ = @all.remove(at) }
}

// The same load, with her glazes as they're now saved.
pub fn Recipes.refresh(self, load: Load) -> Load {
  claim every shelf: Shelf {
    (chosen, now) = (load[Int(shelf)], result[Int(shelf)])
    if chosen is :mine(then) {
      (every saved in @all {
        if saved.id == then.id { now == :mine(saved) }
      }) and (if not @all.any(saved => saved.id == then.id) { now == usual_load[Int(shelf)] })
    } else {
      now == chosen
    }
  }

  [
    @refreshed(load, :top),
    @refreshed(load, :upper),
    @refreshed(load, :lower),
    @refreshed(load, :bottom),
  ]
}

fn Recipes.refreshed(self, load: Load, shelf: Shelf) -> Glaze {
  :mine(then) = load[Int(shelf)] else return load[Int(shelf)]
  :mine(@find(then.id) else return usual_load[Int(shelf)])
}
