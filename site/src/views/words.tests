import ../rules/shelves { Shelf }
import ../rules/shutoff { Window }

// A plan to wait ten minutes, by which these fates befall the shelves.
fn leading_to(fates: [Fate; 4]) -> Plan {
  var windows = [Window { opens: 10, closes: 10 }; 4]
  for i, fate in fates {
    if fate == :underfired { windows[i] = Window { opens: 11, closes: 20 } }
    if fate == :overfired { windows[i] = Window { opens: 0, closes: 9 } }
  }

  Plan { wait: 10, windows }
}

// Reads the sentence as a potter would. A shelf suffers the first fate that follows its name.
fn fate_told(sentence: Str, shelf: Shelf) -> Fate {
  (_, some(rest)) = sentence.cut_text(shelf.name) else return :mature
  (_, some(harm)) = rest.cut_text(" would be ") else panic("a shelf is named for no reason")
  Fate.from_name(harm.cut('.').0.cut(',').0) else panic("that's no fate")
}

test "the warning names just the shelves that would suffer, and how, for every mix of fates" {
  fates: [Fate; 4] = [
    Fate.all[each(0..3)],
    Fate.all[each(0..3)],
    Fate.all[each(0..3)],
    Fate.all[each(0..3)],
  ]
  sentence = conflict(leading_to(fates))
  for shelf in Shelf.all {
    expect fate_told(sentence, shelf) == fates[Int(shelf)]
    expect sentence.split_text(shelf.name).list().size <= 2
  }
}

expect conflict(leading_to([:overfired, :mature, :underfired, :underfired]))
  == "No shutoff time suits every shelf. At the best one, the top shelf would be overfired,"
    + " and the lower and bottom shelves would be underfired."
