import ../rules/shelves { Shelf }
import ../rules/shutoff { Window }

// A plan to wait ten minutes, by which these fates befall the shelves.
fn leading_to(fates: [Fate; 4]) -> Plan {
  var windows = [Window { opens: 10, closes: 10 }; 4]
  for i, fate in fates {
    if fate == :underfired { windows[i] = Window { opens: 11, closes: 20 } }
    if fate == :overfired { windows[i] = Window { opens: 0, closes: 9 } }
  }

  Plan { wait: 10, windows }
}

// Reads the sentence as a potter would. A shelf suffers the first fate that follows its name.
fn fate_told(sentence: Str, shelf: Shelf, lead_in: Str = " would be ") -> Fate {
  (_, some(rest)) = sentence.cut_text(shelf.name) else return :mature
  (_, some(harm)) = rest.cut_text(lead_in) else panic("a shelf is named for no reason")
  Fate.from_name(harm.cut('.').0.cut(',').0) else panic("that's no fate")
}

test "the warning names just the shelves that would suffer, and how, for every mix of fates" {
  fates: [Fate; 4] = [
    Fate.all[each(0..3)],
    Fate.all[each(0..3)],
    Fate.all[each(0..3)],
    Fate.all[each(0..3)],
  ]
  sentence = conflict(leading_to(fates))
  for shelf in Shelf.all {
    expect fate_told(sentence, shelf) == fates[Int(shelf)]
    expect sentence.split_text(shelf.name).list().size <= 2
  }
}

expect conflict(leading_to([:overfired, :mature, :underfired, :underfired]))
  == "No shutoff time suits every shelf. At the best one, the top shelf would be overfired,"
    + " and the lower and bottom shelves would be underfired."

test "a close call names just the shelves at risk, and of what, for every mix of risks" {
  risks = [Fate.all[each(0..3)], Fate.all[each(0..3)], Fate.all[each(0..3)], Fate.all[each(0..3)]]
  sentence = close_calls(CloseCalls {
    underfired: Shelf.all.filter(shelf => risks[Int(shelf)] == :underfired),
    overfired: Shelf.all.filter(shelf => risks[Int(shelf)] == :overfired),
  })

  for shelf in Shelf.all {
    expect fate_told(sentence, shelf, lead_in: " being ") == risks[Int(shelf)]
    expect sentence.split_text(shelf.name).list().size <= 2
  }
}

expect close_calls(CloseCalls { underfired: [:lower, :bottom], overfired: [:top] })
  == "A close call: the top shelf risks being overfired, and the lower and bottom shelves risk being"
    + " underfired. The margin is less than 4 °C, and the estimate could be out by that much."

test "the tally says \"all four shelves\" just when they have the same need" {
  clear = glazes.own(:eight, :twelve, :oxidation)
  expect color_needs([:shino, :celadon, :tenmoku, :shino]) == "For color, all four shelves need 45."
  expect color_needs([clear; 4]) == "For color, all four shelves must stay under 45."
  expect color_needs([:satin_white; 4]) == "All four shelves take either flame."
  expect color_needs([clear, clear, clear, :satin_white])
    == "For color, the top, upper and lower shelves must stay under 45."
}
