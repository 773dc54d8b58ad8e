import test_tabs { css }

import ../potter { lit_kiln, pass, set }
import ../rules/glazes { Glaze }
import ../rules/unloading { Finish }

fn said_of(finish: Finish, glaze: Glaze) -> Text {
  in_words(Verdict { shelf: :top, glaze, finish })
}

test said_of {
  Finish { fate: :mature, is_reduced: true, is_cracked: false }, :shino       => "Mature"
  Finish { fate: :mature, is_reduced: false, is_cracked: false }, :shino      => "Mature but off color"
  Finish { fate: :mature, is_reduced: false, is_cracked: true }, :shino       => "Cracked and off color"
  Finish { fate: :mature, is_reduced: false, is_cracked: true }, :satin_white => "Cracked"
  Finish { fate: :underfired, is_reduced: false, is_cracked: false }, :shino  => "Underfired"
}

test "a verdict has the same classes in the question and in the results" with test_tabs {
  (minutes, classes) =
    each((30, ".underfired.cracked:not(.off-color)"), (400, ".mature.cracked.off-color"))
  tab = lit_kiln()
  set(tab, 66, 58)
  pass(tab, minutes)
  tab.click("Shut off")
  expect tab.count(css(".expected{classes}")) == 4
  tab.click("Shut off anyway")
  tab.click("Let it cool, and unload")
  expect tab.count(css(".verdict{classes}")) == 4
}
