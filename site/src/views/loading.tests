import test_tabs { css, open_tab }

import ../potter { light, pass, text, time, unload, warm_up }

with test_tabs

test "a glaze goes on the shelf that it was chosen for, and a clash is pointed out" {
  tab = open_tab("/")
  expect text(tab, ".overlap") == "An even kiln would suit them all from cone 9 to cone 10."
  tab.type("Bottom glaze", "satin_white")
  expect text(tab, ".overlap").starts_with("These glazes share no range")
  expect tab.count(css(".pot.satin_white")) == 4 and tab.count(css(".pot.shino")) == 0
  light(tab)
  expect text(tab, ".shelf.bottom .name") == "Bottom Satin white"
  expect text(tab, ".conflict")
    == "No shutoff time suits every shelf. At the best one, the bottom shelf would be overfired."
      + " Closing the damper holds heat up."
}

test "the chosen kiln is the one that's fired, and the next firing starts cold" {
  tab = open_tab("/")
  tab.click("Hothead")
  light(tab)
  warm_up(tab)
  pass(tab, 160)
  unload(tab)
  expect tab.is_visible("Hothead · Shut off at 8:40")
  expect text(tab, ".temperatures p").ends_with("the thermometer read 18 °C low.")

  tab.click("Load another kiln")
  expect tab.is_checked("Hothead")
  light(tab)
  expect time(tab) == "0:00" and text(tab, ".reading") == "20 °C"
  expect text(tab, ".opening") == "30% | 20% | 50%"
}

test "glazes whose ranges only touch are named as soon as the kiln is lit" {
  tab = open_tab("/")
  tab.type("Top glaze", "rutile_blue")
  expect text(tab, ".overlap").starts_with("These glazes share no range")
  light(tab)
  expect text(tab, ".conflict").contains("the top shelf would be underfired")
}

test "each shelf's flame is shown, and so is each choice's" {
  tab = open_tab("/")
  tab.type("Lower glaze", "satin_white")
  expect text(tab, ".stacking .flame") == "Reduction | Reduction | Either flame | Reduction"
  expect tab.count(css(".clash")) == 0
  choices = tab.texts(css(`select[aria-label="Top glaze"] option`))
  expect choices.count(choice => choice.ends_with(", reduction")) == 6
  expect choices.last() == "Satin white, cone 6–8, either flame"
}
