import test_tabs { BrowserTab, css, open_tab }

import ./potter { light, lit_kiln, pass, text, warm_up }
import ./rules/setup { Setup }

fn fire_briefly(tab: BrowserTab, minutes: Int) {
  light(tab)
  pass(tab, minutes)
  potter.unload(tab)
  tab.click("Load another kiln")
}

test "each unloading is listed once, newest first, and can be opened again" with test_tabs {
  set_time_limit(120s)

  tab = lit_kiln()
  warm_up(tab)
  pass(tab, 185)
  potter.unload(tab)
  results = text(tab, ".outcome")
  tab.reload()
  tab.click("Load another kiln")
  tab.click("Hothead")
  fire_briefly(tab, 10)
  rows = "Firing 2 | Hothead | 0:10 | 0 of 4 |  | Firing 1 | Old Faithful | 9:05 | 0 of 4 | "
  expect text(tab, ".past td") == rows
  samples = "Mature but off color, Overfired, Mature but off color, Mature but off color"
  expect tab.count(css(".past svg[aria-label='{samples}']")) == 1

  tab.click("Firing 1")
  expect text(tab, ".outcome") == results
  tab.click("Load another kiln")
  expect text(tab, ".past td") == rows
}

test "two tabs write in the same book" with test_tabs {
  set_time_limit(120s)

  (first, second) = (open_tab("/"), open_tab("/"))
  expect first.count(css(".past")) == 0
  light(first)
  fire_briefly(second, 2)
  potter.unload(first)
  expect text(second, ".past button.link") == "Firing 2 | Firing 1"
}

test "the results still show when the browser's storage is full" with test_tabs {
  tab = open_tab("/")
  tab.set_storage_full(true)
  light(tab)
  potter.unload(tab)
  expect tab.count(css(".outcome")) == 4
}

test "the book keeps the last 30, and goes on numbering" {
  var full = Book {}
  entry = Entry { number: 0, script: Script { setup: Setup {} }, shut_off_at: 0, finishes: [] }
  for _ in 0..32 { full.add(entry) }
  expect full.entries.size == 30 and full.entries[0].number == 32 and full.entries[29].number == 3
}

// This is what the page saved before color counted, when it said that all four came out well.
const before_color = `{"entries":[{"number":1,"script":{"setup":{"model":"faithful","seed":359800,`
  + `"load":["tenmoku","copper_red","celadon","shino"]},"steps":[{"wait":120},`
  + `{"adjust":{"gas":45,"air":32,"damper":50}},{"wait":120},`
  + `{"adjust":{"gas":60,"air":50,"damper":50}},{"wait":343},"shut_off",{"wait":1139}]},`
  + `"shut_off_at":583,"finishes":[{"fate":"mature","is_reduced":false,"is_cracked":false},`
  + `{"fate":"mature","is_reduced":false,"is_cracked":false},`
  + `{"fate":"mature","is_reduced":false,"is_cracked":false},`
  + `{"fate":"mature","is_reduced":false,"is_cracked":false}]}]}`

test "a firing that was saved before color counted has the same heatwork, and is judged by color"
    with test_tabs {
  tab = open_tab("/")
  tab.store(:local, "logbook", before_color)
  tab.reload()
  expect text(tab, ".past td") == "Firing 1 | Old Faithful | 9:43 | 0 of 4 | "
  tab.click("Firing 1")
  expect tab.texts(css(".verdict"))
    == ["9.9", "9.7", "9.5", "9.3"].map(cone => "Mature but off color · cone {cone}")
}
