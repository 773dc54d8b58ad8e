import json
import test_tabs { BrowserTab, css, open_tab }

import ../potter { add_glaze, delete_glaze, fill_glaze, stack, text }

with test_tabs

fn listed(tab: BrowserTab) -> Text { text(tab, ".my-glazes td") }

fn open_with(count: Int) -> BrowserTab {
  tab = open_tab("/")
  tab.store(:local, "glazes", json.encode(recipes.numbered(count)))
  tab
}

test "a glaze is added, kept through a reload, edited and deleted" {
  tab = open_tab("/")
  tab.click("Add a glaze")
  tab.type("Color", "#12ab34")
  fill_glaze(tab, " Clear ", "eight", "twelve", "oxidation")
  stack(tab, "Clear", shelves: ["Bottom"])
  tab.reload()
  expect listed(tab) == "Clear | cone 8–12 | Oxidation | "
  expect tab.count(css(`figure .pot.mine[style*="#12ab34"]`)) == 4
  expect tab.count(css(".blotches")) == 0

  tab.click("Edit Clear")
  expect ["Name", "First cone", "Last cone", "Flame that it needs", "Color"].map(
    it => tab.value(it)
  ) == ["Clear", "eight", "twelve", "oxidation", "#12ab34"]
  fill_glaze(tab, "Clearer", "nine", "twelve", "either")
  expect listed(tab) == "Clearer | cone 9–12 | Either flame | "

  tab.click("Delete Clearer")
  tab.click("Keep it")
  expect tab.count(css("figure .pot.mine")) == 4
  delete_glaze(tab, "Clearer")
  expect listed(tab) == "" and tab.value("Bottom glaze") == "shino"
}

test "a glaze that's refused gets a reason, and keeps its typing" {
  range = "The last cone has to be higher than the first, and both from 5 to 13."
  (name, from, to, why) = each(
    ("   ", "five", "six", "Give the glaze a name."),
    ("abcdefghijklmnopqrstuvwxy", "five", "six", "A name can have at most 24 characters."),
    (" SHINO ", "five", "six", "There’s already a glaze called Shino."),
    ("Ash", "ten", "ten", range),
    ("Ash", "eleven", "nine", range),
  )
  tab = open_tab("/")
  add_glaze(tab, name, from, to, "reduction")
  expect text(tab, "form .alert") == why and tab.stored(:local, "glazes") is none
  expect tab.value("Name") == name and tab.value("Flame that it needs") == "reduction"
  expect tab.value("First cone") == from and tab.value("Last cone") == to
  tab.click("Cancel")
  tab.click("Add a glaze")
  expect tab.value("Name") == "" and text(tab, "form .alert") == ""
}

test "a 21st glaze is refused, but one of the 20 can be edited under its own name" {
  tab = open_with(20)
  add_glaze(tab, "One more", "five", "six", "either")
  expect text(tab, "form .alert") == "You can keep 20 glazes. Delete one to make room."
  expect tab.value("Name") == "One more"
  tab.click("Cancel")
  tab.click("Edit Glaze 20")
  fill_glaze(tab, "Glaze 20", "seven", "nine", "either")
  expect listed(tab).ends_with("Glaze 20 | cone 7–9 | Either flame | ")
  expect tab.is_visible("My glazes, 20 of 20")
}

test "two tabs with the form open can't both take a name, or the last place" {
  (name, why) = each(
    ("ASH", "There’s already a glaze called Ash."),
    ("Oak", "You can keep 20 glazes. Delete one to make room."),
  )
  (first, second) = (open_with(19), open_tab("/"))
  first.click("Add a glaze")
  second.click("Add a glaze")
  fill_glaze(first, "Ash", "five", "six", "either")
  fill_glaze(second, name, "five", "six", "either")
  expect text(second, "form .alert") == why
  second.click("Cancel")
  expect listed(second) == listed(first) and listed(first).contains("Ash")
}

test "saving an edit brings back a glaze that another tab has deleted meanwhile" {
  (first, second) = (open_with(1), open_tab("/"))
  first.click("Edit Glaze 1")
  delete_glaze(second, "Glaze 1")
  fill_glaze(first, "Glaze 1", "six", "nine", "either")
  expect listed(second) == "Glaze 1 | cone 6–9 | Either flame | "
}

test "a name of 24 wide letters fits a phone, on every screen" {
  set_time_limit(120s)

  (tab, name) = (open_tab("/"), "W".repeat(24))
  tab.resize(360, 740)
  add_glaze(tab, name, "eleven", "thirteen", "oxidation")
  stack(tab, name)
  add_glaze(tab, name, "five", "six", "either")
  expect text(tab, "form .alert").contains(name)
    and not tab.overflows_horizontally(css("dialog[open]"))
  tab.click("Cancel")
  for button in [
    "Edit {name}",
    "Cancel",
    "Delete {name}",
    "Keep it",
    "Skip to red heat",
    "Shut off",
    "Shut off anyway",
    "Let it cool, and unload",
    "Load another kiln",
  ] {
    tab.click(button)
    expect not tab.overflows_horizontally(css("html"))
    if tab.count(css("dialog[open]")) > 0 {
      expect not tab.overflows_horizontally(css("dialog[open]"))
    }
  }
}

test "a name that only spaces or invisible characters set apart is refused, and keeps its typing" {
  (name, why) = each(
    ("Wood  ash", "There’s already a glaze called Wood ash."),
    ("Copper\u{a0}red", "There’s already a glaze called Copper red."),
    ("shino\u{200b}", "There’s already a glaze called Shino."),
    ("\u{200b}", "Give the glaze a name."),
    ("blue   ash", "There’s already a glaze called Blue ash."),
  )
  tab = open_tab("/")
  add_glaze(tab, "Woodash", "five", "six", "either")
  add_glaze(tab, "Blue ash", "five", "six", "either")
  add_glaze(tab, name, "five", "six", "either")
  expect text(tab, "form .alert") == why and tab.value("Name") == name
  tab.click("Cancel")
  expect tab.texts(css(".my-glazes .name")) == ["Woodash", "Blue ash"]
}

// This is what the page saved before it refused such names.
const two_spaces = `{"id":"6a3bb0b6","name":"Wood  ash","from":"eight","to":"twelve",`
  + `"flame":"reduction","color":"#3a6ea5"}`

const unseen = `{"id":"6710f3b8","name":"\u200b","from":"five","to":"six",`
  + `"flame":"either","color":"#3a6ea5"}`

const clear = `{"id":"020cb5d4","name":"Clear","from":"nine","to":"eleven",`
  + `"flame":"either","color":"#3a6ea5"}`

const firing_of_both = `{"entries":[{"number":1,"script":{"setup":{"model":"faithful",`
  + `"seed":775145,"load":[{"mine":`
  + two_spaces
  + `},"copper_red","celadon",{"mine":`
  + unseen
  + `}],"my_kiln":{"gap":0,"error":0}},"steps":[{"wait":120},`
  + `{"adjust":{"gas":45,"air":32,"damper":50}},{"wait":120},`
  + `{"adjust":{"gas":60,"air":50,"damper":50}},{"wait":60},`
  + `{"adjust":{"gas":66,"air":50,"damper":50}},{"wait":45},`
  + `{"adjust":{"gas":66,"air":58,"damper":50}},{"wait":180},"shut_off",{"wait":1138}]},`
  + `"shut_off_at":525,"finishes":[{"fate":"mature","is_reduced":true,"is_cracked":false},`
  + `{"fate":"mature","is_reduced":true,"is_cracked":false},`
  + `{"fate":"mature","is_reduced":true,"is_cracked":false},`
  + `{"fate":"overfired","is_reduced":true,"is_cracked":false}]}]}`

fn open_with_old_names() -> BrowserTab {
  tab = open_tab("/")
  tab.store(:local, "glazes", `{"all":[` + [two_spaces, unseen, clear].join(",") + `]}`)
  tab.store(:local, "logbook", firing_of_both)
  tab.reload()
  expect tab.texts(css(".my-glazes .name")) == ["Wood ash", "\u{200b}", "Clear"]
  tab
}

test "glazes that were saved under such names can be fired, and their firing opens as it was" {
  tab = open_with_old_names()
  tab.type("Upper glaze", "6a3bb0b6")
  tab.type("Lower glaze", "6710f3b8")
  potter.light(tab)
  potter.unload(tab)
  expect tab.texts(css(".outcome h3"))[1..3]
    == ["Upper Wood ash, cone 8–12", "Lower \u{200b}, cone 5–6"]
  tab.click("Load another kiln")
  tab.click("Firing 1")
  expect tab.texts(css(".verdict"))
    == ["Mature · cone 9.5", "Mature · cone 9.3", "Mature · cone 9.0", "Overfired · cone 8.6"]
}

test "each can be renamed or deleted while the other is still there" {
  (one, other) = each(("Wood ash", "\u{200b}"), ("\u{200b}", "Wood ash"))
  tab = open_with_old_names()
  if each(true, false) {
    tab.click("Edit {one}")
    fill_glaze(tab, "Oak", "eight", "twelve", "reduction")
    expect tab.texts(css(".my-glazes .name")).sorted() == ["Clear", "Oak", other]
  } else {
    delete_glaze(tab, one)
    expect tab.texts(css(".my-glazes .name")).sorted() == ["Clear", other]
  }
}

test "an older glaze whose name is now taken needs a new one before an edit is saved" {
  tab = open_with_old_names()
  tab.click("Edit Wood ash")
  tab.type("Last cone", "eleven")
  tab.click("Save")
  expect text(tab, "form .alert") == "There’s already a glaze called Wood ash."
  tab.type("Name", "Oak ash")
  tab.click("Save")
  expect listed(tab).contains("Oak ash | cone 8–11 | Reduction")
}

test "a letter that only looks like another makes a new name, and extra spaces count toward 24" {
  (tab, with_cyrillic_a) = (open_tab("/"), "Wood \u{430}sh")
  add_glaze(tab, with_cyrillic_a, "five", "six", "either")
  expect tab.texts(css(".my-glazes .name")) == [with_cyrillic_a]
  add_glaze(tab, "a{" ".repeat(23)}b", "five", "six", "either")
  expect text(tab, "form .alert") == "A name can have at most 24 characters."
}
