import json
import test_tabs { BrowserTab, css, open_tab, role }

import ../potter { add_glaze, delete_glaze, fill_glaze, stack, text }

with test_tabs

fn listed(tab: BrowserTab) -> Text { text(tab, ".my-glazes td") }

fn open_with(count: Int) -> BrowserTab {
  tab = open_tab("/")
  tab.store(:local, "glazes", json.encode(recipes.numbered(count)))
  tab
}

test "a glaze is added, kept through a reload, edited and deleted" {
  tab = open_tab("/")
  tab.click("Add a glaze")
  tab.type("Color", "#12ab34")
  fill_glaze(tab, " Clear ", "eight", "twelve", "oxidation")
  stack(tab, "Clear", shelves: ["Bottom"])
  tab.reload()
  expect listed(tab) == "Clear | cone 8–12 | Oxidation | "
  expect tab.count(css(`figure .pot.mine[style*="#12ab34"]`)) == 4
  expect tab.count(css(".blotches")) == 0

  tab.click("Edit Clear")
  expect ["Name", "First cone", "Last cone", "Flame that it needs", "Color"].map(
    it => tab.value(it)
  ) == ["Clear", "eight", "twelve", "oxidation", "#12ab34"]
  fill_glaze(tab, "Clearer", "nine", "twelve", "either")
  expect listed(tab) == "Clearer | cone 9–12 | Either flame | "

  tab.click("Delete Clearer")
  tab.click("Keep it")
  expect tab.count(css("figure .pot.mine")) == 4
  delete_glaze(tab, "Clearer")
  expect listed(tab) == "" and tab.value("Bottom glaze") == "shino"
}

test "a glaze that's refused gets a reason, and keeps its typing" {
  range = "The last cone has to be higher than the first, and both from 5 to 13."
  (name, from, to, why) = each(
    ("   ", "five", "six", "Give the glaze a name."),
    ("abcdefghijklmnopqrstuvwxy", "five", "six", "A name can have at most 24 characters."),
    (" SHINO ", "five", "six", "There’s already a glaze called Shino."),
    ("Ash", "ten", "ten", range),
    ("Ash", "eleven", "nine", range),
  )
  tab = open_tab("/")
  add_glaze(tab, name, from, to, "reduction")
  expect text(tab, "form .alert") == why and tab.stored(:local, "glazes") is none
  expect tab.value("Name") == name and tab.value("Flame that it needs") == "reduction"
  expect tab.value("First cone") == from and tab.value("Last cone") == to
  tab.click("Cancel")
  tab.click("Add a glaze")
  expect tab.value("Name") == "" and text(tab, "form .alert") == ""
}

test "a 21st glaze is refused, but one of the 20 can be edited under its own name" {
  tab = open_with(20)
  add_glaze(tab, "One more", "five", "six", "either")
  expect text(tab, "form .alert") == "You can keep 20 glazes. Delete one to make room."
  expect tab.value("Name") == "One more"
  tab.click("Cancel")
  tab.click("Edit Glaze 20")
  fill_glaze(tab, "Glaze 20", "seven", "nine", "either")
  expect listed(tab).ends_with("Glaze 20 | cone 7–9 | Either flame | ")
  expect tab.is_visible("My glazes, 20 of 20")
}

test "two tabs with the form open can't both take a name, or the last place" {
  (name, why) = each(
    ("ASH", "There’s already a glaze called Ash."),
    ("Oak", "You can keep 20 glazes. Delete one to make room."),
  )
  (first, second) = (open_with(19), open_tab("/"))
  first.click("Add a glaze")
  second.click("Add a glaze")
  fill_glaze(first, "Ash", "five", "six", "either")
  fill_glaze(second, name, "five", "six", "either")
  expect text(second, "form .alert") == why
  second.click("Cancel")
  expect listed(second) == listed(first) and listed(first).contains("Ash")
}

test "saving an edit brings back a glaze that another tab has deleted meanwhile" {
  (first, second) = (open_with(1), open_tab("/"))
  first.click("Edit Glaze 1")
  delete_glaze(second, "Glaze 1")
  fill_glaze(first, "Glaze 1", "six", "nine", "either")
  expect listed(second) == "Glaze 1 | cone 6–9 | Either flame | "
}

test "a name of 24 wide letters fits a phone, on every screen" {
  set_time_limit(120s)

  (tab, name) = (open_tab("/"), "W".repeat(24))
  tab.resize(360, 740)
  add_glaze(tab, name, "eleven", "thirteen", "oxidation")
  stack(tab, name)
  add_glaze(tab, name, "five", "six", "either")
  expect text(tab, "form .alert").contains(name)
    and not tab.overflows_horizontally(css("dialog[open]"))
  tab.click("Cancel")
  for button in [
    "Edit {name}",
    "Cancel",
    "Delete {name}",
    "Keep it",
    "Skip to red heat",
    "Shut off",
    "Shut off anyway",
    "Let it cool, and unload",
    "Load another kiln",
  ] {
    tab.click(button)
    expect not tab.overflows_horizontally(css("html"))
    if tab.count(css("dialog[open]")) > 0 {
      expect not tab.overflows_horizontally(css("dialog[open]"))
    }
  }
}
