import test_tabs { open_tab }

import ../potter { text }

test "the Guide tells of cracks, of valves under a finger, and of names" with test_tabs {
  tab = open_tab("/")
  tab.click("Guide")
  expect text(tab, "dialog[open]").contains(
    each(
      "whenever it returns after two minutes or more without it",
      "After 20 minutes of such a climb, the advice says that the pots have probably cracked",
      "A swipe that scrolls leaves it alone.",
      "extra spaces or invisible characters",
    )
  )
}
