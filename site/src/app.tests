import test_tabs { css, open_tab, role, wait }

with test_tabs

test "the clock runs at the chosen speed, and stops when it's paused" {
  tab = open_tab("/")
  tab.click("Run")
  wait(2050ms)
  tab.click("Pause")
  wait(5s)
  expect tab.texts(role(:timer)) == ["0:20"]
  tab.click("slow")
  tab.click("Run")
  wait(2050ms)
  expect tab.texts(role(:timer)) == ["0:24"]
}

// The kiln heads for 20 + 570 / 0.637 °C, and covers 0.455% of the way each minute.
test "the thermometer shows the reading and the climb" {
  tab = open_tab("/")
  tab.click("+10 min")
  expect tab.texts(css(".reading")) == ["60 °C"] and tab.texts(css(".rate")) == ["rising 240 °C/h"]
}

test "each valve changes the flame, and leaves the others alone" {
  tab = open_tab("/")
  tab.type("Gas", "60")
  expect tab.texts(css(".atmosphere strong")) == ["Smoky"]
  tab.type("Air", "50")
  expect tab.texts(css(".atmosphere strong")) == ["Neutral"]
  tab.type("Damper", "30")
  expect tab.texts(css(".atmosphere strong")) == ["Reducing"]
  expect tab.texts(css(".opening")) == ["60%", "50%", "30%"]
  expect tab.attribute(css(".damper"), "transform") == "translate(6 0)"
}
