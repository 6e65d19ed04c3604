import test_tabs { css, open_tab }
import ../player { sewn }

with test_tabs

test "the help shows a real dead end and a finished hexagon, and takes the keys while it's open" {
  tab = open_tab("/")
  tab.click("How to play")
  expect tab.count(css(".help .pocket text")) == 3 and tab.count(css(".help .neighbors text")) == 2
  expect tab.count(css(".help figure:last-child .silk")) == 12
  expect tab.has_text(css(".help"), "999 more panels in each of three grades")
  expect tab.has_text(css(".help"), "switch “Pins” on") and tab.has_text(css(".help"), "P pins")
  tab.press("h")
  tab.click("Back to the coat")
  expect tab.count(css(".help")) == 0 and sewn(tab) == [0, 0, 0]
}

test "the help names the keys on a laptop that's zoomed to twice the size" {
  tab = open_tab("/")
  tab.resize(640, 400)
  tab.click("How to play")
  expect tab.has_text(css(".help"), "R turns the diamond")
}
