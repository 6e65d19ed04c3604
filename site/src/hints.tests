// What a hint sews, unpicks, marks and says. pins.tests has how it treats pins.
import test_tabs { css, open_tab }
import ./player { click, finish_by_hints, open_at, sewn, start_over_and_agree, tally, verdict }
import ./rules/samples { muddled, saved_work }

with test_tabs

test "a hint sews one diamond and says why, and hints alone finish the panel" {
  tab = open_tab("/")
  tab.click("Hint")
  expect verdict(tab) == [
    "Can be finished, with 21 diamonds to go",
    "The hint sewed a triangle that had only one free neighbor left.",
  ]
  expect tab.attribute(css(".hinted"), "transform") == "translate(150.0,433.0) rotate(-60)"
  finish_by_hints(tab)
  expect verdict(tab)[0] == "Finished!" and tally(tab) == "0 dead ends · 22 hints"
}

test "at a dead end, a hint unpicks the mistake and not the good diamond after it" {
  tab = open_tab("/")
  click(tab, 12.9, 8.0)
  click(tab, 16.5, 16.6)
  expect sewn(tab) == [0, 1, 1] and tally(tab) == "1 dead end · 0 hints"
  tab.click("Hint")
  expect sewn(tab) == [0, 0, 1]
  expect verdict(tab) == [
    "Can be finished, with 21 diamonds to go",
    "The hint unpicked 1 diamond that stood in the way.",
  ]
  expect tab.attribute(css(".unpicked"), "transform") == "translate(160.0,450.3) rotate(0)"

  tab.click("Undo")
  expect verdict(tab)[0] == "Dead end" and tab.count(css(".unpicked")) == 0
  expect tally(tab) == "1 dead end · 1 hint"
}

test "one hint clears several mistakes, and marks and counts each of them" {
  panel = muddled(:right_tail, 40)
  tab = open_at(:right_tail, saved_work(panel.diamonds))
  for button in ["Show the trouble spot", "Hint"] { tab.click(button) }
  gone = panel.diamonds.size - sewn(tab).sum()
  expect 1 < gone < panel.diamonds.size
  expect tab.count(css(".unpicked")) == gone and tab.count(css(".trouble")) == 0
  expect verdict(tab) == [
    "Can be finished, with {panel.cloth.size / 2 - sewn(tab).sum()} diamonds to go",
    "The hint unpicked {gone} diamonds that stood in the way.",
  ]
}

test "a hint's marks go with a change of panel, a fresh start or another tab's move" {
  tab = open_tab("/")
  tab.click("Hint")
  expect tab.count(css(".hinted")) == 1
  match each(0..3) {
    0 => tab.click("Collar")
    1 => start_over_and_agree(tab)
    else => open_tab("/").click("Hint")
  }

  expect tab.count(css(".hinted")) == 0
}
