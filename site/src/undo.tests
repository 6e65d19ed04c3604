// How far Undo and Redo reach, and what ends them. test/undo-limit.mjs goes back 1,000 moves.
import test_tabs { css, open_tab }
import ./player { heading, sewn }

with test_tabs

test "undo and redo step through the moves, and a new move ends the redoing" {
  tab = open_tab("/")
  expect tab.is_disabled("Undo") and tab.is_disabled("Redo")
  for button in ["Hint", "Hint", "Undo", "Undo"] { tab.click(button) }
  expect sewn(tab) == [0, 0, 0] and tab.is_disabled("Undo")
  tab.click("Redo")
  expect sewn(tab) == [1, 0, 0]
  tab.click("Hint")
  expect tab.is_disabled("Redo")
}

test "Undo doesn't reach into another panel, but outlasts a press on the same one" {
  tab = open_tab("/")
  for button in ["Hint", "Left cuff"] { tab.click(button) }
  expect tab.is_enabled("Undo")
  tab.press_in("Collar", "enter")
  expect heading(tab) == "Collar" and tab.is_disabled("Undo")
}

test "Undo and a hint's marks don't follow Back or Forward between a remnant and the coat" {
  tab = open_tab("/?remnant=easy-9")
  for button in ["Hint", "Hint", "Left cuff"] { tab.click(button) }
  expect heading(tab) == "Left cuff" and tab.address() == "/" and tab.is_disabled("Undo")
  tab.click("Hint")
  tab.back()
  expect heading(tab) == "Easy remnant 9" and sewn(tab).sum() == 2
  expect tab.is_disabled("Undo") and tab.count(css(".hinted")) == 0
  tab.forward()
  expect heading(tab) == "Left cuff" and sewn(tab).sum() == 1
}
