// How far Undo and Redo reach, and what ends them.
import test_tabs { open_tab }
import ./player { heading, sewn }

with test_tabs

test "undo and redo step through the moves, and a new move ends the redoing" {
  tab = open_tab("/")
  expect tab.is_disabled("Undo") and tab.is_disabled("Redo")
  for button in ["Hint", "Hint", "Undo", "Undo"] { tab.click(button) }
  expect sewn(tab) == [0, 0, 0] and tab.is_disabled("Undo")
  tab.click("Redo")
  expect sewn(tab) == [1, 0, 0]
  tab.click("Hint")
  expect tab.is_disabled("Redo")
}

test "Undo doesn't reach into another panel, but outlasts a press on the same one" {
  tab = open_tab("/")
  for button in ["Hint", "Left cuff"] { tab.click(button) }
  expect tab.is_enabled("Undo")
  tab.press_in("Collar", "enter")
  expect heading(tab) == "Collar" and tab.is_disabled("Undo")
}
