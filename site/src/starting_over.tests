// Start over always asks first, and clears only the panel that it asked about.
import test_tabs { open_tab }
import ./player { save_cuff_unheard, sewn, start_over_and_agree, tally, verdict }
import ./rules/samples { saved_work, solution }

with test_tabs

test "starting over asks first, and then clears the diamonds and the tally" {
  tab = open_tab("/")
  expect tab.is_disabled("Start over")
  for button in ["Hint", "Start over", "Cancel"] { tab.click(button) }
  expect sewn(tab) == [1, 0, 0]
  start_over_and_agree(tab)
  expect sewn(tab) == [0, 0, 0]
    and tally(tab) == "0 dead ends · 0 hints"
    and tab.is_disabled("Undo")
}

test "starting over asks even if the panel looks bare, since Redo or another tab may have work" {
  tab = open_tab("/")
  for button in ["Hint", "Undo", "Start over"] { tab.click(button) }
  expect tab.is_visible("Unpick it all")
  for button in ["Cancel", "Redo"] { tab.click(button) }
  expect sewn(tab) == [1, 0, 0]

  tab.click("Undo")
  save_cuff_unheard(tab, saved_work(solution(:left_cuff)))
  for button in ["Start over", "Cancel"] { tab.click(button) }
  tab.reload()
  expect verdict(tab)[0] == "Finished, with a star!"
}

test "going Back withdraws the question, so a yes can't start another panel over" {
  tab = open_tab("/?remnant=easy-9")
  for button in ["Hint", "Collar", "Hint", "Start over"] { tab.click(button) }
  expect tab.is_visible("Unpick it all")
  tab.back()
  expect not tab.is_visible("Unpick it all") and sewn(tab).sum() == 1
  tab.forward()
  expect sewn(tab).sum() == 1
}
