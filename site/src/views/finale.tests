import test_tabs { css, open_tab, wait }
import ../player {
  finish_by_hints, heading, open_with, open_with_finished, progress_with, start_over_and_agree,
  tally, verdict,
}
import ../rules/pieces { Piece }
import ../rules/samples { saved_work, solution }

with test_tabs

test "the last diamond brings out the whole coat, which then tilts" {
  set_time_limit(120s)
  var saved = progress_with(Piece.all)
  saved.works[:left_cuff] = saved_work(solution(:left_cuff)[1..])
  saved.works[:waist] = saved_work(solution(:waist), dead_ends: 3, hints: 1)
  tab = open_with(saved)
  tab.set_frame_rate(4)
  finish_by_hints(tab)

  // There's no Undo on this screen, so its key shouldn't work either.
  tab.press("ctrl+z")
  expect heading(tab) == "The whole coat" and tally(tab) == "3 dead ends · 2 hints"
  expect tab.texts(css(".score")) == ["10 of 10 panels sewn · 8 stars"]

  // The ten charts have 1,014 triangles of cloth, 32 patches and 8 buttons.
  expect verdict(tab)[1].starts_with("You sewed 507 diamonds")
    and tab.count(css("#whole-coat .silk")) == 507
  wait(4s)
  expect tab.count(css("#whole-coat")) == 0 and tab.count(css(".of-silk")) == 507
  expect tab.count(css(".of-patch")) == 32 and tab.count(css(".of-pearl")) == 24
}

test "a panel of the finished coat can be opened, and leads back to the whole" {
  tab = open_with_finished(Piece.all)
  expect heading(tab) == "The whole coat"
  tab.click("Left cuff, starred")
  expect heading(tab) == "Left cuff" and verdict(tab)[0] == "Finished, with a star!"
  tab.click("See the whole coat")
  expect heading(tab) == "The whole coat"
}

test "the whole coat is put away if another tab unpicks some of it" {
  tab = open_with_finished(Piece.all)
  other = open_tab("/")
  other.click("Collar, starred")
  start_over_and_agree(other)
  expect heading(tab) == "Left cuff"
}
