import random
import test_tabs { css, open_tab }
import ../player { open_at, sewn }
import ../rules/grid { Diamond }
import ../rules/hint { take_hint }
import ../rules/panel { Panel }
import ../rules/pieces { Piece }
import ../rules/samples { finished, saved_work, solution }

// Row by row, the left cuff's upward triangles outnumber the downward ones by 0, 1, 1, 0, 0, -1 and
// -1. So 0, 1, 2, 2, 2 and 1 upright diamonds cross the lines between its rows. Its downward
// triangles' columns add up to 4 more than the upward ones', so it has 4 more gold than teal.
test "the basket counts each color as it's sewn" with test_tabs {
  tab = open_tab("/")
  tab.click("Hint")
  expect tab.texts(css(".basket li")) == ["1 of 5 teal", "0 of 8 crimson", "0 of 9 gold"]
}

test "different ways of finishing take the same numbers of each color" {
  var panel = Panel(Piece.left_cuff.cut().cloth), rng = random.new(each(0..8))
  for triangle in rng.sample(panel.cloth.keys(), 20) {
    _ = panel.sew(Diamond.leaning(triangle, Lean.all[rng.below(3)]) else continue)
  }

  while not panel.is_finished() { _ = take_hint(edit panel) }
  for lean in Lean.all {
    expect count(panel.diamonds, lean) == count(solution(:left_cuff), lean)
  }
}

test "on every piece, the basket is used up exactly by some other way of finishing" with test_tabs {
  set_time_limit(120s)
  piece = Piece.all[each(0..Piece.all.size)]
  diamonds = finished(piece, 1).diamonds
  expect Set.of(diamonds) != Set.of(solution(piece))
  tab = open_at(piece, saved_work(diamonds))
  [teal, crimson, gold] = sewn(tab) else panic("there are three colors")
  expect tab.texts(css(".basket li"))
    == ["{teal} of {teal} teal", "{crimson} of {crimson} crimson", "{gold} of {gold} gold"]
}
