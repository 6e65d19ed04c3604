import test_tabs { BoundingBox, BrowserTab, css, open_tab, wait }
import ../player { finish_by_hints, open_with_finished, sewn, tally }

with test_tabs

fn faces(tab: BrowserTab) -> List<Int> {
  ["left", "upright", "right"].map(lean => tab.count(css("#relief .of-silk.lean-{lean}")))
}

test "a finished panel tilts into cubes with a face for each diamond, and can be laid flat" {
  tab = open_tab("/")
  tab.set_frame_rate(10)
  finish_by_hints(tab)
  wait(3s)
  tilted = faces(tab)
  expect tilted.sum() == 22 and tab.count(css("#board")) == 0
  expect tab.count(css(".of-patch")) == 1 and tab.count(css(".of-pearl")) == 3

  tab.click("Lay it flat")
  wait(2s)
  expect sewn(tab) == tilted and tab.count(css("#relief")) == 0
  tab.click("Tilt it")
  wait(3s)
  expect faces(tab) == tilted
}

test "leaving in the middle of the tilt brings back flat cloth at once" {
  tab = open_tab("/")
  tab.set_frame_rate(10)
  finish_by_hints(tab)
  wait(1500ms)
  expect tab.count(css("#relief")) == 1
  tab.click(each("Undo", "Next panel"))
  expect tab.count(css("#relief")) == 0 and tab.count(css("#board")) == 1
}

test "a panel that was laid flat tilts again when it's finished again" {
  tab = open_tab("/")
  finish_by_hints(tab)
  for button in ["Lay it flat", "Undo", "Redo"] { tab.click(button) }
  expect tab.is_visible("Lay it flat")
}

test "a panel that was laid flat stays so when it's picked again, until it's left" {
  set_time_limit(120s)
  tab = open_tab("/")
  tab.set_frame_rate(4)
  finish_by_hints(tab)
  expect tally(tab) == "0 dead ends · 22 hints"
  for button in ["Lay it flat", "Left cuff, sewn"] { tab.click(button) }
  wait(4s)
  expect tab.count(css("#relief")) == 0
  expect tab.texts(css(".verdict button")) == ["Tilt it", "Next panel"]

  for piece in ["Collar", "Left cuff, sewn"] { tab.click(piece) }
  wait(4s)
  expect tab.count(css("#relief")) == 1
  expect tab.texts(css(".verdict button")) == ["Lay it flat", "Next panel"]
}

test "with reduced motion the cubes appear at once, and keys and drags turn them" {
  tab = open_with_finished([:collar])
  tab.set_reduced_motion(true)
  tab.click("Collar, starred")
  last_face = css("#relief .sheet:last-of-type")
  at_rest = tab.attribute(last_face, "transform")
  tab.press_in(css("#relief"), "left")
  expect tab.attribute(last_face, "transform") != at_rest
  tab.press_in(css("#relief"), "right")
  tab.hover(css("#relief"))
  expect tab.attribute(last_face, "transform") == at_rest
  tab.drag(css("#relief"), css(".verdict"))
  expect tab.attribute(last_face, "transform") != at_rest
}

test "the cubes fade in exactly over the diamonds that they stand for" {
  tab = open_with_finished([:right_cuff])
  tab.set_frame_rate(10)
  tab.click("Right cuff, starred")
  wait(500ms)
  for lean in ["left", "upright", "right"] {
    diamonds = tab.bounding_boxes(css("#board .silk.lean-{lean} .dye"))
    squares = tab.bounding_boxes(css("#relief .of-silk.lean-{lean}"))
    expect diamonds.size == squares.size and not diamonds.is_empty()
    expect diamonds.all(diamond => squares.any(square => have_same_center(diamond, square)))
  }
}

fn have_same_center(a: BoundingBox, b: BoundingBox) -> Bool {
  (a.x - b.x + (a.width - b.width) / 2.0).hypot(a.y - b.y + (a.height - b.height) / 2.0) < 1.0
}
