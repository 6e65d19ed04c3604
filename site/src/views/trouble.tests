import test_tabs { BrowserTab, css }
import ../player { open_at, sewn, verdict }
import ../rules/model
import ../rules/pieces { Piece }
import ../rules/samples { muddled, played, saved_work }

with test_tabs

// The triangles that are drawn in a group, each of which must have its own number in its middle.
fn numbered(tab: BrowserTab, group: Str, cloth: Set<Triangle>) -> List<Triangle> {
  by_points = Map.of(cloth.keys(), triangle => (plane.polygon(plane.points(triangle)), triangle))
  var triangles = List<Triangle>()
  for index, number in tab.texts(css("{group} text")) {
    points = tab.attribute(css("{group} polygon:nth-of-type({index + 1})"), "points")
    triangle = by_points[points else panic("a number has no triangle")]
    label = css("{group} text:nth-of-type({index + 1})")
    [x, y] = ["x", "y"].filter_map(axis => tab.attribute(label, axis)?.to_float())
      else panic("a number has no place")
    expect number == "{index + 1}" and plane.triangle_at(plane.Point { x, y }) == triangle
    triangles.push(triangle)
  }

  expect tab.count(css("{group} polygon")) == Set.of(triangles).size
  triangles
}

test "a large trouble spot is shaded and numbered in full, with just its free neighbors" {
  (piece, seed, size) = each(
    (Piece.right_cuff, 0, 6),
    (Piece.waist, 1, 13),
    (Piece.collar, 3, 15),
    (Piece.left_tail, 0, 18),
  )
  panel = played(piece, u32(seed), 3)
  tab = open_at(piece, saved_work(panel.diamonds))
  said = verdict(tab)
  tab.click("Show the trouble spot")
  (purple, white) =
    (numbered(tab, ".pocket", panel.cloth), numbered(tab, ".neighbors", panel.cloth))
  free = model.free(panel)
  expect purple.size == size and purple.all(triangle => free.has(triangle))
  expect white.size == size - 1 and Set.of(white) == model.beside(purple, free)

  way = if purple.all(triangle => triangle.is_up()) { "upward" } else { "downward" }
  shortage = "triangles must share only {size - 1} free neighbors"
  expect said == ["Dead end", "{size} {way} {shortage}."]
  expect verdict(tab) == ["Dead end", "{size} purple {shortage}, shown in white."]

  elsewhere = piece.cut().extent().filter(it => not purple.has(it) and not white.has(it))
  expect tab.attribute(css(".veil"), "d") == plane.area(elsewhere)
}

test "one hint clears several mistakes, and marks and counts each of them" {
  panel = muddled(:right_tail, 40)
  tab = open_at(:right_tail, saved_work(panel.diamonds))
  for button in ["Show the trouble spot", "Hint"] { tab.click(button) }
  gone = panel.diamonds.size - sewn(tab).sum()
  expect 1 < gone < panel.diamonds.size
  expect tab.count(css(".unpicked")) == gone and tab.count(css(".trouble")) == 0
  expect verdict(tab) == [
    "Can be finished, with {panel.cloth.size / 2 - sewn(tab).sum()} diamonds to go",
    "The hint unpicked {gone} diamonds that stood in the way.",
  ]
}
