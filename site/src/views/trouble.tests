import test_tabs { BrowserTab, css, open_tab }
import ../player { click, open_at, sewn, tally, verdict }
import ../rules/model
import ../rules/pieces { Piece }
import ../rules/samples { played, saved_work }

with test_tabs

test "the trouble spot is shaded on request, with exactly the triangles that are short" {
  tab = open_tab("/")
  click(tab, 17.5, 11.4)
  click(tab, 17.5, 13.4)
  expect verdict(tab) == ["Dead end", "2 downward triangles must share only 1 free neighbor."]
  expect tab.count(css(".trouble")) == 0
  tab.click("Show the trouble spot")
  expect verdict(tab)[1] == "2 purple triangles must share only 1 free neighbor, shown in white."
  expect tab.texts(css(".pocket text")) == ["1", "2"] and tab.texts(css(".neighbors text")) == ["1"]

  // These are the three triangles of the bottom row.
  expect tab.attribute(css(".pocket polygon:first-of-type"), "points")
    == "220.0,658.2 200.0,623.5 240.0,623.5"
  expect tab.attribute(css(".neighbors polygon"), "points") == "240.0,623.5 260.0,658.2 220.0,658.2"
  expect tab.attribute(css(".pocket polygon:last-of-type"), "points")
    == "260.0,658.2 240.0,623.5 280.0,623.5"

  tab.click("Hide the trouble spot")
  expect tab.count(css(".trouble")) == 0
}

test "the next dead end isn't shaded until that's asked for too" {
  tab = open_tab("/")
  click(tab, 12.9, 8.0)
  tab.click("Show the trouble spot")
  expect tab.count(css(".pocket polygon")) == 1 and tab.count(css(".neighbors polygon")) == 0
  click(tab, 12.9, 8.0)
  expect tab.count(css(".trouble")) == 0
  click(tab, 12.9, 8.0)
  expect verdict(tab)[0] == "Dead end" and tab.count(css(".trouble")) == 0
}

test "the trouble spot stays shaded through more sewing, until the panel is left" {
  tab = open_tab("/")
  click(tab, 12.9, 8.0)
  tab.click("Show the trouble spot")
  click(tab, 16.5, 16.6)
  expect sewn(tab).sum() == 2 and tally(tab) == "1 dead end · 0 hints"
  expect tab.count(css(".trouble")) == 1
  expect verdict(tab)[1] == "One purple triangle has no free neighbor to pair with."
  tab.click("Left cuff")
  expect tab.count(css(".trouble")) == 1

  for piece in ["Collar", "Left cuff"] { tab.click(piece) }
  expect tab.count(css(".trouble")) == 0
  expect verdict(tab)[1] == "One downward triangle has no free neighbor to pair with."
}

// The triangles that are drawn in a group, each of which must have its own number in its middle.
fn numbered(tab: BrowserTab, group: Str, cloth: Set<Triangle>) -> List<Triangle> {
  by_points = Map.of(cloth.keys(), triangle => (plane.polygon(plane.points(triangle)), triangle))
  var triangles = List<Triangle>()
  for index, number in tab.texts(css("{group} text")) {
    points = tab.attribute(css("{group} polygon:nth-of-type({index + 1})"), "points")
    triangle = by_points[points else panic("a number has no triangle")]
    label = css("{group} text:nth-of-type({index + 1})")
    [x, y] = ["x", "y"].filter_map(axis => tab.attribute(label, axis)?.to_float())
      else panic("a number has no place")
    expect number == "{index + 1}" and plane.triangle_at(plane.Point { x, y }) == triangle
    triangles.push(triangle)
  }

  expect tab.count(css("{group} polygon")) == Set.of(triangles).size
  triangles
}

test "a large trouble spot is shaded and numbered in full, with just its free neighbors" {
  (piece, seed, size) = each(
    (Piece.right_cuff, 0, 6),
    (Piece.waist, 1, 13),
    (Piece.collar, 3, 15),
    (Piece.left_tail, 0, 18),
  )
  panel = played(piece, u32(seed), 3)
  tab = open_at(piece, saved_work(panel.diamonds))
  said = verdict(tab)
  tab.click("Show the trouble spot")
  (purple, white) =
    (numbered(tab, ".pocket", panel.cloth), numbered(tab, ".neighbors", panel.cloth))
  free = model.free(panel)
  expect purple.size == size and purple.all(triangle => free.has(triangle))
  expect white.size == size - 1 and Set.of(white) == model.beside(purple, free)

  way = if purple.all(triangle => triangle.is_up()) { "upward" } else { "downward" }
  shortage = "triangles must share only {size - 1} free neighbors"
  expect said == ["Dead end", "{size} {way} {shortage}."]
  expect verdict(tab) == ["Dead end", "{size} purple {shortage}, shown in white."]

  elsewhere = piece.cut().extent().filter(it => not purple.has(it) and not white.has(it))
  expect tab.attribute(css(".veil"), "d") == plane.area(elsewhere)
}
