import ../rules/pieces { Piece }
import ../rules/samples { at, diamond, hexagon }

test "a pointer aims across the nearest side" {
  wanted = diamond(1, 3, each(Lean.left, Lean.upright, Lean.right))
  point = plane.center(at(1, 3)).toward(plane.middle(wanted), 0.3)
  expect Aim.at(point)?.diamond(hexagon()) == wanted
}

test "if the nearest side is taken, a pointer aims across the next nearest" {
  var panel = hexagon()
  expect panel.sew(diamond(2, 3, :right))
  expect Aim.at(Point { x: 62.0, y: 67.0 })?.diamond(panel) == diamond(1, 3, :right)
  expect Aim.at(Point { x: 58.0, y: 67.0 })?.diamond(panel) == diamond(1, 3, :left)
}

test "turning goes round the diamonds that fit" {
  (panel, first) = (hexagon(), Aim.on(at(0, 2)))
  expect first.diamond(panel) == diamond(0, 2, :upright)
  expect first.turned(panel).diamond(panel) == diamond(0, 2, :right)
  expect first.turned(panel).turned(panel).diamond(panel) == diamond(0, 2, :upright)
}

test "the arrow keys can reach every triangle of every piece" {
  for piece in Piece.all {
    panel = Panel(piece.cut().cloth)
    var reached = Set.of([panel.cloth.key_at(0)]), visited = 0
    while visited < reached.size {
      from = Aim.on(reached.key_at(visited))
      for (rows, columns) in [(0, 1), (0, -1), (1, 0), (-1, 0)] {
        reached.add(from.moved(rows, columns, panel).triangle)
      }

      visited += 1
    }

    expect reached == panel.cloth
  }
}
