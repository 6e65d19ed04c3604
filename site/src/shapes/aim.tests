import ../rules/samples { at, diamond, hexagon }

test "a pointer aims across the nearest side" {
  wanted = diamond(1, 3, each(Lean.left, Lean.upright, Lean.right))
  point = plane.center(at(1, 3)).toward(plane.middle(wanted), 0.3)
  expect Aim.at(point)?.diamond(hexagon()) == wanted
}

test "if that side is taken, it aims across the next nearest" {
  var panel = hexagon()
  expect panel.sew(diamond(2, 3, :right))
  expect Aim.at(Point { x: 62.0, y: 67.0 })?.diamond(panel) == diamond(1, 3, :right)
  expect Aim.at(Point { x: 58.0, y: 67.0 })?.diamond(panel) == diamond(1, 3, :left)
}
