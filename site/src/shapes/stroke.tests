import ../rules/samples { at, diamond, hexagon }

test "one fast move along a row pairs every triangle on the way" {
  var stroke = Stroke(0, Point { x: 20.0, y: 52.0 })
  sewn = stroke.move_to(Point { x: 100.0, y: 52.0 }, hexagon())
  expect sewn == [diamond(1, 1, :right), diamond(1, 3, :right)] and not stroke.is_tap
}

test "a stroke down a column isn't led astray where it just misses a corner" {
  var stroke = Stroke(0, Point { x: 84.0, y: 23.0 })
  sewn = stroke.move_to(Point { x: 84.0, y: 115.0 }, hexagon())
  expect sewn == [diamond(0, 4, :upright), diamond(2, 4, :upright)]
}

test "a wobble over a line is still a tap" {
  var stroke = Stroke(0, Point { x: 28.0, y: 52.0 })
  expect stroke.move_to(Point { x: 33.0, y: 52.0 }, hexagon()).is_empty() and stroke.is_tap
}
