import ../rules/samples { at, diamond }

test "triangles are drawn pointing the way that they say" {
  expect polygon(points(at(0, 2))) == "40.0,0.0 60.0,34.6 20.0,34.6"
  expect polygon(points(at(1, 2))) == "40.0,69.3 20.0,34.6 60.0,34.6"
}

test "a diamond's middle is on the side that its halves share" {
  expect middle(diamond(0, 2, :upright)).svg() == "40.0,34.6"
  expect middle(diamond(0, 2, :right)).svg() == "50.0,17.3"
}

test "an outline leaves out the sides inside it" {
  expect outline([at(0, 2), at(1, 2)]).bytes.count(byte => byte == 'M') == 4
}

test "a point is found in its triangle, even close to a corner" {
  triangle = at(3, each(5, 6))
  for corner in points(triangle) {
    expect triangle_at(corner.toward(center(triangle), 0.02)) == triangle
  }

  expect triangle_at(Point { x: 50.0, y: -1.0 }) is none
}
