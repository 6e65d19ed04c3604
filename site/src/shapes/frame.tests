import ../rules/samples { at }

test "a frame leaves a margin on every side" {
  expect Frame.showing([at(0, 2), at(1, 2)]).view_box() == "10.0 -10.0 60.0 89.3"
}

test "a pixel is found whether the spare room is at the sides, or above and below" {
  frame = Frame { left: 100.0, top: 200.0, width: 40.0, height: 20.0 }
  expect frame.point_at(Point { x: 60.0, y: 0.0 }, 200.0, 40.0).svg() == "100.0,200.0"
  expect frame.point_at(Point { x: 80.0, y: 120.0 }, 80.0, 200.0).svg() == "140.0,220.0"
}
