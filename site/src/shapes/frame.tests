import ../rules/samples { at }

test "a frame leaves a margin on every side" {
  expect Frame.showing([at(0, 2), at(1, 2)]).view_box() == "10.0 -10.0 60.0 89.3"
}
