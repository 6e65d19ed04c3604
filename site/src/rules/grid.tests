import ./samples { at }

test "an upward triangle has a neighbor below it, and a downward one has one above" {
  expect at(2, 4).neighbors() == [at(2, 3), at(3, 4), at(2, 5)]
  expect at(2, 5).neighbors() == [at(2, 6), at(1, 5), at(2, 4)]
}

test "the grid stops at its edges" {
  expect at(0, 0).neighbors() == [at(1, 0), at(0, 1)]
  expect at(255, 255).neighbors() == [at(255, 254)]
}

test "a diamond leans toward its downward half" {
  expect Diamond.over(at(2, 4), at(2, 5))?.lean() == some(:right)
  expect Diamond.over(at(2, 3), at(2, 4))?.lean() == some(:left)
  expect Diamond.over(at(3, 4), at(2, 4))?.lean() == some(:upright)
}

test "triangles that meet only at a point make no diamond" {
  expect Diamond.over(at(2, 4), at(1, 4)) is none
  expect Diamond.over(at(2, 4), at(2, 6)) is none
  expect Diamond.over(at(2, 4), at(2, 4)) is none
}

test "a saved diamond is read only if it's a real one" {
  real = `{"up":{"row":0,"column":0},"down":{"row":0,"column":1}}`
  expect json.try_decode<Diamond>(real) == Diamond.over(at(0, 0), at(0, 1))
  expect json.try_decode<Diamond>(real.replace("1", "3")) is none
}

test "a diamond has one code, and other numbers are no diamond" {
  expect Diamond.over(at(5, 12), at(4, 12))?.code() == 40121
  for code in [50121, 40123, 42561, 0, -1, -40121] { expect Diamond.from_code(code) is none }
}
