import ./samples { at, diamond, drawn }

test "three diamonds finish a hexagon" {
  var panel = drawn(["^v^", "v^v"])
  expect panel.sew(diamond(0, 0, :upright)) and panel.sew(diamond(0, 2, :left))
  expect panel.free().keys() == [at(1, 1), at(1, 2)] and not panel.is_finished()
  expect panel.sew(diamond(1, 1, :right))
  expect panel.is_finished()
}

test "a diamond can't overlap another, or hang off the cloth" {
  var panel = drawn(["^v^", "v^v"])
  expect panel.sew(diamond(0, 0, :right))
  expect not panel.sew(diamond(0, 0, :right))
  expect not panel.sew(diamond(0, 2, :left))
  expect not panel.sew(diamond(0, 2, :right))
  expect panel.diamonds == [diamond(0, 0, :right)]
}

test "unpicking a diamond frees both of its triangles" {
  var panel = drawn(["^v^v"])
  expect panel.sew(diamond(0, 0, :right)) and panel.sew(diamond(0, 2, :right))
  expect panel.diamond_on(at(0, 1)) == diamond(0, 0, :right)
  panel.unpick(diamond(0, 0, :right))
  expect panel.diamond_on(at(0, 1)) is none
  expect panel.free().keys() == [at(0, 0), at(0, 1)]
}
