import ./landscape { Vertex }

test "tops at one height share a sheet, and are placed from its anchor" {
  cubes = [Vertex { x: 5, y: 5 }, Vertex { x: 4, y: 5, z: 1 }, Vertex { x: 3, y: 6 }]
  sheets = sheets_of(cubes.map(cube => Face { cube, lean: :right, fabric: :silk }))
  expect sheets.size == 2
  expect sheets[0].squares.map(square => (square.across, square.along)) == [(0, 0), (2, -1)]
}
