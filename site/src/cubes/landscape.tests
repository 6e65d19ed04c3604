import ../rules/pieces { Piece }
import ../rules/samples { diamond, solution }

test "a button is one whole cube" {
  faces = stack(covering(Cut.from_chart(0, 0, "ooo\noOo"), []))
  expect faces.size == 3 and faces.all(face => face.cube == faces[0].cube and face.fabric == :pearl)
}

test "the other way to fill a hexagon is the corner of a room" {
  sewn = [diamond(1, 1, :right), diamond(0, 2, :left), diamond(0, 0, :upright)]
  faces = join(covering(Cut {}, sewn)).sorted_by(face => Int(face.lean))
  floor = faces[2].cube
  expect faces[0].cube.minus(floor) == Vertex { y: -1, z: 1 }
  expect faces[1].cube.minus(floor) == Vertex { x: -1, z: 1 }

  // Each of the three cubes has two bare faces, and each wall stands on a cube that has one.
  expect footing(faces).size == 8
}

test "the whole coat rises as one surface, with no tear" {
  loose = Piece.all.flat_map(piece => covering(piece.cut(), solution(piece)))
  surface = join(loose)
  vertices = Set.of(surface.flat_map(face => face.vertices()))
  expect surface.size == loose.size
  expect Set.of(vertices.map(vertex => vertex.shadow())).size == vertices.size
}
