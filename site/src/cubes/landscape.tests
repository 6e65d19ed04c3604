import ../rules/pieces { Piece, whole_coat }
import ../rules/remnant { Grade }
import ../rules/samples { diamond, finished, solution, way_to_finish }
import ../rules/stock { pattern_of }

test "a button is one whole cube" {
  faces = stack(covering(Cut.from_chart(0, 0, "ooo\noOo"), []))
  expect faces.size == 3 and faces.all(face => face.cube == faces[0].cube and face.fabric == :pearl)
}

test "the other way to fill a hexagon is the corner of a room" {
  sewn = [diamond(1, 1, :right), diamond(0, 2, :left), diamond(0, 0, :upright)]
  faces = join(covering(Cut {}, sewn)).sorted_by(face => Int(face.lean))
  floor = faces[2].cube
  expect faces[0].cube.minus(floor) == Vertex { y: -1, z: 1 }
  expect faces[1].cube.minus(floor) == Vertex { x: -1, z: 1 }

  // Each of the three cubes has two bare faces, and each wall stands on a cube that has one.
  expect footing(faces).size == 8
}

test "the whole coat rises as one surface, with no tear" {
  loose = Piece.all.flat_map(piece => covering(piece.cut(), solution(piece)))
  surface = join(loose)
  vertices = Set.of(surface.flat_map(face => face.vertices()))
  expect surface.size == loose.size
  expect Set.of(vertices.map(vertex => vertex.shadow())).size == vertices.size
}

test "however the pieces are finished, each rises whole, and so does the coat" (seed: u32) {
  var all_sewn = List<Diamond>()
  for piece in Piece.all {
    sewn = finished(piece, seed).diamonds
    expect_to_rise_whole(piece.cut(), sewn)
    all_sewn.extend(sewn)
  }

  expect_to_rise_whole(whole_coat, all_sewn)
}

test "every remnant rises whole" {
  set_time_limit(120s)
  for remnant in each(Grade.easy, :medium, :hard).remnants() {
    pattern = pattern_of(remnant)
    expect_to_rise_whole(pattern.cut, way_to_finish(pattern))
  }
}

// Each diamond has one face that lies on it, and each corner of the cloth has one vertex.
fn expect_to_rise_whole(cut: Cut, sewn: [Diamond]) {
  surface = stack(covering(cut, sewn)).filter(face => face.fabric != :footing)
  diamonds = sewn + cut.patches + cut.buttons.flat_map(button => button.diamonds())
  shadows = surface.map(face => in_order(face.vertices().map(vertex => vertex.shadow())))
  places = diamonds.map(it => in_order(plane.corners(it.up) + plane.corners(it.down)))
  expect shadows.sorted() == places.sorted()

  vertices = Set.of(surface.flat_map(face => face.vertices()))
  expect vertices.size == Set.of(cut.extent().flat_map(plane.corners)).size
}

fn in_order(corners: [Corner]) -> List<(Int, Int)> {
  Set.of(corners).map(corner => (corner.row, corner.column)).sorted()
}
