import ../rules/pieces { Piece }
import ../rules/samples { solution }

test "before the tilt, each diamond has a face lying exactly on it" {
  sewn = solution(:right_tail)
  faces = landscape.stack(landscape.covering(Piece.right_tail.cut(), sewn))
  silks = faces.filter(face => face.fabric == :silk)
  for diamond in sewn {
    corners = plane.points(diamond.up) + plane.points(diamond.down)
    on_it =
      silks.filter(face => face.vertices().all(vertex => is_among(flat.project(vertex), corners)))
    expect on_it.map(face => face.lean) == [diamond.lean()]
  }
}

test "after the tilt, the cubes stand upright" {
  top = flat.toward(tilted, 1.0).project(Vertex { z: 1 })
  expect top.x.abs() < 0.001 and top.y < 0.0
}

test "the viewer can't get behind or under the landscape" {
  expect tilted.turned(500.0, -500.0) == Camera { yaw: 82.0, pitch: 8.0 }
}

fn is_among(point: Point, corners: [Point]) -> Bool {
  corners.any(corner => corner.distance_to(point) < 0.01)
}
