// What it means for faces to meet without a tear, and the terms in which landscape.stet proves it.
import ../shapes/plane { Corner }
import ./landscape { Face, Vertex, axes }
import ./terrain { Terrain, height }

// Wherever two diamonds meet on the flat cloth, their faces meet too.
pub spec fn is_untorn(faces: [Face]) -> Bool {
  every a: Vertex {
    every b: Vertex {
      if is_on_surface(a, faces) and is_on_surface(b, faces) and are_in_line(a, b) { a == b }
    }
  }
}

spec fn is_on_surface(vertex: Vertex, faces: [Face]) -> Bool {
  any face in faces { face.fabric != :footing and has_vertex(face, vertex) }
}

pub spec fn has_vertex(face: Face, vertex: Vertex) -> Bool {
  outward = axes(face.lean).0
  0 <= face.cube.x - vertex.x <= 1 - outward.x
    and 0 <= face.cube.y - vertex.y <= 1 - outward.y
    and 0 <= face.cube.z - vertex.z <= 1 - outward.z
}

// One is straight behind the other, so on the flat cloth they're the same corner.
pub spec fn are_in_line(a: Vertex, b: Vertex) -> Bool {
  a.x - b.x == a.z - b.z and a.y - b.y == a.z - b.z
}

// How far a vertex is in front of the terrain.
pub spec fn lift(vertex: Vertex, ground: Terrain) -> Int {
  lift_at(vertex.x, vertex.y, vertex.z, ground)
}

spec fn lift_at(x: Int, y: Int, z: Int, ground: Terrain) -> Int {
  z - height(ground, y - z, 2 * x - y - z)
}

// All of the face's vertices are equally far in front of the terrain, so it could slide onto it.
pub spec fn is_parallel(face: Face, ground: Terrain) -> Bool {
  (x, y, z, distance) = (face.cube.x, face.cube.y, face.cube.z, lift(face.cube, ground))
  (_, a, b) = axes(face.lean)
  lift_at(x - a.x, y - a.y, z - a.z, ground) == distance
    and lift_at(x - b.x, y - b.y, z - b.z, ground) == distance
    and lift_at(x - a.x - b.x, y - a.y - b.y, z - a.z - b.z, ground) == distance
}

pub spec fn suits(ground: Terrain, faces: [Face]) -> Bool {
  every face in faces { is_parallel(face, ground) }
}

pub spec fn floats_at(face: Face, ground: Terrain, distance: Int) -> Bool {
  every vertex: Vertex {
    if has_vertex(face, vertex) { lift(vertex, ground) == distance }
  }
}

// All that has been joined so far lies on one copy of the terrain, which passes through `start`.
pub spec fn are_level(
  joined: Map<Face, Face>,
  anchors: [Vertex],
  start: Vertex,
  loose: [Face],
) -> Bool {
  every ground: Terrain {
    if suits(ground, loose) {
      (every _, face in joined { floats_at(face, ground, lift(start, ground)) })
        and every anchor in anchors { lift(anchor, ground) == lift(start, ground) }
    }
  }
}

// Each entry is a vertex of one of the faces, under the corner where it appears.
pub spec fn is_filed(filed: Map<Corner, List<(Face, Vertex)>>, faces: [Face]) -> Bool {
  every corner, entries in filed {
    every entry in entries {
      (face, at) = entry
      faces.has(face)
        and has_vertex(face, at)
        and corner.row == at.y - at.z
        and corner.column == 2 * at.x - at.y - at.z
    }
  }
}
