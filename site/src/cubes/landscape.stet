// Diamonds that cover some cloth are a picture of stacked cubes, seen along a cube's diagonal.
// Each is one face of one cube, and this works out where that cube stands.
import ../rules/cut { Cut }
import ../rules/grid { Diamond, Lean }
import ../shapes/plane { Corner }
import ./seams {
  are_in_line, are_level, floats_at, has_vertex, is_filed, is_parallel, is_untorn, lift, suits,
}
import ./terrain { Terrain, is_square }

// Columns at the rim are drawn this far below the cloth, unless they reach the ground sooner.
const footing_depth = 3

// A corner of a cube, where z is up.
pub data Vertex { x: Int = 0, y: Int = 0, z: Int = 0 }

pub type Fabric = silk | patch | pearl | footing

// `cube` is the corner of the cube that's nearest the viewer, where its three faces meet.
pub data Face { cube: Vertex, lean: Lean, fabric: Fabric }

fn Vertex.plus(self, other: Vertex) -> Vertex {
  Vertex { x: @x + other.x, y: @y + other.y, z: @z + other.z }
}

pub fn Vertex.minus(self, other: Vertex) -> Vertex {
  Vertex { x: @x - other.x, y: @y - other.y, z: @z - other.z }
}

pub fn Vertex.dot(self, other: Vertex) -> Int { @x * other.x + @y * other.y + @z * other.z }

// Where the vertex appears on the flat cloth.
fn Vertex.shadow(self) -> Corner { Corner { row: @y - @z, column: 2 * @x - @y - @z } }

// The direction that a face looks in, and then those of its two edges.
pub table axes(lean: Lean) -> (Vertex, Vertex, Vertex) {
  :left    => (Vertex { y: 1 }, Vertex { z: 1 }, Vertex { x: 1 })
  :upright => (Vertex { x: 1 }, Vertex { y: 1 }, Vertex { z: 1 })
  :right   => (Vertex { z: 1 }, Vertex { x: 1 }, Vertex { y: 1 })
}

// They're in order round the face, starting from the nearest.
pub fn Face.vertices(self) -> List<Vertex> {
  claim every vertex: Vertex { result.has(vertex) == has_vertex(self, vertex) }

  (_, first, second) = axes(@lean)
  [@cube, @cube.minus(first), @cube.minus(first).minus(second), @cube.minus(second)]
}

// All that covers a finished piece. A button becomes a cube of pearl.
pub fn covering(cut: Cut, sewn: [Diamond]) -> List<Face> {
  claim every ground: Terrain {
    if every diamond in sewn + cut.patches + cut.pearls() { is_square(diamond, ground) } {
      suits(ground, result)
    }
  }

  silks = sewn.map(diamond => loose_face(diamond, :silk))
  patches = cut.patches.map(diamond => loose_face(diamond, :patch))
  pearls = cut.pearls().map(diamond => loose_face(diamond, :pearl))
  silks + patches + pearls
}

// A face that looks like the diamond, but may be at the wrong distance from the viewer.
fn loose_face(diamond: Diamond, fabric: Fabric) -> Face {
  claim every ground: Terrain {
    if is_square(diamond, ground) { is_parallel(result, ground) }
  }

  lean = diamond.lean()
  around = plane.corners(diamond.up)
  nearest = match lean {
    :left => around[0]
    :right => around[1]
    :upright => around[2]
  }

  Face { cube: Vertex { x: (nearest.row + nearest.column) / 2, y: nearest.row }, lean, fabric }
}

// Builds the landscape from a covering. The faces are in an order that they can be painted in.
pub fn stack(loose: [Face]) -> List<Face> {
  claim every ground: Terrain {
    if suits(ground, loose) { is_untorn(result) }
  }

  surface = join(loose)
  footing(surface).sorted_by(face => face.cube.x + face.cube.y + face.cube.z) + surface
}

// Slides each face along the line of sight until it meets its neighbors, working out from the
// first.
fn join(loose: [Face]) -> List<Face> {
  claim every ground: Terrain {
    if suits(ground, loose) {
      every face in result { floats_at(face, ground, lift(loose[0].cube, ground)) }
    }
  }

  var waiting = by_corner(loose)
  first = loose.first() else return []
  var joined = Map<Face, Face>(), anchors: List<Vertex> = [first.cube]
  while anchors.pop() is some(anchor) {
    invariant is_filed(waiting, loose)
    invariant are_level(joined, anchors, first.cube, loose)

    for (face, vertex) in (waiting.swap_remove(anchor.shadow()) else []) {
      if joined.has(face) { continue }
      slid = face.slid(vertex, anchor)
      joined[face] = slid
      anchors.extend(slid.vertices())
    }
  }

  joined.values()
}

fn Face.slid(self, from: Vertex, to: Vertex) -> Face {
  proved require has_vertex(self, from) and are_in_line(from, to)
  claim every ground: Terrain {
    if is_parallel(self, ground) { floats_at(result, ground, lift(to, ground)) }
  }

  Face { ..self, cube: @cube.plus(to.minus(from)) }
}

fn by_corner(faces: [Face]) -> Map<Corner, List<(Face, Vertex)>> {
  claim is_filed(result, faces)

  var filed = Map<Corner, List<(Face, Vertex)>>()
  for face in faces {
    invariant is_filed(filed, faces)

    for vertex in face.vertices() {
      invariant is_filed(filed, faces)

      filed.get_or_insert(vertex.shadow(), []).push((face, vertex))
    }
  }

  filed
}

// The bare faces of the cubes at the rim, and of those that they stand on.
fn footing(surface: [Face]) -> List<Face> {
  claim every face in result { face.fabric == :footing }

  ground = surface.map(face => face.cube.z).min() else return []
  var cubes = Set<Vertex>()
  for face in surface {
    for z in max(ground, face.cube.z - footing_depth)..=face.cube.z {
      cubes.add(Vertex { ..face.cube, z })
    }
  }

  clothed = Set.of(surface.map(face => (face.cube, face.lean)))
  var faces = List<Face>()
  for cube in cubes {
    for lean in Lean.all {
      if clothed.has((cube, lean)) or cubes.has(cube.plus(axes(lean).0)) { continue }
      faces.push(Face { cube, lean, fabric: :footing })
    }
  }

  faces
}
