// Why the cubes can't tear. If one way of finishing gives each corner of the cloth a single height,
// then so does every other way. All of this is for proofs, and none of it runs on the page.
import ../rules/cut { Cut }
import ../rules/grid { Diamond, Lean, Triangle }
import ../rules/panel { Panel, lie_flat }
import ../rules/weight { weighs_as_its_cloth }
import ./landscape { Vertex, covering, stack }
import ./seams { is_untorn }

pub proof fn no_finish_tears(cut: Cut, sample: Panel, vertices: List<Vertex>, panel: Panel) {
  require is_witness(cut, sample, vertices)
  require panel.is_finished() and identical(panel.cloth, cut.cloth)
  claim is_untorn(stack(covering(cut, panel.diamonds)))

  terrain = Terrain { vertices, sample: sample.diamonds, sewn: panel.diamonds }
  prove every diamond in panel.diamonds + cut.patches + cut.pearls() {
    is_square(diamond, terrain)
  } by {
    stays_square(diamond, sample, panel, Terrain { vertices }, terrain)
  }
}

// `sample` finishes the cut, and lies on these vertices, as its trimmings do. terrain.tests checks
// this for each piece, and for the whole coat.
pub spec fn is_witness(cut: Cut, sample: Panel, vertices: List<Vertex>) -> Bool {
  trimmings = cut.patches + cut.pearls()
  are_off_cloth = every it in trimmings { not cut.cloth.has(it.up) and not cut.cloth.has(it.down) }
  are_square = every it in sample.diamonds + trimmings { is_square(it, Terrain { vertices }) }
  sample.is_finished() and identical(sample.cloth, cut.cloth) and are_off_cloth and are_square
}

// `vertices` are those of the landscape that `sample` makes. The terrain is the one that `sewn`
// makes.
pub data Terrain { vertices: List<Vertex>, sample: List<Diamond> = [], sewn: List<Diamond> = [] }

// Along a line of the grid, the ground drops by one at each upright diamond.
pub spec fn height(terrain: Terrain, row: Int, column: Int) -> Int {
  opaque
  sample_height(terrain.vertices, row, column)
    + drops(terrain.sample, row, column)
    - drops(terrain.sewn, row, column)
}

spec fn sample_height(vertices: [Vertex], row: Int, column: Int) -> Int {
  opaque
  vertices.first_where(it => it.y - it.z == row and 2 * it.x - it.y - it.z == column)?.z else 0
}

// How many upright diamonds cross the top line of this row, to the left of this column.
spec fn drops(diamonds: [Diamond], row: Int, column: Int) -> Int {
  diamonds.sum(it => Int(it.lean() == :upright and it.down.row == row and it.down.column < column))
}

// How much less a side of the triangle climbs than a cube's edge would.
spec fn sag(terrain: Terrain, triangle: Triangle, side: Lean) -> Int {
  (from_row, from_column, to_row, to_column) = ends(triangle, side)
  Int(side == :right) + height(terrain, from_row, from_column) - height(terrain, to_row, to_column)
}

// The side that a diamond of this lean would lie across. It runs along the x, y or z axis.
spec fn ends(triangle: Triangle, side: Lean) -> (Int, Int, Int, Int) {
  (row, column) = (Int(triangle.row), Int(triangle.column))
  match (triangle.is_up(), side) {
    (true, :upright) => (row + 1, column - 1, row + 1, column + 1)
    (true, :left) => (row, column, row + 1, column - 1)
    (true, :right) => (row + 1, column + 1, row, column)
    (false, :upright) => (row, column - 1, row, column + 1)
    (false, :left) => (row, column + 1, row + 1, column)
    (false, :right) => (row + 1, column, row, column - 1)
  }
}

// The diamond is a square on the terrain: its rim is four edges of a cube, and only its diagonal
// sags.
pub spec fn is_square(diamond: Diamond, terrain: Terrain) -> Bool {
  every side: Lean {
    sag(terrain, diamond.up, side) == Int(side == diamond.lean())
      and sag(terrain, diamond.down, side) == Int(side == diamond.lean())
  }
}

// `diamond` is either sewn on `panel`, or is a trimming that lies off the cloth.
proof fn stays_square(
  diamond: Diamond,
  sample: Panel,
  panel: Panel,
  known: Terrain,
  terrain: Terrain,
) {
  require sample.is_finished() and panel.is_finished() and identical(sample.cloth, panel.cloth)
  require known.sample.is_empty() and known.sewn.is_empty() and terrain.vertices == known.vertices
  require terrain.sample == sample.diamonds and terrain.sewn == panel.diamonds
  require every other in sample.diamonds { is_square(other, known) }
  require panel.diamonds.has(diamond)
    or (is_square(diamond, known)
      and not panel.cloth.has(diamond.up)
      and not panel.cloth.has(diamond.down))
  claim is_square(diamond, terrain)

  prove every half: Triangle {
    every side: Lean {
      sag(terrain, half, side) - sag(known, half, side)
        == Int(is_crossed(panel.diamonds, half, side))
          - Int(is_crossed(sample.diamonds, half, side))
    }
  } by {
    cloth_fixes_the_slope(sample, half, side)
    cloth_fixes_the_slope(panel, half, side)
    crosses_at_most_once(sample.diamonds, sample.cloth, half, side)

    // The same goes for this finish as for the sample.
    crosses_at_most_once(panel.diamonds, panel.cloth, half, side)
  }
}

spec fn is_crossed(diamonds: [Diamond], triangle: Triangle, side: Lean) -> Bool {
  any diamond in diamonds { diamond.covers(triangle) and diamond.lean() == side }
}

spec fn fall(diamonds: [Diamond], triangle: Triangle, side: Lean) -> Int {
  (from_row, from_column, to_row, to_column) = ends(triangle, side)
  drops(diamonds, to_row, to_column) - drops(diamonds, from_row, from_column)
}

spec fn crossings(diamonds: [Diamond], triangle: Triangle, side: Lean) -> Int {
  diamonds.sum(it => Int(it.covers(triangle) and it.lean() == side))
}

proof fn crosses_at_most_once(
  diamonds: [Diamond],
  cloth: Set<Triangle>,
  triangle: Triangle,
  side: Lean,
) {
  require lie_flat(diamonds, cloth)
  claim crossings(diamonds, triangle, side) == Int(is_crossed(diamonds, triangle, side))

  if not diamonds.is_empty() {
    crosses_at_most_once(diamonds[..diamonds.size - 1], cloth, triangle, side)
  }
}

// A slanting side cuts its row in two. This counts the upward triangles to its left, less the
// downward ones.
spec fn surplus(other: Triangle, triangle: Triangle, side: Lean) -> Int {
  is_right_side = triangle.is_up() == (side == :right)
  is_to_the_left = other.row == triangle.row and other.column < triangle.column + Int(is_right_side)
  if side == :upright or not is_to_the_left { return 0 }
  if other.is_up() == (side == :left) { 1 } else { -1 }
}

// That surplus must be paired across the row's two lines, or across the side itself.
proof fn cloth_fixes_the_slope(panel: Panel, triangle: Triangle, side: Lean) {
  require panel.is_finished()
  claim fall(panel.diamonds, triangle, side) - crossings(panel.diamonds, triangle, side)
    == panel.cloth.keys().sum(it => surplus(it, triangle, side))

  weighs_as_its_cloth(panel, it => surplus(it, triangle, side))
}
