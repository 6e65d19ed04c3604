// Where the grid lies in a drawing. A triangle's side is 40 units long, and y grows downward.
import ../rules/grid { Diamond, Triangle }

pub const side = 40.0
pub const row_height = side * (0.75).sqrt()

pub data Point { x: F64, y: F64 }

pub fn Point.distance_to(self, other: Point) -> F64 { (@x - other.x).hypot(@y - other.y) }

// The point that's this share of the way to `other`.
pub fn Point.toward(self, other: Point, share: F64) -> Point {
  Point { x: @x + (other.x - @x) * share, y: @y + (other.y - @y) * share }
}

pub fn mean(spots: [Point]) -> Point {
  count = F64(spots.size)
  Point { x: spots.sum(spot => spot.x) / count, y: spots.sum(spot => spot.y) / count }
}

pub fn Point.svg(self) -> Text { "{@x.to_fixed(1)},{@y.to_fixed(1)}" }

pub fn polygon(points: [Point]) -> Text { points.map(point => point.svg()).join(" ") }

// A place where grid lines cross. It's on the top line of a row, in the middle of a column.
pub data Corner { row: Int, column: Int }

pub fn Corner.point(self) -> Point {
  Point { x: F64(@column) * side / 2.0, y: F64(@row) * row_height }
}

// A triangle's corners, clockwise from its tip.
pub fn corners(triangle: Triangle) -> List<Corner> {
  (row, column) = (Int(triangle.row), Int(triangle.column))
  (tip, base, step) = if triangle.is_up() { (row, row + 1, 1) } else { (row + 1, row, -1) }
  [
    Corner { row: tip, column },
    Corner { row: base, column: column + step },
    Corner { row: base, column: column - step },
  ]
}

// The rules' words mean what the player sees: a triangle is upward if its tip is above its base,
// and two are neighbors if they have just two corners in common.
pub proof fn rules_match_the_drawing(a: Triangle, b: Triangle) {
  claim a.is_up() == (corners(a)[0].row < corners(a)[1].row)
  claim a.touches(b) == (corners(a).count(corner => corners(b).has(corner)) == 2)
}

pub fn points(triangle: Triangle) -> List<Point> { corners(triangle).map(corner => corner.point()) }

pub fn center(triangle: Triangle) -> Point {
  around = points(triangle)
  around[0].toward(around[1].toward(around[2], 0.5), 2.0 / 3.0)
}

pub fn middle(diamond: Diamond) -> Point { center(diamond.up).toward(center(diamond.down), 0.5) }

// Returns none for a point that's off the grid.
pub fn triangle_at(point: Point) -> Triangle? {
  row = try (point.y / row_height).floor().to_int()
  column = try (point.x / (side / 2.0)).floor().to_int()
  candidates = [try Triangle.at(row, column), try Triangle.at(row, column + 1)]
  candidates.min_by(triangle => center(triangle).distance_to(point))
}

// An SVG path that fills the triangles.
pub fn area(triangles: [Triangle]) -> Text {
  triangles.map(triangle => "M{polygon(points(triangle))}Z").join("")
}

// An SVG path along the sides that belong to only one of the triangles.
pub fn outline(triangles: [Triangle]) -> Text {
  var sides = Set<(Corner, Corner)>()
  for triangle in triangles {
    around = corners(triangle)
    for index, from in around {
      to = around[(index + 1) % 3]

      // Two triangles go along the side that they share in opposite directions.
      if not sides.swap_remove((to, from)) { sides.add((from, to)) }
    }
  }

  sides.map(((from, to)) => "M{from.point().svg()} {to.point().svg()}").join("")
}
