// The grid of triangles, and the diamonds that cover them.
//
// Along a row, the triangles point up and down by turns. The one at the top left points up.
import json { Json }

// The number of a row or a column. The whole coat fits well inside this.
pub type Place = Int where 0 <= it <= 255

pub data Triangle { row: Place, column: Place }
Triangle is Json

// Which way a diamond points: like \, straight up, or like /.
pub type Lean = left | upright | right

// Returns none for a place that's off the grid.
pub fn Triangle.at(row: Int, column: Int) -> Triangle? {
  Triangle { row: try Place.of(row), column: try Place.of(column) }
}

pub fn Triangle.is_up(self) -> Bool { (@row + @column) % 2 == 0 }

// Whether the two share a side. A triangle that points up stands on one that points down.
pub fn Triangle.touches(self, other: Triangle) -> Bool {
  claim if result { @is_up() != other.is_up() }

  if @row == other.row { return (@column - other.column).abs() == 1 }
  @column == other.column and other.row - @row == (if @is_up() { 1 } else { -1 })
}

// The other half of the diamond that covers this triangle and leans that way.
pub fn Triangle.across(self, lean: Lean) -> Triangle? {
  step = if @is_up() { 1 } else { -1 }
  match lean {
    :left => Triangle.at(@row, @column - step)
    :upright => Triangle.at(@row + step, @column)
    :right => Triangle.at(@row, @column + step)
  }
}

pub fn Triangle.neighbors(self) -> List<Triangle> {
  claim every other: Triangle { result.has(other) == @touches(other) }

  Lean.all.filter_map(lean => @across(lean))
}

pub type Diamond { pub readonly up: Triangle, pub readonly down: Triangle }
  // Each diamond covers exactly one upward and one downward triangle, which share a side.
  claim @up.is_up() and not @down.is_up() and @up.touches(@down)

pub Diamond is Json

// The diamond that covers both triangles, if there is one.
pub fn Diamond.over(a: Triangle, b: Triangle) -> Diamond? {
  claim (result is not none) == a.touches(b)
  claim if result is some(diamond) { diamond.covers(a) and diamond.covers(b) }

  if not a.touches(b) { return none }
  if a.is_up() { Diamond { up: a, down: b } } else { Diamond { up: b, down: a } }
}

pub fn Diamond.leaning(triangle: Triangle, lean: Lean) -> Diamond? {
  claim if result is some(diamond) { diamond.covers(triangle) and diamond.lean() == lean }

  Diamond.over(triangle, try triangle.across(lean))
}

pub fn Diamond.lean(self) -> Lean {
  if @down.column == @up.column { return :upright }
  if @down.column < @up.column { :left } else { :right }
}

pub fn Diamond.covers(self, triangle: Triangle) -> Bool { triangle == @up or triangle == @down }

pub fn Diamond.overlaps(self, other: Diamond) -> Bool { @covers(other.up) or @covers(other.down) }

// The diamond as one number, of its upward half's row and column and then its lean. An upright one
// at row 4 and column 12 is 40121.
pub fn Diamond.code(self) -> Int {
  claim Diamond.from_code(result) == self

  10_000 * @up.row + 10 * @up.column + Int(@lean())
}

pub fn Diamond.from_code(code: Int) -> Diamond? {
  up = try Triangle.at(code / 10_000, code % 10_000 / 10)
  if up.is_up() { Diamond.leaning(up, try Lean.all.get(code % 10)) } else { none }
}
