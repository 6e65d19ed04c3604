// A press of the pointer. It's a tap until it wanders, and then it pairs the triangles it crosses.
import ../rules/grid { Diamond, Triangle }
import ../rules/panel { Panel }
import ./plane { Point }

const sample_gap = plane.side / 20.0
const wobble = plane.side / 5.0
const corner_reach = plane.side * 0.3

// `last` is the triangle that the stroke was last clearly inside.
pub type Stroke { pub readonly pointer: Int, pub readonly is_tap: Bool, at: Point, last: Triangle? }

pub fn Stroke.new(pointer: Int, start: Point) -> Stroke {
  Stroke { pointer, is_tap: true, at: start, last: plane.triangle_at(start) }
}

// Returns the diamonds to sew on the way there. A fast pointer may jump over several.
pub fn Stroke.move_to(edit self, to: Point, take panel: Panel) -> List<Diamond> {
  distance = @at.distance_to(to)
  if @is_tap and (distance < wobble or plane.triangle_at(to) == @last) { return [] }
  @is_tap = false

  var diamonds = List<Diamond>()
  samples = (distance / sample_gap).to_int_clamped(1, 1000)
  for sample in 1..=samples {
    triangle = clearly_under(@at.toward(to, F64(sample) / F64(samples))) else continue
    previous = replace(edit @last, triangle) else continue
    diamond = Diamond.over(previous, triangle) else continue
    if panel.sew(diamond) { diamonds.push(diamond) }
  }

  @at = to
  diamonds
}

// Six triangles meet at a corner, and a stroke through it brushes some that it doesn't mean to.
fn clearly_under(point: Point) -> Triangle? {
  triangle = try plane.triangle_at(point)
  if plane.points(triangle).any(corner => corner.distance_to(point) < corner_reach) { return none }
  triangle
}
