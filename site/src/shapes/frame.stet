// The part of the plane that a picture shows.
import ../rules/grid { Triangle }
import ./plane { Point }

const margin = plane.side / 4.0

pub data Frame { left: F64, top: F64, width: F64, height: F64 }

pub fn Frame.around(points: [Point]) -> Frame {
  require not points.is_empty()

  var low = points[0], high = points[0]
  for point in points {
    low = Point { x: min(low.x, point.x), y: min(low.y, point.y) }
    high = Point { x: max(high.x, point.x), y: max(high.y, point.y) }
  }

  Frame {
    left: low.x - margin,
    top: low.y - margin,
    width: high.x - low.x + 2.0 * margin,
    height: high.y - low.y + 2.0 * margin,
  }
}

pub fn Frame.showing(triangles: [Triangle]) -> Frame {
  Frame.around(triangles.flat_map(plane.points))
}

pub fn Frame.toward(self, other: Frame, share: F64) -> Frame {
  Frame {
    left: @left + (other.left - @left) * share,
    top: @top + (other.top - @top) * share,
    width: @width + (other.width - @width) * share,
    height: @height + (other.height - @height) * share,
  }
}

pub fn Frame.view_box(self) -> Text {
  [@left, @top, @width, @height].map(number => number.to_fixed(1)).join(" ")
}

// The point that shows at a pixel of an element, in which the frame is centered and made to fit.
pub fn Frame.point_at(self, pixel: Point, width: F64, height: F64) -> Point {
  units_a_pixel = max(@width / width, @height / height)
  Point {
    x: @left + @width / 2.0 + (pixel.x - width / 2.0) * units_a_pixel,
    y: @top + @height / 2.0 + (pixel.y - height / 2.0) * units_a_pixel,
  }
}
