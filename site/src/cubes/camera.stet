// Where the landscape is seen from.
import ../shapes/plane { Point }
import ./landscape { Vertex }

// A cube's edge is foreshortened to a triangle's side when it's seen along the diagonal.
const edge = plane.side * (1.5).sqrt()

// In degrees: how far round the landscape the viewer stands, how far above it, and how far the
// picture is turned clockwise.
pub data Camera { yaw: F64, pitch: F64, roll: F64 = 0.0 }

// From here, the cubes look exactly like the flat cloth.
pub const flat = Camera { yaw: 45.0, pitch: 35.26438968, roll: -30.0 }
pub const tilted = Camera { yaw: 58.0, pitch: 27.0 }

pub fn Camera.toward(self, other: Camera, share: F64) -> Camera {
  Camera {
    yaw: @yaw + (other.yaw - @yaw) * share,
    pitch: @pitch + (other.pitch - @pitch) * share,
    roll: @roll + (other.roll - @roll) * share,
  }
}

// The viewer stays in front of every face. From there no diamond hides another, so they never
// need sorting again.
pub fn Camera.turned(self, yaw: F64, pitch: F64) -> Camera {
  Camera { ..self, yaw: (@yaw + yaw).clamp(8.0, 82.0), pitch: (@pitch + pitch).clamp(8.0, 75.0) }
}

pub fn Camera.project(self, vertex: Vertex) -> Point {
  (yaw, pitch, roll) = (@yaw.to_radians(), @pitch.to_radians(), @roll.to_radians())
  (x, y, z) = (F64(vertex.x) * edge, F64(vertex.y) * edge, F64(vertex.z) * edge)
  right = x * yaw.sin() - y * yaw.cos()
  down = (x * yaw.cos() + y * yaw.sin()) * pitch.sin() - z * pitch.cos()
  Point { x: right * roll.cos() - down * roll.sin(), y: right * roll.sin() + down * roll.cos() }
}
