// Finished cloth as a landscape of cubes, which the player can turn.
import ../cubes/camera { Camera }
import ../cubes/landscape { Fabric, Face }
import ../rules/grid { Lean }
import ../shapes/frame { Frame }
import ../shapes/plane { Point }

const degrees_a_pixel = 0.2
const degrees_a_key = 5.0

// `rise` goes from 0, where the picture matches the flat cloth, to 1.
pub view Relief(covering: [Face], rise: F64) {
  var viewpoint = camera.tilted
  var dragging_pointer: Int? = none

  live faces = landscape.stack(covering)
  live ground = @faces.map(face => face.cube.z).min() else 0
  live summit = @faces.map(face => face.cube.z).max() else 0
  live eye = camera.flat.toward(@viewpoint, rise)
  live outlines = @faces.map(face => face.vertices().map(vertex => @eye.project(vertex)))
  live flat_frame = frame_from(camera.flat, covering)
  live frame = @flat_frame.toward(Frame.around(@outlines.flat_map(it => it)), rise)

  fn turn(right: F64, down: F64) { @viewpoint = @viewpoint.turned(right, down) }

  <svg
    id="relief"
    viewBox={@frame.view_box()}
    role="application"
    aria-label="A landscape of stacked cubes. Arrow keys turn it."
    tabindex="0"
    on.pointerdown={if event.button == 0 { @dragging_pointer = event.id }}
    on.pointermove={
      if @dragging_pointer == event.id {
        turn(event.dx * degrees_a_pixel, event.dy * degrees_a_pixel)
      }
    }
    on.pointerup={@dragging_pointer = none}
    on.pointercancel={@dragging_pointer = none}
    on.keydown.left.prevent={turn(-degrees_a_key, 0.0)}
    on.keydown.right.prevent={turn(degrees_a_key, 0.0)}
    on.keydown.up.prevent={turn(0.0, -degrees_a_key)}
    on.keydown.down.prevent={turn(0.0, degrees_a_key)}
  >
    for index, face in @faces key index {
      altitude = F64(face.cube.z - @ground + 1) / F64(@summit - @ground + 1)
      <g
        class="face of-{face.fabric.name} lean-{face.lean.name}"
        transform={onto(@outlines[index])}
        opacity={if face.fabric == :footing { rise } else { 1.0 }}
      >
        <Square face={face} altitude={altitude}/>
      </g>
    }
  </svg>
}

// The light is stronger higher up, which helps the eye to read the heights.
view Square(face: Face, altitude: F64) {
  (hue, saturation, lightness) = dye(face.fabric, face.lean)

  <rect
    width="40"
    height="40"
    fill="hsl({hue} {saturation}% {lightness * (0.8 + 0.32 * altitude)}%)"
  />
  if face.fabric == :patch { <rect width="40" height="40" fill="url(#gingham)"/> }
  if face.fabric == :silk { <rect class="stitches" x="4" y="4" width="32" height="32"/> }
  if face.fabric == :pearl { <path class="thread" d="M15,15 25,25M25,15 15,25"/> }
}

fn frame_from(eye: Camera, faces: [Face]) -> Frame {
  Frame.around(faces.flat_map(face => face.vertices()).map(vertex => eye.project(vertex)))
}

// The transform that lays a square, as long as a triangle's side, on a face's outline.
fn onto(outline: [Point]) -> Text {
  (origin, first, second) = (outline[0], outline[1], outline[3])
  edges = [first.x - origin.x, first.y - origin.y, second.x - origin.x, second.y - origin.y]
  "matrix({edges.map(length => (length / plane.side).to_fixed(3)).join(" ")} {origin.svg()})"
}

// These are a hue, a saturation and a lightness.
table dye(fabric: Fabric, lean: Lean) -> (Int, Int, F64) {
  :silk or :patch | :left    => (186, 72, 32.0)
  :silk or :patch | :upright => (354, 63, 53.0)
  :silk or :patch | :right   => (41, 88, 57.0)
  :pearl          | :left    => (290, 14, 64.0)
  :pearl          | :upright => (10, 24, 82.0)
  :pearl          | :right   => (40, 80, 95.0)
  :footing        | :left    => (215, 40, 20.0)
  :footing        | :upright => (330, 42, 30.0)
  :footing        | :right   => (30, 40, 42.0)
}
