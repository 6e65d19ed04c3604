// Finished cloth as a landscape of cubes, which the player can turn.
import ../cubes/camera { Camera }
import ../cubes/landscape { Fabric, Face, Vertex }
import ../cubes/sheet { Square, sheets_of }
import ../rules/grid { Lean }
import ../shapes/frame { Frame }
import ../shapes/plane { Point }

const degrees_a_pixel = 0.2
const degrees_a_key = 5.0

// `rise` goes from 0, where the picture matches the flat cloth, to 1.
pub view Relief(covering: [Face], rise: F64) {
  var viewpoint = camera.tilted
  var dragging_pointer: Int? = none

  live faces = landscape.stack(covering)
  live ground = @faces.map(face => face.cube.z).min() else 0
  live summit = @faces.map(face => face.cube.z).max() else 0
  live eye = camera.flat.toward(@viewpoint, rise)
  live sheets = sheets_of(@faces)
  live vertices = vertices_of(@faces)
  live flat_frame = frame_from(camera.flat, vertices_of(covering))
  live frame = @flat_frame.toward(frame_from(@eye, @vertices), rise)

  fn turn(right: F64, down: F64) { @viewpoint = @viewpoint.turned(right, down) }

  <svg
    id="relief"
    viewBox={@frame.view_box()}
    role="application"
    aria-label="A landscape of stacked cubes. Arrow keys turn it."
    tabindex="0"
    on.pointerdown={if event.button == 0 { @dragging_pointer = event.id }}
    on.pointermove={
      if @dragging_pointer == event.id {
        turn(event.dx * degrees_a_pixel, event.dy * degrees_a_pixel)
      }
    }
    on.pointerup={@dragging_pointer = none}
    on.pointercancel={@dragging_pointer = none}
    on.keydown.left.prevent={turn(-degrees_a_key, 0.0)}
    on.keydown.right.prevent={turn(degrees_a_key, 0.0)}
    on.keydown.up.prevent={turn(0.0, -degrees_a_key)}
    on.keydown.down.prevent={turn(0.0, degrees_a_key)}
  >
    for index, sheet in @sheets key index {
      <g
        class="sheet"
        transform={onto(sheet.anchor, @eye)}
        opacity={if sheet.anchor.fabric == :footing { min(rise * 3.0, 1.0) } else { 1.0 }}
      >
        <Squares squares={sheet.squares} ground={@ground} summit={@summit}/>
      </g>
    }
  </svg>
}

view Squares(squares: [Square], ground: Int, summit: Int) {
  for index, square in squares key index {
    face = square.face
    (x, y) = (square.across * 40, square.along * 40)
    (hue, saturation, lightness) = dye(face.fabric, face.lean)

    // The light is stronger higher up, which helps the eye to read the heights.
    light = 0.8 + 0.32 * F64(face.cube.z - ground + 1) / F64(summit - ground + 1)
    <rect
      class="of-{face.fabric.name} lean-{face.lean.name}"
      x={x}
      y={y}
      width="40"
      height="40"
      fill="hsl({hue} {saturation}% {lightness * light}%)"
    />
    if face.fabric == :patch {
      <rect x={x} y={y} width="40" height="40" fill="url(#gingham)"/>
    }
    if face.fabric == :silk {
      <rect class="stitches" x={x + 4} y={y + 4} width="32" height="32"/>
    }
    if face.fabric == :pearl {
      <path class="thread" d="M{x + 15},{y + 15}l10,10m0,-10l-10,10"/>
    }
  }
}

fn vertices_of(faces: [Face]) -> List<Vertex> {
  Set.of(faces.flat_map(face => face.vertices())).keys()
}

fn frame_from(eye: Camera, vertices: [Vertex]) -> Frame {
  Frame.around(vertices.map(vertex => eye.project(vertex)))
}

// The transform that lays a square, as long as a triangle's side, on the face.
fn onto(face: Face, eye: Camera) -> Text {
  outline = face.vertices().map(vertex => eye.project(vertex))
  (origin, first, second) = (outline[0], outline[1], outline[3])
  edges = [first.x - origin.x, first.y - origin.y, second.x - origin.x, second.y - origin.y]
  "matrix({edges.map(length => (length / plane.side).to_fixed(4)).join(" ")} {origin.svg()})"
}

// These are a hue, a saturation and a lightness.
table dye(fabric: Fabric, lean: Lean) -> (Int, Int, F64) {
  :silk or :patch | :left    => (186, 72, 32.0)
  :silk or :patch | :upright => (354, 63, 53.0)
  :silk or :patch | :right   => (41, 88, 57.0)
  :pearl          | :left    => (290, 14, 64.0)
  :pearl          | :upright => (10, 24, 82.0)
  :pearl          | :right   => (40, 80, 95.0)
  :footing        | :left    => (215, 40, 20.0)
  :footing        | :upright => (330, 42, 30.0)
  :footing        | :right   => (30, 40, 42.0)
}
