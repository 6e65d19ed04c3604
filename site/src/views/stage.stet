// Shows cloth flat while it's being sewn, and tilts it into cubes once it's finished.
import ../cubes/landscape { Face }
import ./relief { Relief }

const rising_ms = 2600.0
const falling_ms = 900.0

// In this first share of the tilt, the cubes fade in over the cloth before anything moves.
const fading_share = 0.25

// `children` draws the cloth flat. `covering` is none until the cloth is finished.
pub view Stage(covering: List<Face>?, is_tilted: Bool, children: view()) {
  var tilt = 0.0

  live goal = if is_tilted and covering is not none { 1.0 } else { 0.0 }
  live moved = max(@tilt - fading_share, 0.0) / (1.0 - fading_share)
  live eased = @moved * @moved * (3.0 - 2.0 * @moved)

  task animate {
    restart on @goal, covering is none

    if covering is none or Window.matches_media("(prefers-reduced-motion: reduce)") {
      @tilt = @goal
    }

    var last_frame = await Window.next_frame()
    while @tilt != @goal {
      now = await Window.next_frame()
      speed = if @goal > @tilt { 1.0 / rising_ms } else { -1.0 / falling_ms }
      @tilt = (@tilt + speed * min(now - last_frame, 250.0)).clamp(0.0, 1.0)
      last_frame = now
    }
  }

  <div class="stage">
    if @tilt < fading_share { children() }
    if @tilt > 0.0 and covering is some(faces) {
      <div class="layer" style.opacity={min(@tilt / fading_share, 1.0)}>
        <Relief covering={faces} rise={@eased}/>
      </div>
    }
  </div>
}
