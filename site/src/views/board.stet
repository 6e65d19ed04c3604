// The panel that's being sewn, and the gestures that sew it.
import ../game
import ../shapes/aim { Aim }
import ../shapes/frame { Frame }
import ../shapes/plane { Point }
import ../shapes/stroke { Stroke }
import ./cloth { Cloth, Ghost, HintMarks, Pin, Silk }
import ./presses
import ./trouble { TroubleSpot }

pub view Board() {
  var aim: Aim? = none
  var stroke: Stroke? = none
  var is_using_keys = false

  live frame = Frame.showing(game.cut.extent())
  live to_sew = if game.is_pinning { none } else { @aim?.diamond(game.panel) }
  live aimed_at = if @aim is some(aim) { game.panel.diamond_on(aim.triangle) } else { none }

  fn point_of(event: PointerEvent) -> Point {
    @frame.point_at(Point { x: event.x, y: event.y }, event.width, event.height)
  }

  fn toggle_pin() {
    diamond = @aimed_at else return
    game.play(if game.pins.has(diamond) { :unpin(diamond) } else { :pin(diamond) })
  }

  fn tap() {
    if game.is_pinning {
      toggle_pin()
    } else if @aimed_at is some(diamond) {
      game.play(:unpick(diamond))
    } else if @to_sew is some(diamond) {
      game.play(:sew(diamond))
    }
  }

  fn press(event: PointerEvent) {
    match presses.effect_on_cloth(event, @stroke) {
      :begins_stroke => {
        @aim = Aim.at(point_of(event))
        @stroke = Stroke(event.id, point_of(event))
      }
      :cancels_stroke => cancel()
      :is_ignored => {}
    }
  }

  fn move(event: PointerEvent) {
    point = point_of(event)
    @is_using_keys = false
    if @stroke is none { @aim = Aim.at(point) }
    var moved = @stroke else return
    if moved.pointer != event.id { return }
    crossed = moved.move_to(point, game.panel)
    if not moved.is_tap { @aim = none }
    @stroke = moved
    if game.is_pinning { return }

    // A stroke stops at a dead end, so that the mistake is the last thing sewn.
    for diamond in crossed {
      game.play(:sew(diamond))
      if game.is_dead_end { return cancel() }
    }
  }

  fn release(event: PointerEvent) {
    if @stroke?.pointer != event.id { return }
    if @stroke.take()?.is_tap == true { tap() }
  }

  fn cancel() {
    @stroke = none
    @aim = none
  }

  fn step(rows: Int, columns: Int) {
    @aim = match @aim {
      some(from) if game.panel.cloth.has(from.triangle) => from.moved(rows, columns, game.panel)
      else => Aim.on(game.panel.cloth.key_at(0))
    }
  }

  fn press_key(event: KeyEvent) {
    if event.ctrl or event.meta or event.alt { return }
    match event.key {
      "ArrowLeft" => step(0, -1)
      "ArrowRight" => step(0, 1)
      "ArrowUp" => step(-1, 0)
      "ArrowDown" => step(1, 0)
      "r" | "R" => @aim = @aim?.turned(game.panel)
      "p" | "P" => if not event.repeat { toggle_pin() }
      "Enter" | " " => if not event.repeat { tap() }
      else => return
    }

    @is_using_keys = true
    event.prevent_default()
  }

  <svg
    id="board"
    viewBox={@frame.view_box()}
    role="application"
    aria-label="The panel. Arrow keys move, R turns the diamond, Enter sews or unpicks, and P pins or unpins."
    tabindex="0"
    class.can-press={@to_sew is not none or @aimed_at is not none}
    on.keydown={press_key(event)}
    on.pointerdown={press(event)}
    on.pointermove={move(event)}
    on.pointerup={release(event)}
    on.pointercancel={cancel()}
    on.pointerleave={cancel()}
    on.contextmenu={if presses.menu_cancels_stroke() { cancel() }}
  >
    <Cloth cut={game.cut}/>
    for diamond in game.panel.diamonds key diamond { <Silk diamond={diamond}/> }
    for diamond in game.pins key diamond { <Pin diamond={diamond}/> }
    if game.latest_hint is some(hint) { <HintMarks hint={hint}/> }
    if game.shaded_pocket is some(pocket) { <TroubleSpot cut={game.cut} pocket={pocket}/> }
    if @to_sew is some(diamond) { <Ghost diamond={diamond}/> }
    if @aimed_at is some(diamond) { <Ghost diamond={diamond} is_sewn={true}/> }
    if @is_using_keys and @aim is some(aim) {
      <polygon class="cursor" points={plane.polygon(plane.points(aim.triangle))}/>
    }
  </svg>
  <p class="sr-only" aria-live="polite">
    if @is_using_keys and @aim is some(aim) { {describe(aim)} }
  </p>
}

fn describe(aim: Aim) -> Text {
  place = "Row {aim.triangle.row}, column {aim.triangle.column}"
  if game.panel.diamond_on(aim.triangle) is some(sewn) {
    state = if game.pins.has(sewn) { "sewn and pinned" } else { "sewn" }
    return "{place}: {sewn.lean().name} diamond {state}"
  }

  wanted = aim.diamond(game.panel) else return "{place}: no diamond fits"
  "{place}: {wanted.lean().name} diamond fits"
}
