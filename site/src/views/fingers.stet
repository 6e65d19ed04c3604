// The fingers that are on the screen. They're followed all over the page, since one may land before
// the panel is drawn or uncovered.
import browser
import page
import ../shapes/plane { Point }

// Where in the window a finger landed, and on what.
data Finger { place: Point, target: Element }

var down = Map<Int, Finger>()

task follow {
  window.on_pointerdown(event => {
    if event.pointer_type != "touch" { return }
    target = event.target?.as<Element>() else return

    // A primary finger has the screen to itself, even if another's lifting was never heard.
    if event.is_primary { @down.clear() }
    place = Point { x: event.client_x, y: event.client_y }
    @down[event.pointer_id] = Finger { place, target }
  }, capture: true)

  window.on_pointerup(event => _ = @down.swap_remove(event.pointer_id), capture: true)
  await until false
}

// A finger that the browser takes over, to scroll or zoom, gets no pointerup. Its touchend goes to
// what it landed on, and stops there if that's been removed.
task hear_last_lift {
  run while not @down.is_empty()
  restart on @down

  var targets = @down.map((_, finger) => finger.target)
  targets.push(document.document_element)
  for target in targets {
    target.on_touchend(event => if event.touches.is_empty() { @down.clear() })
    target.on_touchcancel(event => if event.touches.is_empty() { @down.clear() })
  }

  await until false
}

// `besides` is a pointer to leave out.
pub fn any_on_panel(besides: Int? = none) -> Bool {
  @down.any((id, finger) => id != besides and is_on_panel(finger.place))
}

fn is_on_panel(place: Point) -> Bool {
  box = page.rect(".stage") else return false
  0.0 <= place.x - box.x <= box.width and 0.0 <= place.y - box.y <= box.height
}
