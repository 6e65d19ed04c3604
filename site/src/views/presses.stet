// Whether a press counts. These rules keep the player from making a move that they never meant:
//
// - The cloth ignores the second half of a double press that has uncovered it.
// - So does whatever else a pick has scrolled under the pointer.
// - While a finger rests on the panel, no other press changes the work. Keys still do.
import browser
import ../shapes/stroke { Stroke }
import ./fingers

const double_press_time = 500ms

// The second half of a double click lands within this many pixels of the first.
const double_click_reach = 24.0

// The cloth is shielded for as long as this is running.
action shield_cloth() {
  restart if running

  await sleep(double_press_time)
}

// dialogs.stet calls this for every dialog, since the cloth may lie behind its buttons.
pub fn note_dialog_closed() { shield_cloth() }

// A click on the small coat, and how far down the page was scrolled when it came.
data Pick { click: MouseEvent, scroll_y: F64 }

var latest_pick: Pick? = none

// Call this before the pick scrolls the bench into sight.
pub fn note_pick(press: PointerEvent) {
  click = browser.event_of(press.handle)?.as<MouseEvent>()
  @latest_pick = click.map(it => Pick { click: it, scroll_y: window.scroll_y })
  shield_cloth()
}

// A pick may scroll a button such as Hint under the pointer. Stet keeps a double click off that,
// but only if the browser counts it as one, which it doesn't if the mouse is a little slow or
// unsteady.
task drop_second_click {
  restart on @latest_pick

  pick = @latest_pick else return
  window.on_click(next => if pick.is_repeated_by(next) { next.stop_propagation() }, capture: true)
  await sleep(double_press_time)
  @latest_pick = none
}

// A key's click has no count, and a page that hasn't scrolled has put nothing new in the way.
fn Pick.is_repeated_by(self, next: MouseEvent) -> Bool {
  if next.detail == 0 or window.scroll_y == @scroll_y { return false }
  distance = (next.screen_x - @click.screen_x).hypot(next.screen_y - @click.screen_y)
  distance <= double_click_reach
}

pub type Effect = begins_stroke | cancels_stroke | is_ignored

// What a press on the cloth does, given the stroke that's under way.
pub fn effect_on_cloth(press: PointerEvent, stroke: Stroke?) -> Effect {
  // This comes first, so that a mouse's or a pen's other button can't cancel a stroke either.
  if press.button != 0 { return :is_ignored }

  // Another finger or pointer means a pinch or a resting hand, and then nothing should be sewn.
  if fingers.any_on_panel(besides: press.id) { return :cancels_stroke }
  if stroke is some(begun) and begun.pointer != press.id { return :cancels_stroke }

  // This comes last, since a press that's too soon to sew still has to cancel another's stroke.
  if shield_cloth.running { :is_ignored } else { :begins_stroke }
}

// The browser's menu would swallow the release of a button, but not of a finger that's held still.
pub fn menu_cancels_stroke() -> Bool { not fingers.any_on_panel() }

// Whether a click counts on a tool that sews or unpicks. A key's click has no count.
pub fn counts_on_tool(click: PointerEvent) -> Bool {
  click.click_count == 0 or not fingers.any_on_panel()
}
