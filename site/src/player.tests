// What the page tests do to the board, and read back from it.
import json
import test_tabs { BrowserTab, css, open_blank_tab, open_tab, wait }
import ./rules/box { RemnantBox }
import ./rules/grid { Diamond }
import ./rules/pieces { Piece }
import ./rules/progress { Progress }
import ./rules/samples { saved_work, solution }
import ./rules/work { Work }
import ./shapes/plane { Point }

pub const coat_key = "harlequin-coat"
pub const box_key = "harlequin-remnants"

const column_width = 20.0
const row_height = 34.641

// Row 12.5 is halfway down row 12, and column 7.5 is on the side between columns 7 and 8.
pub fn point(tab: BrowserTab, row: F64, column: F64) {
  tab.point_at(css("#board"), column * column_width, row * row_height)
}

pub fn click(tab: BrowserTab, row: F64, column: F64) {
  point(tab, row, column)
  tab.pointer_down()
  tab.pointer_up()
}

// The finger stays there until `tab.finger_up`.
pub fn touch(tab: BrowserTab, row: F64, column: F64, finger: Int = 1) {
  tab.finger_down(css("#board"), column * column_width, row * row_height, finger: finger)
}

pub fn slide(tab: BrowserTab, row: F64, column: F64, finger: Int = 1) {
  tab.finger_move(css("#board"), column * column_width, row * row_height, finger: finger)
}

// Clicks on each diamond's place, which may sew, unpick, pin or unpin it.
pub fn press_diamonds(tab: BrowserTab, diamonds: [Diamond]) {
  for diamond in diamonds {
    spot = plane.center(diamond.up).toward(plane.middle(diamond), 0.7)
    click(tab, spot.y / row_height, spot.x / column_width)
  }
}

// Pins has to be off, and is left off.
pub fn pin(tab: BrowserTab, diamonds: [Diamond]) {
  tab.click("Pins")
  press_diamonds(tab, diamonds)
  tab.click("Pins")
}

pub data Screen { width: Int, height: Int, has_touch: Bool = true }

pub fn Screen.open(self, address: Str) -> BrowserTab {
  tab = open_blank_tab()
  if @has_touch { tab.add_touch_screen() }
  tab.resize(@width, @height)
  tab.visit(address)
  tab.set_frame_rate(4)
  tab.set_reduced_motion(true)
  tab
}

// Presses a place in the window, whatever has come to be there.
pub fn Screen.press(self, tab: BrowserTab, place: Point) {
  surface = css(if tab.count(css("dialog")) > 0 { "dialog" } else { ".workshop" })
  box = tab.bounding_box(surface)
  if @has_touch {
    tab.finger_down(surface, place.x - box.x, place.y - box.y)
    tab.finger_up()
  } else {
    tab.point_at(surface, place.x - box.x, place.y - box.y)
    tab.pointer_down()
    tab.pointer_up()
  }
}

pub fn Screen.press_twice(self, tab: BrowserTab, place: Point) {
  @press(tab, place)
  wait(120ms)
  @press(tab, place)
}

pub fn middle_of(tab: BrowserTab, target: Str) -> Point {
  box = tab.bounding_box(target)
  Point { x: box.x + box.width / 2.0, y: box.y + box.height / 2.0 }
}

// How many diamonds lean left, stand upright and lean right.
pub fn sewn(tab: BrowserTab) -> List<Int> {
  ["left", "upright", "right"].map(lean => tab.count(css("#board .silk.lean-{lean}")))
}

pub fn verdict(tab: BrowserTab) -> List<Text> { tab.texts(css(".verdict h3, .verdict p")) }

pub fn heading(tab: BrowserTab) -> Text { tab.texts(css("main h2")).join("") }

pub fn tally(tab: BrowserTab) -> Text { tab.texts(css(".tally")).join("") }

pub fn is_pinning(tab: BrowserTab) -> Bool { tab.attribute("Pins", "aria-pressed") == "true" }

pub fn finish_by_hints(tab: BrowserTab) {
  while tab.is_visible("Hint") and tab.is_enabled("Hint") { tab.click("Hint") }
}

pub fn start_over_and_agree(tab: BrowserTab) {
  for button in ["Start over", "Unpick it all"] { tab.click(button) }
}

// These pieces are finished, each with no dead end and no hint.
pub fn progress_with(pieces: [Piece]) -> Progress {
  Progress { works: Map.of(pieces, piece => (piece, saved_work(solution(piece)))) }
}

// Only this piece has any work, and it's the one that was last open.
pub fn progress_at(piece: Piece, work: Work) -> Progress {
  Progress { last_opened: piece, works: Map.of([piece], it => (it, work)) }
}

// Replaces the text of each save that's given.
pub fn reload_with(tab: BrowserTab, coat: Str? = none, box: Str? = none) {
  if coat is not none { tab.store(:unsent, coat_key, coat) }
  if box is not none { tab.store(:unsent, box_key, box) }
  tab.reload()
}

pub fn open_with(saved: Progress) -> BrowserTab {
  tab = open_tab("/")
  reload_with(tab, coat: json.encode(saved))
  tab
}

pub fn open_with_finished(pieces: [Piece]) -> BrowserTab { open_with(progress_with(pieces)) }

pub fn open_at(piece: Piece, work: Work) -> BrowserTab { open_with(progress_at(piece, work)) }

pub fn open_with_box(address: Str, saved: RemnantBox) -> BrowserTab {
  tab = open_tab(address)
  reload_with(tab, box: json.encode(saved))
  tab
}

// Another tab saves this as the left cuff's work, and the news hasn't yet reached this one.
pub fn save_cuff_unheard(tab: BrowserTab, work: Work) {
  tab.store(:unsent, coat_key, json.encode(progress_at(:left_cuff, work)), is_heard: false)
}

pub fn ask_for(tab: BrowserTab, grade: Str, number: Str) {
  for control in ["Remnants", grade] { tab.click(control) }
  tab.type("Number", number)
  tab.click("Open")
}
