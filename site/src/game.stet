// The state of the game, and the moves that change it.
import storage
import extra/undo { History }
import ./cubes/landscape
import ./rules/grid { Diamond }
import ./rules/hint { Hint, take_hint }
import ./rules/outlook { survey }
import ./rules/panel { Panel }
import ./rules/pieces { Piece }
import ./rules/progress { Progress }
import ./rules/work { Work }

// Undo would wipe out what another tab has sewn, so a change from there ends the history.
live saved = storage.slot("harlequin-coat", Progress {}, on.outside_change: forget_moves())

pub var piece: Piece = @saved.value.last_opened

// This is none once any other move has followed the hint.
pub var latest_hint: Hint? = none
var history = History<List<Diamond>>.new()
var wants_trouble_shown = false
var wants_flat = false
var wants_whole_coat = true

pub live coat = @saved.value
pub live finished = @coat.finished()
pub live shows_whole_coat = @wants_whole_coat and @finished.size == Piece.all.size
pub live work = @coat.work(@piece)
pub live cut = @piece.cut()
pub live panel = @work.panel(@piece)
pub live outlook = survey(@panel)
pub live is_dead_end = @outlook is :dead_end(_)
pub live is_finished = @panel.is_finished()
pub live is_tilted = @is_finished and not @wants_flat

pub live covering = if @is_finished {
  some(landscape.covering(@cut, @panel.diamonds))
} else {
  none
}

pub live can_undo = @history.can_undo()
pub live can_redo = @history.can_redo()

pub live shaded_pocket = match @outlook {
  :dead_end(pocket) if @wants_trouble_shown => some(pocket)
  else => none
}

pub fn open(chosen: Piece) {
  @wants_whole_coat = false
  if chosen == @piece { return }
  @piece = chosen
  @saved.change(it => it.last_opened = chosen)
  forget_moves()
}

pub fn sew(diamond: Diamond) {
  var next = copy @panel
  if not next.sew(diamond) { return }
  was_dead_end = @is_dead_end
  move_to(next)
  if @is_dead_end and not was_dead_end {
    var counted = copy @work
    counted.count_dead_end()
    keep(counted)
  }
}

pub fn unpick(diamond: Diamond) {
  var next = copy @panel
  next.unpick(diamond)
  move_to(next)
}

pub fn ask_for_hint() {
  var next = copy @panel
  given = take_hint(edit next) else return
  move_to(next)
  var counted = copy @work
  counted.count_hint()
  keep(counted)
  @latest_hint = given
}

pub fn step_back() {
  var diamonds = copy @panel.diamonds
  if @history.undo(edit diamonds) { lay_out(diamonds) }
}

pub fn step_forward() {
  var diamonds = copy @panel.diamonds
  if @history.redo(edit diamonds) { lay_out(diamonds) }
}

pub fn start_over() {
  keep(Work())
  forget_moves()
}

pub fn toggle_trouble() {
  @wants_trouble_shown = @is_dead_end and not @wants_trouble_shown
}

pub fn toggle_tilt() { @wants_flat = not @wants_flat }

pub fn show_whole_coat() {
  @wants_whole_coat = true
  @wants_flat = false
}

fn move_to(next: Panel) {
  @history.record(@panel.diamonds)
  lay_out(next.diamonds)
}

fn lay_out(diamonds: [Diamond]) {
  var changed = copy @work
  changed.diamonds = diamonds
  keep(changed)
  @latest_hint = none
  @wants_flat = false
  @wants_whole_coat = @finished.size == Piece.all.size

  // Each new dead end is a puzzle of its own, so it isn't shaded until the player asks.
  if not @is_dead_end { @wants_trouble_shown = false }
}

fn keep(changed: Work) {
  current = @piece
  @saved.change(it => it.works[current] = copy changed)
}

fn forget_moves() {
  @history.clear()
  @wants_flat = false
  @latest_hint = none
  @wants_trouble_shown = false
}
