// The state of the game, and the moves that change it.
import ./rules/grid { Diamond }
import ./rules/outlook { survey }
import ./rules/panel { Panel }
import ./rules/pieces { Piece }

pub var piece = Piece.left_cuff
pub var panel = Panel(Piece.left_cuff.cut().cloth)
var wants_trouble_shown = false

pub live cut = @piece.cut()
pub live outlook = survey(@panel)
pub live is_dead_end = @outlook is :dead_end(_)

pub live shaded_pocket = if @wants_trouble_shown and @outlook is :dead_end(pocket) {
  some(pocket)
} else {
  none
}

pub fn sew(diamond: Diamond) {
  change(it => { _ = it.sew(diamond) })
}

pub fn unpick(diamond: Diamond) { change(it => it.unpick(diamond)) }

pub fn toggle_trouble() {
  @wants_trouble_shown = @is_dead_end and not @wants_trouble_shown
}

fn change(make_move: fn(edit Panel)) {
  make_move(edit @panel)

  // Each new dead end is a puzzle of its own, so it isn't shaded until the player asks.
  if not @is_dead_end { @wants_trouble_shown = false }
}
