// The state of the game, and the moves that change it.
import ./rules/grid { Diamond }
import ./rules/outlook { survey }
import ./rules/panel { Panel }
import ./rules/pieces { Piece }

pub var piece = Piece.left_cuff
pub var panel = Panel(Piece.left_cuff.cut().cloth)

pub live cut = @piece.cut()
pub live outlook = survey(@panel)

pub fn sew(diamond: Diamond) { _ = @panel.sew(diamond) }

pub fn unpick(diamond: Diamond) { @panel.unpick(diamond) }
