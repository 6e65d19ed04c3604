// What the player has done so far.
import ./grid { Diamond }
import ./panel { Panel }
import ./pieces { Piece }

// One attempt at a piece. Its counts only grow, until the player starts over.
pub data Work { diamonds: List<Diamond> = [], dead_ends: Int = 0, hints: Int = 0 }

pub fn Work.panel(self, piece: Piece) -> Panel {
  var panel = Panel(piece.cut().cloth)
  for diamond in @diamonds { _ = panel.sew(diamond) }
  panel
}
