// What the player has done so far. This is all that the page saves.
import json { Json }
import ./grid { Diamond }
import ./panel { Panel }
import ./pieces { Piece }

// One attempt at a piece. Its counts only grow, until the player starts over.
pub data Work { diamonds: List<Diamond> = [], dead_ends: Int = 0, hints: Int = 0 }
Work is Json

// Saved text may have been edited, so each diamond is sewn afresh, and dropped if it doesn't fit.
pub fn Work.panel(self, piece: Piece) -> Panel { Panel.sewn(piece.cut().cloth, @diamonds) }

pub fn Work.is_flawless(self) -> Bool { @dead_ends == 0 and @hints == 0 }

pub data Progress { last_opened: Piece = :left_cuff, works: Map<Piece, Work> = Map() }
Progress is Json

pub fn Progress.work(self, piece: Piece) -> Work { @works.get(piece) else Work {} }

pub fn Progress.finished(self) -> List<Piece> {
  Piece.all.filter(piece => @work(piece).panel(piece).is_finished())
}

// The work on all the pieces, added together.
pub fn Progress.total(self) -> Work {
  Work {
    diamonds: Piece.all.flat_map(piece => @work(piece).panel(piece).diamonds),
    dead_ends: @works.values().sum(work => work.dead_ends),
    hints: @works.values().sum(work => work.hints),
  }
}

// The first unfinished piece after this one, going round to the start if need be.
pub fn next_piece(current: Piece, finished: [Piece]) -> Piece? {
  waiting = Piece.all.filter(piece => not finished.has(piece))
  waiting.min_by(piece => (Int(piece) - Int(current) - 1).floor_mod(Piece.all.size))
}
