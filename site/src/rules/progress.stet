// What the player has done so far. This is all that the page saves.
import json { Json }
import ./grid { Diamond }
import ./pieces { Piece }
import ./work { Work }

pub data Progress { last_opened: Piece = :left_cuff, works: Map<Piece, Work> = Map() }
Progress is Json

pub fn Progress.from_save(text: Str) -> Progress? { json.try_decode<Progress>(text) }

// A reload reads back just what was saved.
pub proof fn survives_a_reload(progress: Progress) {
  claim Progress.from_save(json.encode(progress)) == progress
}

pub fn Progress.work(self, piece: Piece) -> Work { @works.get(piece) else Work() }

pub fn Progress.finished(self) -> List<Piece> {
  claim every piece: Piece { result.has(piece) == @work(piece).panel(piece).is_finished() }

  var done = List<Piece>()
  for index, piece in Piece.all {
    invariant every other: Piece {
      done.has(other) == (Int(other) < index and @work(other).panel(other).is_finished())
    }

    if @work(piece).panel(piece).is_finished() { done.push(piece) }
  }

  done
}

// The work on all the pieces, added together.
pub data Total { diamonds: List<Diamond>, dead_ends: Int, hints: Int }

pub fn Progress.total(self) -> Total {
  Total {
    diamonds: Piece.all.flat_map(piece => @work(piece).panel(piece).diamonds),
    dead_ends: @works.values().sum(work => Int(work.dead_ends())),
    hints: @works.values().sum(work => Int(work.hints())),
  }
}

// The first unfinished piece after this one, going round to the start if need be.
pub fn next_piece(current: Piece, finished: [Piece]) -> Piece? {
  waiting = Piece.all.filter(piece => not finished.has(piece))
  waiting.min_by(piece => (Int(piece) - Int(current) - 1).floor_mod(Piece.all.size))
}
