// What the player has done on the coat so far.
import json { Json }
import ./grid { Diamond }
import ./pieces { Piece }
import ./rescue
import ./work { Work }

pub data Progress { last_opened: Piece = :left_cuff, works: Map<Piece, Work> = Map() }
Progress is Json

// Returns none only if the text isn't JSON.
pub fn Progress.from_save(text: Str) -> Progress? {
  if json.try_decode<Progress>(text) is some(sound) { return sound }
  damaged = try rescue.read_leniently(text)
  Progress.rescued(damaged.root())
}

// Keeps each part that can be read, so that one flaw doesn't lose the whole coat.
fn Progress.rescued(saved: json.Node) -> Progress {
  var progress = Progress {}
  if rescue.value<Piece>(saved.at("last_opened")) is some(piece) { progress.last_opened = piece }
  for entry in rescue.items(saved.at("works")) {
    piece = rescue.value<Piece>(entry.item(0)) else continue
    progress.works[piece] = Work.rescued(entry.item(1))
  }

  progress
}

// A reload reads back just what was saved.
pub proof fn survives_a_reload(progress: Progress) {
  claim Progress.from_save(json.encode(progress)) == progress
}

pub fn Progress.work(self, piece: Piece) -> Work { @works.get(piece) else Work() }

pub fn Progress.finished(self) -> List<Piece> {
  claim every piece: Piece {
    result.has(piece) == @work(piece).panel(piece.pattern()).is_finished()
  }

  var done = List<Piece>()
  for index, piece in Piece.all {
    invariant every other: Piece {
      done.has(other) == (Int(other) < index and @work(other).panel(other.pattern()).is_finished())
    }

    if @work(piece).panel(piece.pattern()).is_finished() { done.push(piece) }
  }

  done
}

// The work on all the pieces, added together.
pub data Total { diamonds: List<Diamond>, pins: List<Diamond>, dead_ends: Int, hints: Int }

pub fn Progress.total(self) -> Total {
  Total {
    diamonds: Piece.all.flat_map(piece => @work(piece).panel(piece.pattern()).diamonds),
    pins: Piece.all.flat_map(piece => @work(piece).pins(piece.pattern())),
    dead_ends: @works.values().sum(work => Int(work.dead_ends())),
    hints: @works.values().sum(work => Int(work.hints())),
  }
}

// The first unfinished piece after this one, going round to the start if need be.
pub fn next_piece(current: Piece, finished: [Piece]) -> Piece? {
  waiting = Piece.all.filter(piece => not finished.has(piece))
  waiting.min_by(piece => (Int(piece) - Int(current) - 1).floor_mod(Piece.all.size))
}
