// One attempt at a piece: its diamonds, and the counts that decide its star.
import json { Json }
import ./grid { Diamond }
import ./panel { Panel }
import ./pieces { Piece }

// Play can't come near this type's limit, and the counts of all the pieces add up in an Int.
pub type Count = u32

pub type Work { pub diamonds: List<Diamond> = [], saved_dead_ends: Int = 0, saved_hints: Int = 0 }

pub Work is Json {
  saved_dead_ends as "dead_ends"
  saved_hints as "hints"
}

pub fn Work.new() -> Work { Work {} }

// Saved text may have been edited, so each diamond is sewn afresh, and dropped if it doesn't fit.
pub fn Work.panel(self, piece: Piece) -> Panel { Panel.sewn(piece.cut().cloth, @diamonds) }

pub fn Work.dead_ends(self) -> Count { count_from(@saved_dead_ends) }

pub fn Work.hints(self) -> Count { count_from(@saved_hints) }

// An impossible count is read as one. Refusing it would lose the whole saved coat, and reading it
// as none would give a star for it.
fn count_from(saved: Int) -> Count {
  claim (result == 0) == (saved == 0)

  Count.of(saved) else 1
}

pub fn Work.is_flawless(self) -> Bool { @dead_ends() == 0 and @hints() == 0 }

pub fn Work.count_dead_end(edit self) { @saved_dead_ends = Int(@dead_ends().saturating_add(1)) }

pub fn Work.count_hint(edit self) { @saved_hints = Int(@hints().saturating_add(1)) }
