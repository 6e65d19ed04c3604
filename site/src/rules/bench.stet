// What's on the bench, where the player sews.
import ./pattern { Pattern }
import ./pieces { Piece }
import ./remnant { Remnant }
import ./stock { pattern_of }

// Any panel that can be sewn.
pub type PanelId = piece(Piece) | remnant(Remnant)

pub fn PanelId.title(self) -> Text {
  match self {
    :piece(piece) => piece.title
    :remnant(remnant) => remnant.title()
  }
}

pub fn PanelId.pattern(self) -> Pattern {
  match self {
    :piece(piece) => piece.pattern()
    :remnant(remnant) => pattern_of(remnant)
  }
}

pub fn PanelId.as_remnant(self) -> Remnant? {
  if self is :remnant(remnant) { remnant } else { none }
}

// The bench is a pile. One of the coat's pieces is always at the bottom, the whole coat may lie on
// that once it's finished, and a remnant may lie on top. Taking one off uncovers what was there.
pub type Bench { pub readonly piece: Piece, wants_whole_coat: Bool, remnant: Remnant? }

pub fn Bench.new(piece: Piece, remnant: Remnant?) -> Bench {
  Bench { piece, wants_whole_coat: true, remnant }
}

// The panel that a move acts on. The whole coat may be hiding it.
pub fn Bench.open_panel(self) -> PanelId {
  if @remnant is some(remnant) { :remnant(remnant) } else { :piece(@piece) }
}

pub fn Bench.shows_whole_coat(self, is_coat_finished: Bool) -> Bool {
  @remnant is none and @wants_whole_coat and is_coat_finished
}

pub fn Bench.showing(self, chosen: PanelId) -> Bench {
  claim result.open_panel() == chosen and not result.shows_whole_coat(true)

  match chosen {
    :piece(piece) => Bench { piece, wants_whole_coat: false, remnant: none }
    :remnant(remnant) => @with_remnant(remnant)
  }
}

// With none, this takes the remnant off.
pub fn Bench.with_remnant(self, remnant: Remnant?) -> Bench { Bench { ..self, remnant } }

// This does nothing under a remnant, so that the coat is found as it was left.
pub fn Bench.want_whole_coat(edit self, is_wanted: Bool) {
  if @remnant is none { @wants_whole_coat = is_wanted }
}
