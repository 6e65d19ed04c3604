import ./model
import ./pieces { Piece }
import ./samples { diamond, saved_work, shuffled_diamonds }

test "saved diamonds that overlap or miss the cloth are dropped" {
  good = diamond(12, 8, :left)
  work = saved_work([diamond(0, 0, :right), good, diamond(12, 8, :upright), good])
  expect work.panel(Piece.left_cuff.pattern()).diamonds == [good]
}

test "either a dead end or a hint costs the star" {
  expect Work().is_flawless()
  expect not saved_work([], dead_ends: 1).is_flawless()
    and not saved_work([], hints: 1).is_flawless()
}

test "coming back to a dead end that a save left uncounted costs the star" {
  mistake = diamond(12, 8, :upright)
  var work = saved_work([mistake]), history = History<Snapshot>.new()
  for move in [Move.unpick(mistake), :undo, :redo, :undo] {
    expect work.play(move, Piece.left_cuff.pattern(), edit history) == :made
  }

  expect work.dead_ends() == 1
}

test "pinning at a dead end that a save left uncounted costs nothing, and nor does undoing it" {
  mistake = diamond(12, 8, :upright)
  var work = saved_work([mistake]), history = History<Snapshot>.new()
  for move in [Move.pin(mistake), :unpin(mistake), :undo, :undo, :redo] {
    expect work.play(move, Piece.left_cuff.pattern(), edit history) == :made and work.is_flawless()
  }
}

test "a saved pin with no diamond under it is dropped, and doesn't come back with the diamond" {
  (good, crowded, later) =
    (diamond(12, 8, :left), diamond(12, 8, :upright), diamond(13, 7, :upright))
  cuff = Piece.left_cuff.pattern()
  var work = saved_work([good, crowded], pins: [later, good, crowded, good])
  var history = History<Snapshot>.new()
  expect work.pins(cuff) == [good]
  expect work.play(:sew(later), cuff, edit history) == :made and work.pins(cuff) == [good]
}

type Whim =
  | sew(seed: u32)
  | unpick(place: u8)
  | pin(place: u8)
  | unpin(place: u8)
  | hint
  | undo
  | redo

type Whims = List<Whim> where it.size <= 40

fn Whim.move_on(self, panel: Panel) -> Move? {
  match self {
    :sew(seed) => :sew(try shuffled_diamonds(panel, seed).first())
    :unpick(place) => :unpick(try sewn_at(panel, place))
    :pin(place) => :pin(try sewn_at(panel, place))
    :unpin(place) => :unpin(try sewn_at(panel, place))
    :hint => :hint
    :undo => :undo
    :redo => :redo
  }
}

fn sewn_at(panel: Panel, place: u8) -> Diamond? {
  panel.diamonds.get(Int(place) % (panel.diamonds.size + 1))
}

// The pins after a move that leaves this panel.
fn pins_after(move: Move, pins: [Diamond], panel: Panel) -> List<Diamond> {
  panel.diamonds.filter(it => move == :pin(it) or (pins.has(it) and move != :unpin(it)))
}

test "any run of moves agrees with a plain timeline and tally" (piece: Piece, whims: Whims) {
  var work = Work(), history = History<Snapshot>.new()
  var timeline: List<(Panel, List<Diamond>)> = [(work.panel(piece.pattern()), [])]
  var now = 0, dead_ends = 0, hints = 0
  for whim in whims {
    (panel, pins) = copy timeline[now]
    move = whim.move_on(panel) else continue
    was_open = model.pairings(model.free(panel)) > 0
    foreseen = if move == :hint { work.pins_in_the_way(piece.pattern()) } else { [] }
    outcome = work.play(move, piece.pattern(), edit history)
    after = work.panel(piece.pattern())
    if move is :undo | :redo {
      now = (now + if move == :undo { -1 } else { 1 }).clamp(0, timeline.size - 1)
    } else if outcome != :refused {
      now += 1
      timeline.truncate(now)
      timeline.push((after, pins_after(move, pins, after)))
      could_all_stay = model.pairings(model.uncovered(panel.cloth, pins)) > 0
      expect foreseen.is_empty() == (move != :hint or could_all_stay)
      expect foreseen == pins.filter(it => not after.diamonds.has(it))
    }

    is_open = model.pairings(model.free(timeline[now].0)) > 0
    if move is :sew(_) and was_open and not is_open { dead_ends += 1 }
    if outcome is :hinted(_) { hints += 1 }
    expect (after, work.pins(piece.pattern())) == timeline[now] and (is_open or move != :hint)
    expect work.dead_ends() == dead_ends and work.hints() == hints
  }
}
