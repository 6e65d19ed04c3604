import ./model
import ./pieces { Piece }
import ./samples { diamond, saved_work, shuffled_diamonds }

test "saved diamonds that overlap or miss the cloth are dropped" {
  good = diamond(12, 8, :left)
  work = saved_work([diamond(0, 0, :right), good, diamond(12, 8, :upright), good])
  expect work.panel(Piece.left_cuff.pattern()).diamonds == [good]
}

test "either a dead end or a hint costs the star" {
  expect Work().is_flawless()
  expect not saved_work([], dead_ends: 1).is_flawless()
    and not saved_work([], hints: 1).is_flawless()
}

test "coming back to a dead end that a save left uncounted costs the star" {
  mistake = diamond(12, 8, :upright)
  var work = saved_work([mistake]), history = History<List<Diamond>>.new()
  for move in [Move.unpick(mistake), :undo, :redo, :undo] {
    expect work.play(move, Piece.left_cuff.pattern(), edit history) == :made
  }

  expect work.dead_ends() == 1
}

type Whim = sew(seed: u32) | unpick(place: u8) | hint | undo | redo
type Whims = List<Whim> where it.size <= 40

fn Whim.move_on(self, panel: Panel) -> Move? {
  match self {
    :sew(seed) => :sew(try shuffled_diamonds(panel, seed).first())
    :unpick(place) => :unpick(try panel.diamonds.get(Int(place) % (panel.diamonds.size + 1)))
    :hint => :hint
    :undo => :undo
    :redo => :redo
  }
}

test "any run of moves agrees with a plain timeline and tally" (piece: Piece, whims: Whims) {
  var work = Work(), history = History<List<Diamond>>.new()
  var timeline: List<Panel> = [work.panel(piece.pattern())], now = 0, dead_ends = 0, hints = 0
  for whim in whims {
    move = whim.move_on(timeline[now]) else continue
    was_open = model.pairings(model.free(timeline[now])) > 0
    outcome = work.play(move, piece.pattern(), edit history)
    if move is :undo | :redo {
      now = (now + if move == :undo { -1 } else { 1 }).clamp(0, timeline.size - 1)
    } else if outcome != :refused {
      now += 1
      timeline.truncate(now)
      timeline.push(work.panel(piece.pattern()))
    }

    is_open = model.pairings(model.free(timeline[now])) > 0
    if move is :sew(_) and was_open and not is_open { dead_ends += 1 }
    if outcome is :hinted(_) { hints += 1 }
    expect work.panel(piece.pattern()) == timeline[now] and (is_open or move != :hint)
    expect work.dead_ends() == dead_ends and work.hints() == hints
  }
}
