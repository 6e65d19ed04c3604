import random
import ./model
import ./pieces { Piece }
import ./samples { diamond, drawn, half_sewn, hexagon, muddled, ways_to_finish }

test "a hint picks a triangle that has only one neighbor left" {
  var panel = drawn(["  ^v^", "v^v^v"])
  expect take_hint(edit panel) == some(:sewed(diamond(1, 1, :left), true))
  expect take_hint(edit panel) is some(:sewed(_, false))
}

test "at a dead end, a hint unpicks the mistake and keeps the good work that came after it" {
  var panel = hexagon()
  (mistake, good) = (diamond(1, 5, :left), diamond(3, 5, :right))
  expect panel.sew(diamond(0, 2, :right)) and panel.sew(diamond(0, 6, :left))
  expect panel.sew(mistake) and panel.sew(good)
  expect take_hint(edit panel) == some(:unpicked([mistake]))
  expect panel.diamonds.size == 3 and panel.diamonds.has(good)
}

test "there's no hint for a finished panel, or for cloth that nothing could cover" {
  var finished = drawn(["^v"]), odd = drawn(["^v^"])
  expect finished.sew(diamond(0, 0, :right))
  expect take_hint(edit finished) is none and take_hint(edit odd) is none
}

test "hints alone finish a panel from anywhere" (seed: u32) {
  var panel = half_sewn(seed)
  while take_hint(edit panel) is not none { expect ways_to_finish(panel) > 0 }
  expect panel.diamonds.size == 12
}

test "a hint unpicks no diamond that could have stayed" (seed: u32) {
  var panel = half_sewn(seed)
  some(:unpicked(removed)) = take_hint(edit panel) else return
  for gone in removed {
    var with_it = copy panel
    expect with_it.sew(gone) and ways_to_finish(with_it) == 0
  }
}

test "on the real pieces, a hint unpicks just what couldn't join the older work" (
  piece: Piece,
  seed: u32,
) {
  var panel = muddled(piece, seed), kept = List<Diamond>(), mistakes = List<Diamond>()
  for sewn in panel.diamonds {
    is_safe = model.pairings(model.uncovered(panel.cloth, kept + [sewn])) > 0
    if is_safe { kept.push(sewn) } else { mistakes.push(sewn) }
  }

  if mistakes.is_empty() { return }
  expect take_hint(edit panel) == some(:unpicked(mistakes))
  expect panel.diamonds == kept
}

test "a hint unpicks an older diamond to spare a pinned one, but not if both are pinned" {
  (older, newer) = (diamond(13, 7, :upright), diamond(13, 9, :right))
  var panel = Panel.sewn(Piece.left_cuff.cut().cloth, [older, newer])
  (pins, gone) = each(([newer][..], older), ([older][..], newer), ([newer, older][..], newer))
  expect take_hint(edit panel, pins: pins) == some(:unpicked([gone]))
}

test "on the real pieces, a hint keeps the pinned work, then the older, and all in its order" (
  piece: Piece,
  seed: u32,
) {
  var panel = muddled(piece, seed), rng = random.new(seed), kept = List<Diamond>()
  sewn = copy panel.diamonds
  pins = rng.sample(sewn, rng.below(sewn.size + 1))
  for next in sewn.sorted_by(it => not pins.has(it)) {
    if model.pairings(model.uncovered(panel.cloth, kept + [next])) > 0 { kept.push(next) }
  }

  if kept.size == sewn.size { return }
  expect take_hint(edit panel, pins: pins) == some(:unpicked(sewn.filter(it => not kept.has(it))))
  expect panel.diamonds == sewn.filter(it => kept.has(it))
  if model.pairings(model.uncovered(panel.cloth, pins)) > 0 { expect pins.all(it => kept.has(it)) }
}

test "on the real pieces, hints give true reasons all the way to the finish" (
  piece: Piece,
  seed: u32,
) {
  var panel = muddled(piece, seed)
  _ = take_hint(edit panel)
  while not panel.is_finished() {
    free = model.free(panel)
    cornered = free.filter(triangle => model.beside([triangle], free).size == 1)
    some(:sewed(sewn, is_forced)) = take_hint(edit panel) else panic("the hint should sew")
    expect is_forced == not cornered.is_empty()
    expect is_forced == (cornered.has(sewn.up) or cornered.has(sewn.down))
  }

  expect model.free(panel).is_empty()
}
