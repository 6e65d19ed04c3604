import ./samples { junk, saved_work, solution }

test "the next piece skips those that are finished, and goes round" {
  expect next_piece(:right_cuff, [:right_cuff, :collar]) == some(:left_front)
  expect next_piece(:right_tail, [:left_cuff, :right_tail]) == some(:right_cuff)
  expect next_piece(:waist, Piece.all) is none
}

type Part = last_opened | name | work | diamonds | diamond(place: u8) | dead_ends | hints

test "junk in any one part of a save costs just that part" (piece: Piece, part: Part, pick: u8) {
  // No two counts are alike, so that each can be found in the text.
  works = Map.of(Piece.all, it => {
    (it, saved_work(solution(it), dead_ends: 10 + Int(it), hints: 20 + Int(it)))
  })

  var expected = Progress { last_opened: :waist, works }
  text = json.encode(expected)
  var diamonds = solution(piece), dead_ends = 10 + Int(piece), hints = 20 + Int(piece)
  (lead, sound) = match part {
    :last_opened => (`"last_opened":`, json.encode(replace(edit expected.last_opened, :left_cuff)))
    :name => ("[", json.encode(piece))
    :work => ("", json.encode(works[piece]))
    :diamonds => ("", json.encode(replace(edit diamonds, [])))
    :diamond(place) => ("", json.encode(diamonds.remove(Int(place) % diamonds.size)))
    :dead_ends => (`"dead_ends":`, json.encode(replace(edit dead_ends, 1)))
    :hints => (`"hints":`, json.encode(replace(edit hints, 1)))
  }

  expected.works[piece] = saved_work(diamonds, dead_ends: dead_ends, hints: hints)
  if part is :name | :work { _ = expected.works.swap_remove(piece) }
  damaged = text.replace(lead + sound, lead + junk[Int(pick) % junk.size])
  found = Progress.from_save(damaged)
  expect damaged != text and found?.last_opened == expected.last_opened
  for other in Piece.all { expect found?.work(other) == expected.work(other) }
}

test "a damaged save may lack parts too, and only text that isn't JSON is given up" {
  found = Progress.from_save(`{"works":[[],7,["collar"],["waist",{"hints":"two"}]]}`)
  expect found?.work(:waist) == saved_work([], hints: 1) and found?.work(:collar) == Work()
  expect Progress.from_save(`{"last_opened":"waist","works":[],"works":[]}`) is not none
  expect Progress.from_save(`{"works":[["waist",`) is none
}

test "junk for one pin costs just that pin, and junk for them all costs just the pins" {
  (sewn, flaw) = (solution(:collar), junk[each(0..junk.size)])
  (sound, left) = each((json.encode(sewn[0]), sewn[1..3]), (json.encode(sewn[..3]), sewn[..0]))
  saved = Progress { works: Map.of([Piece.collar], it => (it, saved_work(sewn, pins: sewn[..3]))) }
  (head, some(tail)) = json.encode(saved).cut_text(`"pins":`) else panic("no pins were saved")
  found = Progress.from_save(head + `"pins":` + tail.replace(sound, flaw))
  expect found?.work(:collar) == saved_work(sewn, pins: left)
}

test "a save from before pins has none" {
  sewn = solution(:collar)[..2]
  text = `{"works":[["collar",{"diamonds":` + json.encode(sewn) + `,"dead_ends":2,"hints":3}]]}`
  expect Progress.from_save(text)?.work(:collar) == saved_work(sewn, dead_ends: 2, hints: 3)
}
