import extra/undo { History }
import ./samples {
  box_with, box_with_pinned_muddle, diamond, easy, hard, junk, saved_work, way_to_finish,
}
import ./work { Snapshot }

test "a remnant's standing goes by what fits its cloth, and by its counts" {
  all = way_to_finish(pattern_of(easy(3)))
  stray = diamond(40, 40, :left)
  (work, standing) = each(
    (saved_work([]), Standing.untouched),
    (saved_work([stray]), Standing.untouched),
    (saved_work([], hints: 1), Standing.begun),
    (saved_work([], dead_ends: 1), Standing.begun),
    (saved_work(all[1..] + [stray]), Standing.begun),
    (saved_work(all, dead_ends: 1), Standing.finished),
    (saved_work(all, hints: -1), Standing.finished),
    (saved_work(all), Standing.starred),
  )
  var box = RemnantBox()
  box.keep(easy(3), work)
  expect box.standing(easy(3)) == standing and box.standing(hard(3)) == :untouched
}

test "touched remnants are listed by number, until they're started over" {
  var box = box_with([easy(100), hard(3), easy(10), easy(9)])
  box.keep(easy(10), Work())
  expect box.touched(:easy) == [(easy(9), :starred), (easy(100), :starred)]
  expect box.touched(:medium).is_empty() and box.works.size == 3
}

test "the next unfinished remnant goes round, and a surprise is never touched or open" {
  var box = box_with([easy(998), easy(999), easy(1)])
  box.keep(easy(2), saved_work([], hints: 1))
  expect box.next_unfinished(easy(998)) == easy(2) and box.next_unfinished(hard(998)) == hard(999)
  expect box.surprises(:easy, easy(3)) == Grade.easy.remnants()[3..997]

  full = box_with(Grade.easy.remnants())
  expect full.next_unfinished(easy(5)) is none and full.surprises(:easy, none).is_empty()
}

type Part = name | work | diamonds | diamond(place: u8) | dead_ends | hints

test "junk in any one part of the box costs just that part" (part: Part, pick: u8) {
  var diamonds = way_to_finish(pattern_of(easy(9))), dead_ends = 2, hints = 3
  var expected = box_with([hard(1), easy(9), easy(10)])
  expected.keep(easy(9), saved_work(diamonds, dead_ends: dead_ends, hints: hints))
  (text, packed) = (json.encode(expected), expected.works[easy(9)])
  (lead, sound) = match part {
    :name => ("", json.encode(easy(9)))
    :work => ("", json.encode(packed))
    :diamonds => ("", json.encode(replace(edit diamonds, []).map(it => it.code())))
    :diamond(place) => ("", json.encode(diamonds.remove(Int(place) % diamonds.size).code()))
    :dead_ends => (`"dead_ends":`, json.encode(replace(edit dead_ends, 1)))
    :hints => (`"hints":`, json.encode(replace(edit hints, 1)))
  }

  entry = json.encode((easy(9), packed))
  flawed = entry.replace(lead + sound, lead + junk[Int(pick) % junk.size])
  expected.keep(easy(9), saved_work(diamonds, dead_ends: dead_ends, hints: hints))
  if part is :name | :work { expected.keep(easy(9), Work()) }
  found = RemnantBox.from_save(text.replace(entry, flawed))
  for it in [hard(1), easy(9), easy(10)] { expect found?.work(it) == expected.work(it) }
}

test "a remnant that doesn't exist is dropped, and only text that isn't JSON is given up" {
  text = json.encode(box_with([easy(9), easy(10)]))
  expect RemnantBox.from_save(text.replace(`"number":9`, `"number":1000`)) == box_with([easy(10)])
  expect RemnantBox.from_save(`{"works":[[`) is none
}

test "junk for one pin costs just that pin, and junk for them all costs just the pins" {
  (sewn, flaws) = (way_to_finish(pattern_of(easy(9))), junk + ["-7", "99999999"])
  codes = sewn[..3].map(it => it.code())
  (sound, left) = each((json.encode(codes[0]), sewn[1..3]), (json.encode(codes), sewn[..0]))
  var box = RemnantBox()
  box.keep(easy(9), saved_work(sewn, pins: sewn[..3]))
  (head, some(tail)) = json.encode(box).cut_text(`"pins":`) else panic("no pins were saved")
  found = RemnantBox.from_save(head + `"pins":` + tail.replace(sound, flaws[each(0..flaws.size)]))
  expect found?.work(easy(9)) == saved_work(sewn, pins: left)
}

test "a box from before pins has none" {
  text = `{"works":[[{"grade":"easy","number":1},{"diamonds":[40161],"dead_ends":2,"hints":3}]]}`
  expect RemnantBox.from_save(text)?.work(easy(1))
    == saved_work([diamond(4, 16, :upright)], dead_ends: 2, hints: 3)
}

test "a hard remnant that's all pinned at a dead end gives up just the pins in the way" {
  var box = box_with_pinned_muddle(hard(42)), history = History<Snapshot>.new()
  var work = box.work(hard(42))
  pattern = pattern_of(hard(42))
  (before, in_the_way) = (work.pins(pattern), work.pins_in_the_way(pattern))
  expect work.play(:hint, pattern, edit history) == :hinted(:unpicked(in_the_way))
  box.keep(hard(42), work)
  expect box.work(hard(42)).pins(pattern) == before.filter(it => not in_the_way.has(it))
}
