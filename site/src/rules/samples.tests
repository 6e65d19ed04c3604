// Panels for the tests of the rules.
import json
import random
import ./box { RemnantBox }
import ./grid { Diamond, Lean, Place, Triangle }
import ./outlook { survey }
import ./panel { Panel }
import ./pattern { Pattern }
import ./pieces { Piece }
import ./remnant { Number, Remnant }
import ./stock { pattern_of }
import ./work { Work }

pub fn at(row: Place, column: Place) -> Triangle { Triangle { row, column } }

pub fn diamond(row: Place, column: Place, lean: Lean) -> Diamond {
  Diamond.leaning(at(row, column), lean) else panic("the diamond is off the grid")
}

// A panel with a triangle wherever a row has anything but a space.
pub fn drawn(rows: [Str]) -> Panel {
  var cloth = Set<Triangle>()
  for row, line in rows {
    for column, mark in line.bytes {
      if mark != ' ' { cloth.add(at(row, column)) }
    }
  }

  Panel(cloth)
}

// A hexagon with two triangles along each side, which can be finished in 20 ways.
pub fn hexagon() -> Panel { drawn(["  ^v^v^", " ^v^v^v^", " v^v^v^v", "  v^v^v"]) }

// The hexagon after a few careless stitches, which often leave it at a dead end.
pub fn half_sewn(seed: u32) -> Panel {
  var panel = hexagon(), rng = random.new(seed)
  for triangle in rng.sample(panel.cloth.keys(), rng.below(16)) {
    _ = panel.sew(Diamond.leaning(triangle, Lean.all[rng.below(3)]) else continue)
  }

  panel
}

// Counts the ways to finish by trying them all. It's the slow model that the search is held to.
pub fn ways_to_finish(panel: Panel) -> Int {
  first = panel.cloth.keys().first_where(triangle => panel.is_free(triangle)) else return 1
  var ways = 0
  for lean in Lean.all {
    var next = copy panel
    if next.sew(Diamond.leaning(first, lean) else continue) { ways += ways_to_finish(next) }
  }

  ways
}

expect ways_to_finish(hexagon()) == 20

pub fn solution(piece: Piece) -> List<Diamond> { way_to_finish(piece.pattern()) }

pub fn way_to_finish(pattern: Pattern) -> List<Diamond> {
  :open(rest) = survey(Panel(pattern.cut.cloth)) else panic("the pattern can't be finished")
  rest
}

// A piece as a fair player leaves it at their first dead end. They sew at random, but see any
// pocket of up to `eyesight` triangles coming. With luck they finish the piece.
pub fn played(piece: Piece, seed: u32, eyesight: Int) -> Panel {
  var panel = Panel(piece.cut().cloth)
  for candidate in shuffled_diamonds(panel, seed) {
    var next = copy panel
    if not next.sew(candidate) { continue }
    match survey(next) {
      :open(_) => panel = next
      :dead_end(pocket) => if pocket.triangles.size > eyesight { return next }
    }
  }

  panel
}

// One of the many ways to finish the piece.
pub fn finished(piece: Piece, seed: u32) -> Panel {
  panel = played(piece, seed, Int.max_value())
  expect panel.is_finished()
  panel
}

// A piece on which the player has gone on past a dead end, and may have made several more.
pub fn muddled(piece: Piece, seed: u32) -> Panel {
  var panel = played(piece, seed, 2)
  more = shuffled_diamonds(panel, seed)
  for candidate in more[..Int(seed) % (more.size + 1)] { _ = panel.sew(candidate) }
  panel
}

// All the diamonds that would fit, in a random order.
pub fn shuffled_diamonds(panel: Panel, seed: u32) -> List<Diamond> {
  var diamonds = List<Diamond>(), rng = random.new(seed)
  for triangle in panel.cloth.filter(it => it.is_up()) {
    diamonds.extend(Lean.all.filter_map(lean => Diamond.leaning(triangle, lean)))
  }

  rng.shuffle(edit diamonds)
  diamonds.filter(it => panel.fits(it))
}

// Reads a Work from text, as the page does, since nothing else can set its counts.
pub fn saved_work(
  diamonds: [Diamond],
  dead_ends: Int = 0,
  hints: Int = 0,
  pins: [Diamond] = [],
) -> Work {
  counts = "\"dead_ends\":{dead_ends},\"hints\":{hints}"
  text = "\{\"diamonds\":{json.encode(diamonds)},\"pins\":{json.encode(pins)},{counts}}"
  json.try_decode<Work>(text) else panic("the work can't be read")
}

pub fn easy(number: Number) -> Remnant { Remnant { grade: :easy, number } }

pub fn medium(number: Number) -> Remnant { Remnant { grade: :medium, number } }

pub fn hard(number: Number) -> Remnant { Remnant { grade: :hard, number } }

// These remnants are finished, each with no dead end and no hint.
pub fn box_with(remnants: [Remnant]) -> RemnantBox {
  var filled = RemnantBox()
  for it in remnants { filled.keep(it, saved_work(way_to_finish(pattern_of(it)))) }
  filled
}

// None of these is a piece, a remnant, a diamond or a count.
pub const junk: List<Text> = [
  "null",
  "true",
  "1.5",
  "1e30",
  "-99999999999999999999",
  `"hat"`,
  "[]",
  `{}`,
  `["hat",{}]`,
  `{"up":{"row":0,"column":0},"down":{"row":0,"column":3}}`,
  `{"up":{"row":256,"column":0},"down":{"row":256,"column":1}}`,
]

// The remnant is sewn at random until nothing more fits, and every diamond is pinned.
pub fn box_with_pinned_muddle(remnant: Remnant) -> RemnantBox {
  bare = Panel(pattern_of(remnant).cut.cloth)
  sewn = Panel.sewn(bare.cloth, shuffled_diamonds(bare, 1)).diamonds
  var filled = RemnantBox()
  filled.keep(remnant, saved_work(sewn, pins: sewn))
  filled
}
