// What a remnant has to be: one ragged piece, with its grade's numbers of diamonds and traps, and
// with at most a third of its diamonds forced. None of this knows how remnants are cut.
import ../shapes/plane
import ./cut { Cut }
import ./grid { Diamond, Triangle }
import ./model
import ./outlook { survey }
import ./panel { Panel }
import ./pieces { Piece }
import ./remnant { Grade }
import ./samples { shuffled_diamonds }

table is_in_grade(grade: Grade, diamonds: Int, traps: Int) -> Bool {
  :easy   | 20..=30 | 1..=5    => true
  :medium | 45..=55 | 6..=14   => true
  :hard   | 70..=85 | 20..=999 => true
  _       | _       | _        => false
}

pub fn meets_grade(cut: Cut, grade: Grade) -> Bool {
  (total, start) = (cut.cloth.size / 2, forced(cut))
  3 * start.diamonds.size <= total and is_in_grade(grade, total, traps(start).size)
}

// Sews any triangle that has only one free neighbor, until there's none.
pub fn forced(cut: Cut) -> Panel {
  var free = copy cut.cloth, waiting = cut.cloth.keys(), sewn = List<Diamond>()
  while waiting.pop() is some(triangle) {
    [only] = triangle.neighbors().filter(other => free.has(other)) else continue
    if not free.swap_remove(triangle) { continue }
    _ = free.swap_remove(only)
    sewn.push(Diamond.over(triangle, only) else panic("neighbors make a diamond"))
    waiting.extend(only.neighbors())
  }

  Panel.sewn(cut.cloth, sewn)
}

// Take one way to finish. Another diamond is safe just if the triangle that it robs can take a
// neighbor's partner in turn, and so on round to the partner that it gave up.
pub fn traps(panel: Panel) -> List<Diamond> {
  :open(rest) = survey(panel) else panic("the panel can't be finished")
  places = Map.of(List.filled_by(rest.size, at => Int(at)), at => (rest[at].down, at))
  robs = rest.map(diamond => diamond.up.neighbors().filter_map(other => places.get(other)))
  leads_to = places.values().map(at => reached(at, robs))
  places.values().flat_map(robber => {
    stranded = robs[robber].filter(robbed => not leads_to[robbed][robber])
    stranded.filter_map(robbed => Diamond.over(rest[robber].up, rest[robbed].down))
  })
}

fn reached(start: Int, steps: [List<Int>]) -> List<Bool> {
  var seen = List.filled(steps.size, false), waiting: List<Int> = [start]
  while waiting.pop() is some(at) {
    for next in steps[at] {
      if not seen[next] { waiting.push(next) }
      seen[next] = true
    }
  }

  seen
}

// The slow way, which tries each diamond that fits.
pub fn traps_by_trial(panel: Panel) -> List<Diamond> {
  free = model.free(panel)
  shuffled_diamonds(panel, 0).filter(it => model.pairings(model.uncovered(free, [it])) == 0)
}

// It's one ragged piece, with a button and a patch and no other holes, and it isn't too large.
pub fn is_well_cut(cut: Cut) -> Bool {
  extent = cut.extent()
  not cut.buttons.is_empty()
    and not cut.patches.is_empty()
    and Set.of(extent).size == extent.size
    and width(extent) <= waist_width
    and height(extent) <= sleeve_height
    and is_one_piece(cut.cloth)
    and is_one_piece(Set.of(extent))
    and holes(extent) == 0
    and tatters(Set.of(extent)) >= 3
}

const waist_width = width(Piece.waist.cut().extent())

const sleeve_height =
  min(height(Piece.left_sleeve.cut().extent()), height(Piece.right_sleeve.cut().extent()))

fn width(triangles: [Triangle]) -> Int { span(triangles.map(it => Int(it.column))) }

fn height(triangles: [Triangle]) -> Int { span(triangles.map(it => Int(it.row))) }

fn span(places: [Int]) -> Int { (places.max() else 0) - (places.min() else 0) + 1 }

fn is_one_piece(triangles: Set<Triangle>) -> Bool {
  var found = Set.of([triangles.key_at(0)]), visited = 0
  while visited < found.size {
    found.extend(found.key_at(visited).neighbors().filter(other => triangles.has(other)))
    visited += 1
  }

  found.size == triangles.size
}

fn tatters(all: Set<Triangle>) -> Int {
  all.count(it => it.neighbors().count(other => all.has(other)) == 1)
}

// Euler's formula, for one piece. A bay that's closed at just a point counts as a hole.
fn holes(triangles: [Triangle]) -> Int {
  all = Set.of(triangles)
  shared_sides = triangles.sum(it => it.neighbors().count(other => all.has(other))) / 2
  sides = 3 * triangles.size - shared_sides
  1 - Set.of(triangles.flat_map(plane.corners)).size + sides - triangles.size
}

// This is the same for two outlines if one is the other moved, turned or flipped.
pub fn shape(triangles: [Triangle]) -> List<(Int, Int)> {
  var centers = triangles.map(it => (Int(it.column), 3 * it.row + 1 + Int(it.is_up())))
  var views = List<List<(Int, Int)>>()
  for _ in 0..6 {
    centers = centers.map(((x, y)) => ((x - y) / 2, (3 * x + y) / 2))
    for placed in [centers.sorted(), centers.map(((x, y)) => (-x, y)).sorted()] {
      views.push(placed.map(((x, y)) => (x - placed[0].0, y - placed[0].1)))
    }
  }

  views.sorted()[0]
}

test "the quick way finds just the traps that trying each diamond does" {
  start = forced(Piece.all[each(0..Piece.all.size)].cut())
  free = model.free(start)
  expect free.all(triangle => model.beside([triangle], free).size >= 2)
  expect Set.of(traps(start)) == Set.of(traps_by_trial(start))
}

test "a cut is turned down for a missing button, a hole, or parts that meet at a point" {
  expect is_well_cut(Piece.left_tail.cut()) and not is_well_cut(Piece.collar.cut())
  expect holes(Cut.from_chart(0, 0, "  ^v^\n ^v v^\n v^v^v").extent()) == 1
  expect not is_one_piece(Cut.from_chart(0, 0, "^ ^").cloth)
}

test "a shape is known wherever it lies, and whichever way round" {
  [strip, flipped, slanting, fan] = ["^v^v", " v^v^", "  ^\n ^v\n v", "^v^\nv"].map(
    chart => shape(Cut.from_chart(0, 0, chart).extent())
  ) else panic("there are four")
  expect strip == flipped and strip == slanting and strip != fan
}
