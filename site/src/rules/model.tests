// A plain model of the puzzle, which is quick enough for the real pieces. It reads a panel's
// fields, but calls none of the rules, so it can't share a mistake with them.
import ./grid { Diamond, Triangle }
import ./panel { Panel }
import ./samples { half_sewn, hexagon, ways_to_finish }

pub fn free(panel: Panel) -> Set<Triangle> { uncovered(panel.cloth, panel.diamonds) }

pub fn uncovered(triangles: Set<Triangle>, diamonds: [Diamond]) -> Set<Triangle> {
  covered = Set.of(diamonds.flat_map(diamond => [diamond.up, diamond.down]))
  triangles.filter(triangle => not covered.has(triangle))
}

// The triangles of `among` that share a side with any of `group`.
pub fn beside(group: [Triangle], among: Set<Triangle>) -> Set<Triangle> {
  among.filter(other => group.any(it => follows(it, other) or follows(other, it)))
}

// Whether `later` is just to the right of `earlier`, or just under its flat base.
fn follows(earlier: Triangle, later: Triangle) -> Bool {
  step = (later.row - earlier.row, later.column - earlier.column)
  step == (0, 1) or (step == (1, 0) and (earlier.row + earlier.column) % 2 == 0)
}

// Counts the ways to pair up the triangles. It takes them in reading order, and keeps a count for
// each list of later triangles that the earlier ones may have taken.
pub fn pairings(triangles: Set<Triangle>) -> Int {
  order = triangles.keys().sorted_by(triangle => (triangle.row, triangle.column))
  places = List.filled_by(order.size, place => Int(place))
  var counts = Map<List<Int>, Int>()
  counts[List<Int>()] = 1
  for here, triangle in order {
    partners = places.filter(there => follows(triangle, order[there]))
    for taken, count in replace(edit counts, Map()) {
      if taken.has(here) {
        counts.get_or_insert(taken.filter(other => other != here), 0) += count
        continue
      }

      for partner in partners.filter(other => not taken.has(other)) {
        counts.get_or_insert((taken + [partner]).sorted(), 0) += count
      }
    }
  }

  counts.values().sum()
}

expect pairings(hexagon().cloth) == 20

test "the model agrees with trying every way" (seed: u32) {
  panel = half_sewn(seed)
  expect pairings(free(panel)) == ways_to_finish(panel)
}
