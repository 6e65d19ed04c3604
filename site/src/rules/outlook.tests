import ./grid { Triangle }
import ./model
import ./pieces { Piece }
import ./samples { at, diamond, drawn, half_sewn, muddled, played, ways_to_finish }

test "a strip has one way to be finished" {
  :open(rest) = survey(drawn(["^v^v"])) else panic("it should be open")
  expect Set.of(rest) == Set.of([diamond(0, 0, :right), diamond(0, 2, :right)])
}

test "a panel with no cloth is already finished" { expect survey(drawn([])) == :open([]) }

test "a triangle that's walled in is a pocket by itself" {
  var panel = drawn(["^v^v^v"])
  expect panel.sew(diamond(0, 4, :left))
  expect survey(panel) == :dead_end(Pocket { triangles: Set.of([at(0, 5)]) })
}

test "a panel can be a dead end though it has as many triangles of each kind" {
  expect survey(drawn(["^v^v^  v^v"]))
    == :dead_end(Pocket { triangles: Set.of([at(0, 7), at(0, 9)]), neighbors: Set.of([at(0, 8)]) })
}

test "the survey agrees with trying every way" (seed: u32) {
  panel = half_sewn(seed)
  expect (survey(panel) is :open(_)) == (ways_to_finish(panel) > 0)
}

test "no smaller part of a pocket is short of neighbors" (seed: u32) {
  panel = half_sewn(seed)
  :dead_end(pocket) = survey(panel) else return
  triangles = pocket.triangles.keys()
  for choice in 0..(1 << triangles.size) - 1 {
    var size = 0, neighbors = Set<Triangle>()
    for index, triangle in triangles {
      if ((choice >> index) & 1) == 0 { continue }
      size += 1
      neighbors.extend(triangle.neighbors().filter(other => panel.is_free(other)))
    }

    expect neighbors.size >= size
  }
}

test "on the real pieces, the verdict and its pocket agree with the model" (
  piece: Piece,
  seed: u32,
) {
  _ = checked_pocket_size(played(piece, seed, 3))
  _ = checked_pocket_size(muddled(piece, seed))
}

test "pockets of every size up to 18, and some larger ones, agree with the model" {
  var sizes = Set<Int>()
  for piece in Piece.all {
    for seed in 0..24 {
      sizes.add(checked_pocket_size(played(piece, u32(seed), seed % 12)))
    }
  }

  for size in 1..=18 { expect sizes.has(size) }
  expect sizes.any(size => size > 24)
}

// Returns 0 if the panel can be finished.
fn checked_pocket_size(panel: Panel) -> Int {
  (free, outlook) = (model.free(panel), survey(panel))
  expect (outlook is :open(_)) == (model.pairings(free) > 0)
  :dead_end(pocket) = outlook else return 0
  expect pocket.neighbors == model.beside(pocket.triangles.keys(), free)

  // Without any one of its triangles, the rest can be paired. So no smaller part of it is short.
  spot = Set.of(pocket.triangles.keys() + pocket.neighbors.keys())
  for left_out in pocket.triangles {
    expect free.has(left_out) and model.pairings(spot.filter(other => other != left_out)) > 0
  }

  pocket.triangles.size
}
