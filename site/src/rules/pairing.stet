// Pairs up free triangles by the method of augmenting paths. A search that fails has visited just
// the triangles of a pocket, so the same search also explains each dead end.
import ./grid { Diamond, Triangle }
import ./pocket { Pocket, is_enclosed, is_short }

pub type Pairing {
  pub readonly free: Set<Triangle>,
  pub readonly partners: Map<Triangle, Triangle>,
}
  // Partners are free, lie side by side, and have only each other.
  claim every a, b in @partners { @free.has(a) and a.touches(b) and @partners.get(b) == a }

pub fn Pairing.new(take free: Set<Triangle>) -> Pairing { Pairing { free, partners: Map() } }

// Pairs as many triangles as it can, and returns a pocket for each one that's left over.
pub fn Pairing.pair_all(edit self) -> List<Pocket> {
  claim identical(@free, old @free)
  claim every pocket in result { is_short(pocket, @free) }
  claim if result.is_empty() {
    every triangle in @free { @partners.has(triangle) }
  }

  var pockets = List<Pocket>()
  for triangle in @free.keys() {
    if @partners.has(triangle) { continue }
    var tried = Pocket {}
    if not @find_partner(triangle, edit tried) { pockets.push(tried) }
  }

  pockets
}

// Gives `single` a partner, if need be by taking one from a rival who can find another. `tried`
// gathers the neighbors that have been asked, and the triangles that have run out of neighbors.
fn Pairing.find_partner(edit self, single: Triangle, edit tried: Pocket) -> Bool {
  proved require @free.has(single) and not @partners.has(single)
  proved require is_enclosed(tried, @free)
  proved require every other in tried.triangles { is_rival(other, single, @partners, tried) }
  proved require every other in tried.neighbors { @free.has(other) }
  decreases @free.size - tried.neighbors.size
  claim identical(@free, old @free)

  // A search that succeeds leaves nobody without a partner who had one.
  claim if result {
    @partners.has(single) and every other, _ in old @partners { @partners.has(other) }
  }

  // A search that fails puts every pair back, and adds one more triangle than neighbors to `tried`.
  claim result or every other: Triangle { @partners.get(other) == (old @partners).get(other) }
  claim result or (tried.triangles.has(single) and is_enclosed(tried, @free))
  claim result or shortage(tried) == shortage(old tried) + 1
  claim result or has_grown(old tried, tried, @partners)
  claim result or every other in tried.triangles {
    other == single or is_rival(other, single, @partners, tried)
  }

  neighbors = single.neighbors()
  for index, neighbor in neighbors {
    invariant every other: Triangle { @partners.get(other) == (old @partners).get(other) }
    invariant is_enclosed(tried, @free)
    invariant every other in tried.neighbors { @free.has(other) }
    invariant shortage(tried) == shortage(old tried)
    invariant has_grown(old tried, tried, @partners)
    invariant every other in tried.triangles { is_rival(other, single, @partners, tried) }
    invariant every done in neighbors[..index] {
      if @free.has(done) { tried.neighbors.has(done) }
    }

    if not @free.has(neighbor) or not tried.neighbors.add(neighbor) { continue }
    rival = @cut_in(single, neighbor) else return true

    // The search ends, since each step asks a new neighbor and there are only so many.
    proof part_is_no_larger(tried.neighbors, @free)
    spec asked = tried
    spec swapped = @partners
    if @find_partner(rival, edit tried) { return true }
    _ = @cut_in(rival, neighbor)

    // The rival has its partner back, and the pocket has gained the two of them.
    prove @partners.get(neighbor) == rival and @partners.get(rival) == neighbor
    prove every other: Triangle {
      other == single
        or other == rival
        or other == neighbor
        or @partners.get(other) == swapped.get(other)
    }

    prove not tried.triangles.has(single)
    prove not tried.triangles.has(neighbor)
    prove has_grown(asked, tried, swapped)
  }

  tried.triangles.add(single)
  false
}

// Pairs `single` with `neighbor`, and returns the triangle that this leaves alone, if any.
fn Pairing.cut_in(edit self, single: Triangle, neighbor: Triangle) -> Triangle? {
  proved require @free.has(single) and @free.has(neighbor)
  proved require single.touches(neighbor) and not @partners.has(single)
  claim identical(@free, old @free)
  claim result == (old @partners).get(neighbor)
  claim every other: Triangle {
    if other == single {
      @partners.get(other) == neighbor
    } else if other == neighbor {
      @partners.get(other) == single
    } else if result == other {
      not @partners.has(other)
    } else {
      @partners.get(other) == (old @partners).get(other)
    }
  }

  rival = @partners.put(neighbor, single)
  @partners[single] = neighbor
  if rival is some(left_alone) { _ = @partners.swap_remove(left_alone) }
  rival
}

// A rival points the same way as `single`, and holds a neighbor that has been asked.
spec fn is_rival(
  other: Triangle,
  single: Triangle,
  partners: Map<Triangle, Triangle>,
  tried: Pocket,
) -> Bool {
  other.is_up() == single.is_up()
    and partners.get(other) is some(held)
    and tried.neighbors.has(held)
}

proof fn part_is_no_larger(part: Set<Triangle>, whole: Set<Triangle>) {
  require every triangle in part { whole.has(triangle) }
  claim part.size <= whole.size

  // Each triangle of the part has a place of its own in the whole.
  pigeonhole(part.keys(), triangle => triangle, whole.keys())
}

spec fn shortage(pocket: Pocket) -> Int { pocket.triangles.size - pocket.neighbors.size }

// Nothing has left the pocket, and what has joined it came in pairs, apart from a single triangle.
spec fn has_grown(before: Pocket, after: Pocket, partners: Map<Triangle, Triangle>) -> Bool {
  keeps_triangles = every triangle in before.triangles { after.triangles.has(triangle) }
  keeps_neighbors = every neighbor in before.neighbors { after.neighbors.has(neighbor) }
  neighbors_bring_partners = every neighbor in after.neighbors {
    before.neighbors.has(neighbor)
      or (partners.get(neighbor) is some(partner) and after.triangles.has(partner))
  }

  triangles_bring_partners = every triangle in after.triangles {
    if partners.get(triangle) is some(partner) and before.neighbors.has(partner) {
      before.triangles.has(triangle)
    }
  }

  keeps_triangles and keeps_neighbors and neighbors_bring_partners and triangles_bring_partners
}

// A diamond for each pair.
pub fn Pairing.diamonds(self) -> List<Diamond> {
  claim every diamond in result { @partners.get(diamond.up) == diamond.down }
  claim every triangle, _ in @partners {
    any diamond in result { diamond.covers(triangle) }
  }

  @partners.filter_map((a, b) => if a.is_up() { Diamond.over(a, b) } else { none })
}
