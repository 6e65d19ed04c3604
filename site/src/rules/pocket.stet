// A pocket is the reason for a dead end: some free triangles with too few free neighbors.
import ./grid { Diamond, Triangle }
import ./panel { Panel, can_finish, finishes }

pub data Pocket { triangles: Set<Triangle> = Set(), neighbors: Set<Triangle> = Set() }

// The pocket's triangles are free and point the same way, its neighbors are exactly the free
// triangles beside them, and there is one neighbor too few.
pub spec fn is_short(pocket: Pocket, free: Set<Triangle>) -> Bool {
  are_alike = every a in pocket.triangles {
    every b in pocket.triangles { a.is_up() == b.is_up() }
  }

  none_extra = every neighbor in pocket.neighbors {
    free.has(neighbor) and any triangle in pocket.triangles { triangle.touches(neighbor) }
  }

  is_one_short = pocket.neighbors.size == pocket.triangles.size - 1
  is_enclosed(pocket, free) and are_alike and none_extra and is_one_short
}

// The pocket's triangles are free, and it has left out none of their free neighbors.
pub spec fn is_enclosed(pocket: Pocket, free: Set<Triangle>) -> Bool {
  every triangle in pocket.triangles {
    free.has(triangle) and every other in free {
      if triangle.touches(other) { pocket.neighbors.has(other) }
    }
  }
}

// A pocket is never a false alarm: no way of sewing finishes a panel that has one.
pub proof fn rules_out_finishing(pocket: Pocket, panel: Panel) {
  require is_short(pocket, panel.free())
  claim not can_finish(panel)

  prove every rest: List<Diamond> { not finishes(panel, rest) } by {
    rules_out(pocket, panel, rest)
  }
}

// The diamonds would have to give each of the pocket's triangles a neighbor of its own.
proof fn rules_out(pocket: Pocket, panel: Panel, rest: [Diamond]) {
  require is_short(pocket, panel.free())
  claim not finishes(panel, rest)

  if finishes(panel, rest) {
    pigeonhole(
      pocket.triangles.keys(),
      triangle => other_half(rest, triangle),
      pocket.neighbors.keys(),
    )
  }
}

spec fn other_half(diamonds: [Diamond], triangle: Triangle) -> Triangle {
  found = diamonds.first_where(diamond => diamond.covers(triangle)) else return triangle
  if found.up == triangle { found.down } else { found.up }
}
