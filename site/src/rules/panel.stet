// A panel of cloth, the diamonds sewn on it so far, and what it means to finish it.
import ./grid { Diamond, Triangle }

// `cloth` has the triangles that the player must cover, so none under a button or a patch.
// `diamonds` is in the order that they were sewn.
pub type Panel { pub readonly cloth: Set<Triangle>, pub readonly diamonds: List<Diamond> }
  claim lie_flat(@diamonds, @cloth)

// No diamond hangs off the cloth, and no two overlap.
pub spec fn lie_flat(diamonds: [Diamond], cloth: Set<Triangle>) -> Bool {
  are_on_cloth = every diamond in diamonds { cloth.has(diamond.up) and cloth.has(diamond.down) }
  are_on_cloth and every later in 0..diamonds.size {
    every earlier in 0..later { not diamonds[earlier].overlaps(diamonds[later]) }
  }
}

pub fn Panel.new(take cloth: Set<Triangle>) -> Panel { Panel { cloth, diamonds: [] } }

// Sews the diamonds in order, leaving out any that doesn't fit.
pub fn Panel.sewn(take cloth: Set<Triangle>, diamonds: [Diamond]) -> Panel {
  // So a panel that's rebuilt from its own diamonds, as a saved one is, comes back the same.
  claim identical(result.cloth, old cloth)
  claim if lie_flat(diamonds, old cloth) { result.diamonds == diamonds }

  // It adds none of its own, and leaves out none that would still fit.
  claim every diamond in result.diamonds { diamonds.has(diamond) }
  claim every diamond in diamonds { not result.fits(diamond) }

  var panel = Panel(cloth)
  for diamond in diamonds { _ = panel.sew(diamond) }
  panel
}

pub fn Panel.is_free(self, triangle: Triangle) -> Bool {
  @cloth.has(triangle) and not @diamonds.any(diamond => diamond.covers(triangle))
}

pub fn Panel.free(self) -> Set<Triangle> {
  claim every triangle: Triangle { result.has(triangle) == @is_free(triangle) }

  @cloth.filter(triangle => @is_free(triangle))
}

pub fn Panel.fits(self, diamond: Diamond) -> Bool {
  @is_free(diamond.up) and @is_free(diamond.down)
}

pub fn Panel.diamond_on(self, triangle: Triangle) -> Diamond? {
  @diamonds.first_where(diamond => diamond.covers(triangle))
}

pub fn Panel.is_finished(self) -> Bool {
  claim result == every triangle in @cloth {
    any diamond in @diamonds { diamond.covers(triangle) }
  }

  not @cloth.any(triangle => @is_free(triangle))
}

// Returns false, and changes nothing, if the diamond doesn't fit.
pub fn Panel.sew(edit self, diamond: Diamond) -> Bool {
  claim result == (old self).fits(diamond)
  claim identical(@cloth, old @cloth)
  claim @diamonds == if result { old @diamonds + [diamond] } else { old @diamonds }

  if not @fits(diamond) { return false }
  @diamonds.push(diamond)
  true
}

pub fn Panel.unpick(edit self, diamond: Diamond) {
  claim identical(@cloth, old @cloth)

  // The rest keep their order, by which a hint knows the older ones.
  claim @diamonds == (old @diamonds).filter(other => other != diamond)

  if @diamonds.find(diamond) is some(index) { _ = @diamonds.remove(index) }
}

// Whether sewing the diamonds in `rest` would cover each free triangle exactly once.
pub spec fn finishes(panel: Panel, rest: [Diamond]) -> Bool {
  all_fit = every diamond in rest { panel.fits(diamond) }
  none_overlap = every a in rest {
    every b in rest { a == b or not a.overlaps(b) }
  }

  none_left = every triangle: Triangle {
    if panel.is_free(triangle) {
      any diamond in rest { diamond.covers(triangle) }
    }
  }

  all_fit and none_overlap and none_left
}

pub spec fn can_finish(panel: Panel) -> Bool {
  any rest: List<Diamond> { finishes(panel, rest) }
}
