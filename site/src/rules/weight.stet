// Give each triangle a weight. However a panel is finished, its diamonds then weigh what its cloth
// does. With well chosen weights, that shows what all the ways of finishing have in common.
import ./grid { Diamond, Triangle }
import ./panel { Panel, lie_flat }

pub proof fn weighs_as_its_cloth(panel: Panel, weight: fn(Triangle) -> Int) {
  require panel.is_finished()
  claim panel.diamonds.sum(diamond => weight(diamond.up) + weight(diamond.down))
    == panel.cloth.keys().sum(weight)

  weigh_what_they_cover(panel.diamonds, panel.cloth, weight)
}

spec fn is_under(triangle: Triangle, diamonds: [Diamond]) -> Bool {
  any diamond in diamonds { diamond.covers(triangle) }
}

proof fn weigh_what_they_cover(
  diamonds: [Diamond],
  cloth: Set<Triangle>,
  weight: fn(Triangle) -> Int,
) {
  require lie_flat(diamonds, cloth)
  claim diamonds.sum(diamond => weight(diamond.up) + weight(diamond.down))
    == cloth.keys().sum(it => if is_under(it, diamonds) { weight(it) } else { 0 })

  last = diamonds.last() else return
  (earlier, triangles) = (diamonds[..diamonds.size - 1], cloth.keys())
  weigh_what_they_cover(earlier, cloth, weight)

  // The last diamond covers two more triangles, which join the sum one at a time.
  prove not is_under(last.up, earlier) and not is_under(last.down, earlier)
  prove every it: Triangle {
    is_under(it, diamonds) == (is_under(it, earlier) or last.covers(it))
  }

  sum_differs_at(
    triangles,
    triangles.find(last.up) else 0,
    it => if is_under(it, earlier) { weight(it) } else { 0 },
    it => if is_under(it, earlier) or it == last.up { weight(it) } else { 0 },
  )
  sum_differs_at(
    triangles,
    triangles.find(last.down) else 0,
    it => if is_under(it, earlier) or it == last.up { weight(it) } else { 0 },
    it => if is_under(it, diamonds) { weight(it) } else { 0 },
  )
}
