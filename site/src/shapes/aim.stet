// What the player is pointing at.
import ../rules/grid { Diamond, Lean, Triangle }
import ../rules/panel { Panel }
import ./plane { Point }

// `choices` has the diamonds that cover the triangle, starting with the one that's most wanted.
pub data Aim { triangle: Triangle, choices: List<Diamond> }

pub fn Aim.on(triangle: Triangle) -> Aim {
  Aim { triangle, choices: Lean.all.filter_map(lean => Diamond.leaning(triangle, lean)) }
}

// A pointer wants the diamond that crosses the nearest side of its triangle.
pub fn Aim.at(point: Point) -> Aim? {
  var aim = Aim.on(try plane.triangle_at(point))
  aim.choices.sort_by(diamond => plane.middle(diamond).distance_to(point))
  aim
}

// The diamond that a press would sew.
pub fn Aim.diamond(self, panel: Panel) -> Diamond? {
  @choices.first_where(diamond => panel.fits(diamond))
}
