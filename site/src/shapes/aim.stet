// What the player is pointing at.
import ../rules/grid { Diamond, Lean, Triangle }
import ../rules/panel { Panel }
import ./plane { Point }

// `choices` has the diamonds that cover the triangle, starting with the one that's most wanted.
pub data Aim { triangle: Triangle, choices: List<Diamond> }

pub fn Aim.on(triangle: Triangle) -> Aim {
  Aim { triangle, choices: Lean.all.filter_map(lean => Diamond.leaning(triangle, lean)) }
}

// A pointer wants the diamond that crosses the nearest side of its triangle.
pub fn Aim.at(point: Point) -> Aim? {
  var aim = Aim.on(try plane.triangle_at(point))
  aim.choices.sort_by(diamond => plane.middle(diamond).distance_to(point))
  aim
}

// The diamond that a press would sew.
pub fn Aim.diamond(self, panel: Panel) -> Diamond? {
  @choices.first_where(diamond => panel.fits(diamond))
}

// Passes over the diamond that a press would sew, in favor of the next that fits.
pub fn Aim.turned(self, panel: Panel) -> Aim {
  passed = @choices.find_where(diamond => panel.fits(diamond)) else return self
  Aim { ..self, choices: @choices[passed + 1..] + @choices[..passed + 1] }
}

// Aims at the next triangle of cloth in that direction, hopping over buttons, patches and gaps.
pub fn Aim.moved(self, rows: Int, columns: Int, panel: Panel) -> Aim {
  var next = @triangle
  loop {
    next = Triangle.at(next.row + rows, next.column + columns) else return self
    if panel.cloth.has(next) { return Aim.on(next) }
  }
}
