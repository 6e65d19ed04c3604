// How many diamonds of each color a pattern takes.
import ./grid { Diamond, Lean, Triangle }
import ./outlook { survey }
import ./panel { Panel }
import ./pattern { Pattern }
import ./weight { weighs_as_its_cloth }

pub fn count(diamonds: [Diamond], lean: Lean) -> Int {
  diamonds.count(diamond => diamond.lean() == lean)
}

// One way to finish the pattern, which has as many of each color as every other way does.
pub fn sample_finish(pattern: Pattern) -> Panel {
  claim result.is_finished() and identical(result.cloth, pattern.cut.cloth)
  claim every other: Panel {
    if other.is_finished() and identical(other.cloth, pattern.cut.cloth) {
      have_same_colors(other, result)
    }
  }

  cloth = pattern.cut.cloth
  :open(rest) = survey(Panel(cloth)) else never
  sample = Panel.sewn(cloth, rest)
  prove sample.is_finished()
  prove every other: Panel {
    if other.is_finished() and identical(other.cloth, cloth) { have_same_colors(other, sample) }
  } by {
    cloth_fixes_the_colors(other, sample)
  }

  sample
}

spec fn have_same_colors(a: Panel, b: Panel) -> Bool {
  every lean: Lean { count(a.diamonds, lean) == count(b.diamonds, lean) }
}

pub proof fn cloth_fixes_the_colors(a: Panel, b: Panel) {
  require a.is_finished() and b.is_finished() and identical(a.cloth, b.cloth)
  claim have_same_colors(a, b)

  prove every lean: Lean { count(a.diamonds, lean) == count(b.diamonds, lean) } by {
    counts_by_weight(a, lean)
    counts_by_weight(b, lean)  // It's the same cloth, so it has the same weight.
  }
}

// The grid's lines run three ways, and each kind of diamond lies across one of those. So number the
// strips between the lines. A diamond's halves then weigh 1 in all if it leans this way, or else 0.
spec fn strip_weight(triangle: Triangle, lean: Lean) -> Int {
  (row, column) = (Int(triangle.row), Int(triangle.column))
  strip = match lean {
    :left => (1 - row - column).floor_div(2)
    :upright => row
    :right => (1 - row + column).floor_div(2)
  }

  if triangle.is_up() { -strip } else { strip }
}

proof fn counts_by_weight(panel: Panel, lean: Lean) {
  require panel.is_finished()
  claim count(panel.diamonds, lean) == panel.cloth.keys().sum(it => strip_weight(it, lean))

  weighs_as_its_cloth(panel, it => strip_weight(it, lean))
}
