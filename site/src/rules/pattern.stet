// A cut that can be finished. The moves work on any pattern, wherever it came from.
import ./cut { Button, Cut }
import ./grid { Diamond, Triangle }
import ./outlook { survey }
import ./panel { Panel, can_finish, finishes }

pub type Pattern { pub readonly cut: Cut }
  claim can_finish(Panel(@cut.cloth))

// The coat's patterns are constants, so a chart that can't be finished stops the build.
pub fn Pattern.new(top: Int, left: Int, chart: Str) -> Pattern {
  cut = Cut.from_chart(top, left, chart)
  if survey(Panel(cut.cloth)) is :dead_end(_) { panic("a piece can't be finished") }
  Pattern { cut }
}

// The cloth is just what lies under `silks`, so sewing those finishes it.
pub fn Pattern.under(silks: [Diamond], patches: [Diamond], buttons: [Button]) -> Pattern {
  var cloth = Set<Triangle>()
  for silk in silks {
    if not cloth.add(silk.up) or not cloth.add(silk.down) { panic("two silks overlap") }
  }

  prove finishes(Panel(cloth), silks)
  Pattern { cut: Cut { cloth, patches, buttons } }
}
