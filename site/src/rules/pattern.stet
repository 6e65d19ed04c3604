// A cut that can be finished. The moves work on any pattern, wherever it came from.
import ./cut { Cut }
import ./outlook { survey }
import ./panel { Panel, can_finish }

pub type Pattern { pub readonly cut: Cut }
  claim can_finish(Panel(@cut.cloth))

// The coat's patterns are constants, so a chart that can't be finished stops the build.
pub fn Pattern.new(top: Int, left: Int, chart: Str) -> Pattern {
  cut = Cut.from_chart(top, left, chart)
  if survey(Panel(cut.cloth)) is :dead_end(_) { panic("a piece can't be finished") }
  Pattern { cut }
}
