// The panel that's being sewn.
import ../rules/cut { Cut }
import ../shapes/frame { Frame }
import ./cloth { Cloth }

pub view Board(cut: Cut) {
  live frame = Frame.showing(cut.extent())

  <svg id="board" viewBox={@frame.view_box()} role="img" aria-label="The panel">
    <Cloth cut={cut}/>
  </svg>
}
