// Shades a pocket, and numbers it and its neighbors, so that anyone can count the shortage.
import ../rules/cut { Cut }
import ../rules/grid { Triangle }
import ../rules/pocket { Pocket }
import ../shapes/plane

pub view TroubleSpot(cut: Cut, pocket: Pocket) {
  live elsewhere =
    cut.extent().filter(it => not pocket.triangles.has(it) and not pocket.neighbors.has(it))

  <g class="trouble">
    <path class="veil" d={plane.area(@elsewhere)}/>
    <g class="neighbors"><Counted triangles={pocket.neighbors.keys()}/></g>
    <g class="pocket"><Counted triangles={pocket.triangles.keys()}/></g>
    <path class="chalk" d={plane.outline(pocket.triangles.keys() + pocket.neighbors.keys())}/>
  </g>
}

view Counted(triangles: [Triangle]) {
  for index, triangle in triangles.sorted_by(it => (it.row, it.column)) key triangle {
    center = plane.center(triangle)
    <polygon points={plane.polygon(plane.points(triangle))}/>
    <text x={center.x} y={center.y}>"{index + 1}"</text>
  }
}
