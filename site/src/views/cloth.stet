// The cloth, and everything that's sewn to it.
import ../rules/cut { Button, Cut }
import ../rules/grid { Diamond, Lean }
import ../rules/hint { Hint }
import ../shapes/plane

// Every diamond is drawn upright about the origin, and then turned and moved into place.
const diamond_shape = "0,-34.64 20,0 0,34.64 -20,0"

table turn(lean: Lean) -> Int {
  :left    => -60
  :upright => 0
  :right   => 60
}

fn placement(diamond: Diamond) -> Text {
  "translate({plane.middle(diamond).svg()}) rotate({turn(diamond.lean())})"
}

pub view Cloth(cut: Cut) {
  live extent = cut.extent()
  live edge = plane.outline(@extent)

  <path class="fray" d={@edge}/>
  <path class="hem" d={@edge}/>
  for triangle in cut.cloth.keys() key triangle {
    <polygon
      class="linen"
      class.up={triangle.is_up()}
      points={plane.polygon(plane.points(triangle))}
    />
  }
  <path d={plane.area(@extent)} fill="url(#weave)"/>
  <Trimmings cut={cut}/>
}

pub view Trimmings(cut: Cut) {
  for patch in cut.patches key patch { <Patch diamond={patch}/> }
  for button in cut.buttons key button { <PearlButton button={button}/> }
}

pub view Silk(diamond: Diamond) {
  <g transform={placement(diamond)}><UprightSilk lean={diamond.lean()}/></g>
}

// A dressmaker's pin, which goes into the diamond and comes out again.
pub view Pin(diamond: Diamond) {
  <g class="pin" transform={placement(diamond)}>
    <g transform="rotate(7)">
      <path class="steel" d="M-1.9,-10H1.9V6H-1.9ZM-1.9,11H1.9V16L0,26L-1.9,16Z"/>
      <circle class="head" cy="-13" r="7.5"/>
    </g>
  </g>
}

// One diamond, as a picture by itself.
pub view Swatch(lean: Lean) {
  <svg viewBox="-36 -36 72 72" width="48" height="48" aria-hidden="true">
    <g transform="rotate({turn(lean)})"><UprightSilk lean={lean}/></g>
  </svg>
}

view UprightSilk(lean: Lean) {
  <g class="silk lean-{lean.name}">
    <polygon class="dye" points={diamond_shape}/>
    <polygon points={diamond_shape} fill="url(#sheen)"/>
    <polygon class="stitches" points={diamond_shape} transform="scale(0.8)"/>
  </g>
}

// Marks the diamond that a press would sew, or the sewn one that it would act on.
pub view Ghost(diamond: Diamond, is_sewn: Bool = false) {
  <polygon
    class="ghost-diamond lean-{diamond.lean().name}"
    class.sewn={is_sewn}
    points={diamond_shape}
    transform={placement(diamond)}
  />
}

// Rings the diamond that a hint has sewn, or the places of those that it has unpicked.
pub view HintMarks(hint: Hint) {
  match hint {
    :sewed(diamond, _) => <polygon
      class="hinted"
      points={diamond_shape}
      transform={placement(diamond)}
    />
    :unpicked(diamonds) => {
      for diamond in diamonds key diamond {
        <g class="unpicked" transform={placement(diamond)}>
          <polygon points={diamond_shape}/>
          <path d="M-6,-6 6,6M6,-6 -6,6" transform="rotate({-turn(diamond.lean())})"/>
        </g>
      }
    }
  }
}

view Patch(diamond: Diamond) {
  <g class="patch lean-{diamond.lean().name}" transform={placement(diamond)}>
    <polygon class="dye" points={diamond_shape}/>
    <polygon points={diamond_shape} fill="url(#gingham)"/>
    <polygon class="whipstitch" points={diamond_shape} transform="scale(0.87)"/>
  </g>
}

view PearlButton(button: Button) {
  <g class="pearl-button" transform="translate({plane.points(button.below)[0].svg()})">
    <polygon class="felt" points="40,0 20,34.64 -20,34.64 -40,0 -20,-34.64 20,-34.64"/>
    <circle class="shade" cy="2.5" r="27"/>
    <circle r="27" fill="url(#pearl)"/>
    <circle class="rim" r="20"/>
    <path class="holes" d="M-6,-6h0M6,-6h0M-6,6h0M6,6h0"/>
    <path class="thread" d="M-6,-6 6,6M6,-6 -6,6"/>
  </g>
}

// The textures that every picture on the page shares. Draw this once.
pub view Textures() {
  <svg class="textures" aria-hidden="true">
    <defs>
      <pattern id="weave" width="2" height="2" patternUnits="userSpaceOnUse">
        <path d="M0,1H2M1,0V2" stroke="#6b5436" stroke-opacity="0.12" stroke-width="0.5"/>
      </pattern>
      <pattern id="gingham" width="7" height="7" patternUnits="userSpaceOnUse">
        <rect width="3.5" height="7" fill="#1d1026" fill-opacity="0.36"/>
        <rect width="7" height="3.5" fill="#1d1026" fill-opacity="0.36"/>
      </pattern>
      <linearGradient id="sheen" x2="1" y2="1">
        <stop offset="0.2" stop-color="#fff" stop-opacity="0.2"/>
        <stop offset="0.5" stop-color="#fff" stop-opacity="0"/>
        <stop offset="0.8" stop-color="#000" stop-opacity="0.12"/>
      </linearGradient>
      <radialGradient id="pearl" cx="0.35" cy="0.3" r="0.8">
        <stop offset="0" stop-color="#fffaf0"/>
        <stop offset="0.55" stop-color="#e6d9d6"/>
        <stop offset="1" stop-color="#a995ab"/>
      </radialGradient>
    </defs>
  </svg>
}
