// The whole coat, once every piece of it is sewn.
import ../cubes/landscape
import ../game
import ../rules/pieces { whole_coat }
import ../shapes/frame { Frame }
import ./chooser { RemnantsButton }
import ./cloth { Cloth, Pin, Silk }
import ./heading { Heading }
import ./stage { Stage }
import ./verdict { TiltButton, VerdictStrip }

pub view Finale() {
  live total = game.coat.total()

  <Heading title="The whole coat" dead_ends={@total.dead_ends} hints={@total.hints}/>
  <Stage covering={landscape.covering(whole_coat, @total.diamonds)} is_tilted={game.is_tilted}>
    <svg
      id="whole-coat"
      viewBox={Frame.showing(whole_coat.extent()).view_box()}
      role="img"
      aria-label="The finished coat"
    >
      <Cloth cut={whole_coat}/>
      for diamond in @total.diamonds key diamond { <Silk diamond={diamond}/> }
      for diamond in @total.pins key diamond { <Pin diamond={diamond}/> }
    </svg>
  </Stage>
  <VerdictStrip
    title="Bravo! The coat is finished"
    detail="You sewed {@total.diamonds.size} diamonds, and built a mountain. Pick a panel to sew it another way."
  >
    <TiltButton/>
    <RemnantsButton/>
  </VerdictStrip>
}
