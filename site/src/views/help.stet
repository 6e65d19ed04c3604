// How to play, in three pictures that the game's own rules draw.
import widgets/shortcuts
import ../commands
import ../game
import ../rules/cut { Cut, diamond_at }
import ../rules/grid { Diamond }
import ../rules/outlook { survey }
import ../rules/panel { Panel }
import ../shapes/frame { Frame }
import ./cloth { Cloth, Silk }
import ./dialogs { Modal, popup }
import ./trouble { TroubleSpot }

const sampler = Cut.from_chart(0, 1, " ^v^v^\n^v^v^v^\nv^v^v^v\n v^v^v")
const good_start: List<Diamond> = [diamond_at(1, 3, :right)]
const false_step = good_start + [diamond_at(1, 1, :right), diamond_at(1, 7, :left)]
const cube = good_start + [diamond_at(1, 5, :upright), diamond_at(2, 4, :left)]

pub view Help(state: popup) {
  <Modal class="help" aria-label="How to play" state={state}>
    <header>
      <h2>"How to play"</h2>
      <button class="primary" on.click={state.close()}>
        if game.open_panel is :piece(_) { "Back to the coat" } else { "Back to the remnant" }
      </button>
    </header>
    <div class="figures">
      <Figure diamonds={good_start}>
        "A diamond covers one upward triangle and one downward one. Press or drag to sew it, and press it again to unpick it."
      </Figure>
      <Figure diamonds={false_step}>
        "If some triangles have too few free neighbors to go round, that’s a dead end. Count the purple, and then the white."
      </Figure>
      <Figure diamonds={cube} shows_rest={true}>
        "Cover all the cloth, around any buttons and checked patches, and then see what you’ve really built."
      </Figure>
    </div>
    <p>
      "To keep a diamond, switch “Pins” on and press it. Press it again to unpin it, and switch “Pins” off to sew. A pinned diamond can’t be unpicked, and a hint unpicks others instead. If your pinned diamonds make a dead end by themselves, the hint asks before it takes out a pin. Pins cost no star."
    </p>
    <p>
      "“Remnants”, by the small coat, has 999 more panels in each of three grades. Harder ones are larger and have more traps: diamonds that fit, but make a dead end. They play like the coat’s panels, but don’t count toward it. “Copy link” shares one without your work, and Back and Forward move between them and the coat."
    </p>
    <div>
      <p>
        "On the panel, the arrow keys move, R turns the diamond, Enter sews or unpicks, and P pins or unpins."
      </p>
      <shortcuts.Sheet commands={commands.all}/>
    </div>
  </Modal>
}

view Figure(diamonds: [Diamond], shows_rest: Bool = false, children: view()) {
  <figure>
    <svg viewBox={Frame.showing(sampler.extent()).view_box()} aria-hidden="true">
      <Cloth cut={sampler}/>
      for diamond in diamonds key diamond { <Silk diamond={diamond}/> }
      match survey(Panel.sewn(sampler.cloth, diamonds)) {
        :dead_end(pocket) => <TroubleSpot cut={sampler} pocket={pocket}/>
        :open(rest) => {
          if shows_rest {
            for diamond in rest key diamond { <Silk diamond={diamond}/> }
          }
        }
      }
    </svg>
    <figcaption>children()</figcaption>
  </figure>
}
