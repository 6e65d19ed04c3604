// The three kinds of diamond, and how many of each the panel takes.
import ../game
import ../rules/grid { Diamond, Lean }
import ../rules/outlook { survey }
import ../rules/panel { Panel }
import ./cloth { Swatch }

table color_name(lean: Lean) -> Str {
  :left    => "teal"
  :upright => "crimson"
  :right   => "gold"
}

pub view Basket() {
  // Each kind of diamond is a different step from an upward triangle to a downward one. The cloth
  // alone fixes the sum of those steps, so every way of finishing takes the same numbers.
  live any_finish = if survey(Panel(game.cut.cloth)) is :open(rest) {
    rest
  } else {
    List<Diamond>()
  }

  <section class="basket" aria-label="Diamonds">
    <ul>
      for lean in Lean.all {
        <li>
          <Swatch lean={lean}/>
          "{count(game.panel.diamonds, lean)} of {count(@any_finish, lean)} {color_name(lean)}"
        </li>
      }
    </ul>
    <p>"However you finish this panel, it takes exactly that many of each."</p>
  </section>
}

fn count(diamonds: [Diamond], lean: Lean) -> Int {
  diamonds.count(diamond => diamond.lean() == lean)
}
