// The three kinds of diamond, and how many of each the panel takes.
import ../game
import ../rules/colors { count, sample_finish }
import ../rules/grid { Lean }
import ./cloth { Swatch }

table color_name(lean: Lean) -> Str {
  :left    => "teal"
  :upright => "crimson"
  :right   => "gold"
}

pub view Basket() {
  live any_finish = sample_finish(game.pattern).diamonds

  <section class="basket" aria-label="Diamonds">
    <ul>
      for lean in Lean.all {
        <li>
          <Swatch lean={lean}/>
          "{count(game.panel.diamonds, lean)} of {count(@any_finish, lean)} {color_name(lean)}"
        </li>
      }
    </ul>
    <p>"However you finish this panel, it takes exactly that many of each."</p>
  </section>
}
