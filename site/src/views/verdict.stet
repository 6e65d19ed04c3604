// The strip under the cloth, which says whether the panel can still be finished.
import ../game
import ../rules/pieces { Piece }
import ../rules/pocket { Pocket }
import ../rules/progress { next_piece }
import ../rules/remnant { Remnant }
import ./chooser { RemnantsButton }

pub view Verdict() {
  <VerdictStrip title={title()} detail={detail()} is_alarm={game.is_dead_end}>
    if game.is_dead_end {
      <button class="primary" on.click={game.toggle_trouble()}>
        if game.shaded_pocket is none { "Show the trouble spot" } else { "Hide the trouble spot" }
      </button>
    } else if game.is_finished {
      <TiltButton/>
      match game.open_panel {
        :piece(current) => <NextPiece current={current}/>
        :remnant(current) => <NextRemnant current={current}/>
      }
    }
  </VerdictStrip>
}

// `children` are its buttons.
pub view VerdictStrip(title: Str, detail: Str, is_alarm: Bool = false, children: view()) {
  <section class="verdict" class.alarm={is_alarm}>
    <div role="status">
      <h3>{title}</h3>
      <p>{detail}</p>
    </div>
    children()
  </section>
}

view NextPiece(current: Piece) {
  if next_piece(current, game.finished) is some(next) {
    <button class="primary" on.click={game.open(:piece(next))}>"Next panel"</button>
  } else {
    <button class="primary" on.click={game.show_whole_coat()}>"See the whole coat"</button>
  }
}

view NextRemnant(current: Remnant) {
  if game.remnants.next_unfinished(current) is some(next) {
    <button class="primary" on.click={game.open(:remnant(next))}>
      <span>"Next: {next.grade.title} " <span class="kind">"remnant "</span> "{next.number}"</span>
    </button>
  } else {
    <RemnantsButton/>
  }
}

pub view TiltButton() {
  <button on.click={game.toggle_tilt()}>
    if game.is_tilted { "Lay it flat" } else { "Tilt it" }
  </button>
}

fn title() -> Text {
  :open(rest) = game.outlook else return "Dead end"
  if rest.is_empty() {
    return if game.work.is_flawless() { "Finished, with a star!" } else { "Finished!" }
  }

  "Can be finished, with {rest.size.with_noun("diamond", "diamonds")} to go"
}

fn detail() -> Text {
  if game.outlook is :dead_end(pocket) {
    return if game.has_met_pin {
      "That diamond is pinned. {shortage(pocket)}"
    } else {
      shortage(pocket)
    }
  }

  if game.is_tilted {
    return "You were stacking cubes all along. Drag to look round them."
  }

  if game.has_met_pin {
    return "That diamond is pinned. To unpin it, switch Pins on and press it."
  }

  if game.is_pinning and game.latest_hint is none {
    return "Press a diamond to pin or unpin it. Switch Pins off to sew."
  }

  if game.is_finished {
    return "Every triangle is covered. Press a diamond to unpick it."
  }

  advice()
}

fn advice() -> Text {
  match game.latest_hint {
    some(:sewed(_, true)) => "The hint sewed a triangle that had only one free neighbor left."
    some(:sewed(_, false)) =>
      "Every triangle had a choice of neighbors, so the hint made a safe one."
    some(:unpicked(diamonds)) =>
      "The hint unpicked {diamonds.size.with_noun("diamond", "diamonds")} that stood in the way."
    none if game.panel.diamonds.is_empty() =>
      "Cover all the cloth. Press where two triangles meet to sew a diamond over them."
    none => "Every free triangle can still find a partner. Press a diamond to unpick it."
  }
}

fn shortage(pocket: Pocket) -> Text {
  way = if pocket.triangles.key_at(0).is_up() { "upward" } else { "downward" }
  (kind, ending) = if game.shaded_pocket is none {
    (way, "")
  } else {
    ("purple", ", shown in white")
  }

  if pocket.neighbors.is_empty() {
    return "One {kind} triangle has no free neighbor to pair with."
  }

  neighbors = pocket.neighbors.size.with_noun("free neighbor", "free neighbors")
  "{pocket.triangles.size} {kind} triangles must share only {neighbors}{ending}."
}
