// Says whether the panel can still be finished.
import ../game
import ../rules/pocket { Pocket }
import ../rules/progress { next_piece }

pub view Verdict() {
  <section class="verdict" class.dead-end={game.is_dead_end}>
    <div role="status">
      match game.outlook {
        :dead_end(pocket) => <Words title="Dead end" detail={shortage(pocket)}/>
        :open(rest) if rest.is_empty() => <Words
          title="Finished!"
          detail="You were stacking cubes all along. While they’re tilted, drag to look round them."
        />
        :open(rest) => <Words
          title="Can be finished, with {rest.size.with_noun("diamond", "diamonds")} to go"
          detail={advice()}
        />
      }
    </div>
    if game.is_dead_end {
      <button class="primary" on.click={game.toggle_trouble()}>
        if game.shaded_pocket is none { "Show the trouble spot" } else { "Hide the trouble spot" }
      </button>
    } else if game.is_finished {
      <button on.click={game.toggle_tilt()}>
        if game.is_tilted { "Lay it flat" } else { "Tilt it" }
      </button>
      if next_piece(game.piece, game.finished) is some(next) {
        <button class="primary" on.click={game.open(next)}>"Next panel"</button>
      }
    }
  </section>
}

view Words(title: Str, detail: Str) {
  <h3>{title}</h3>
  <p>{detail}</p>
}

fn advice() -> Text {
  match game.latest_hint {
    some(:sewed(_, true)) => "The hint sewed a triangle that had only one free neighbor left."
    some(:sewed(_, false)) =>
      "Every triangle had a choice of neighbors, so the hint made a safe one."
    some(:unpicked(diamonds)) =>
      "The hint unpicked {diamonds.size.with_noun("diamond", "diamonds")} that stood in the way."
    none if game.panel.diamonds.is_empty() =>
      "Cover all the cloth. Press where two triangles meet to sew a diamond over them."
    none => "Every free triangle can still find a partner. Press a diamond to unpick it."
  }
}

fn shortage(pocket: Pocket) -> Text {
  way = if pocket.triangles.key_at(0).is_up() { "upward" } else { "downward" }
  (kind, ending) = if game.shaded_pocket is none {
    (way, "")
  } else {
    ("purple", ", shown in white")
  }

  if pocket.neighbors.is_empty() {
    return "One {kind} triangle has no free neighbor to pair with."
  }

  neighbors = pocket.neighbors.size.with_noun("free neighbor", "free neighbors")
  "{pocket.triangles.size} {kind} triangles must share only {neighbors}{ending}."
}
