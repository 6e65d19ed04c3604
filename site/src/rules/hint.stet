// A hint sews one more diamond, or at a dead end unpicks the ones that are in the way.
import ./grid { Diamond, Triangle }
import ./outlook { survey }
import ./panel { Panel, can_finish, finishes }

// A diamond is forced if one of its triangles had no other free neighbor.
pub type Hint = sewed(diamond: Diamond, is_forced: Bool) | unpicked(diamonds: List<Diamond>)

pub fn take_hint(edit panel: Panel) -> Hint? {
  // A hint always leaves the panel possible to finish.
  claim if result is none { identical(panel, old panel) } else { can_finish(panel) }

  // There's always a hint, unless the panel is finished or could never have been.
  claim if result is none { panel.is_finished() or not can_finish(Panel(panel.cloth)) }

  // It does just what it says, and undoes the player's work only at a dead end.
  claim identical(panel.cloth, old panel.cloth)
  claim if result is some(:sewed(diamond, _)) { panel.diamonds == old panel.diamonds + [diamond] }
  claim if result is some(:unpicked(removed)) {
    not can_finish(old panel) and every diamond: Diamond {
      panel.diamonds.has(diamond)
        == ((old panel).diamonds.has(diamond) and not removed.has(diamond))
    }
  }

  match survey(panel) {
    :open(rest) => {
      // The tightest corner is where a person would look next.
      diamond = try rest.min_by(candidate => room_around(panel, candidate))
      is_forced = room_around(panel, diamond) == 1
      _ = panel.sew(diamond)
      prove finishes(panel, rest.filter(other => other != diamond))
      :sewed(diamond, is_forced)
    }
    :dead_end(_) => {
      mended = try salvage(panel)
      removed = panel.diamonds.filter(diamond => not mended.diamonds.has(diamond))
      panel = mended
      :unpicked(removed)
    }
  }
}

// Sews the panel again from the start, leaving out each diamond that would make a dead end.
fn salvage(panel: Panel) -> Panel? {
  claim (result is none) == not can_finish(Panel(panel.cloth))
  claim if result is some(kept) { can_finish(kept) and identical(kept.cloth, panel.cloth) }
  claim if result is some(kept) {
    every diamond in kept.diamonds { panel.diamonds.has(diamond) }
  }

  var kept = Panel(panel.cloth)
  if survey(kept) is :dead_end(_) { return none }
  for diamond in panel.diamonds {
    var trial = kept
    if trial.sew(diamond) and survey(trial) is :open(_) { kept = trial }
  }

  kept
}

fn room_around(panel: Panel, diamond: Diamond) -> Int {
  min(free_neighbors(panel, diamond.up), free_neighbors(panel, diamond.down))
}

fn free_neighbors(panel: Panel, triangle: Triangle) -> Int {
  triangle.neighbors().count(neighbor => panel.is_free(neighbor))
}
