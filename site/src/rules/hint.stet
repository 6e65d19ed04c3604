// A hint sews one more diamond, or at a dead end unpicks the ones that are in the way. It
// spares pinned diamonds, unless they make a dead end by themselves.
import ./grid { Diamond, Triangle }
import ./outlook { survey }
import ./panel { Panel, can_finish, finishes, lie_flat }

// A diamond is forced if one of its triangles had no other free neighbor.
pub type Hint = sewed(diamond: Diamond, is_forced: Bool) | unpicked(diamonds: List<Diamond>)

// Whether the hint says just what happened to the panel, and gives the real reason.
pub spec fn is_truthful(hint: Hint, before: Panel, after: Panel) -> Bool {
  match hint {
    :sewed(diamond, is_forced) => {
      has_right_reason = if is_forced {
        not has_choice(before, diamond.up) or not has_choice(before, diamond.down)
      } else {
        every triangle: Triangle {
          if before.is_free(triangle) { has_choice(before, triangle) }
        }
      }

      after.diamonds == before.diamonds + [diamond] and has_right_reason
    }
    :unpicked(removed) => {
      adds_none = every diamond in after.diamonds { before.diamonds.has(diamond) }
      names_each_once =
        removed == before.diamonds.filter(diamond => not after.diamonds.has(diamond))
      none_could_stay = every diamond in removed { is_in_the_way(diamond, after) }
      not can_finish(before) and adds_none and names_each_once and none_could_stay
    }
  }
}

// The triangle has at least two free neighbors.
spec fn has_choice(panel: Panel, triangle: Triangle) -> Bool {
  any a: Triangle {
    any b: Triangle {
      a != b
        and triangle.touches(a)
        and triangle.touches(b)
        and panel.is_free(a)
        and panel.is_free(b)
    }
  }
}

// No finished panel has this diamond as well as all of those that are sewn here.
spec fn is_in_the_way(diamond: Diamond, panel: Panel) -> Bool {
  every finished: Panel {
    if grows_into(panel, finished) { not finished.diamonds.has(diamond) }
  }
}

spec fn grows_into(panel: Panel, finished: Panel) -> Bool {
  keeps_all = every diamond in panel.diamonds { finished.diamonds.has(diamond) }
  identical(finished.cloth, panel.cloth) and finished.is_finished() and keeps_all
}

// The diamonds that stay are in the order that they were sewn, by which the next hint knows the
// older ones.
spec fn keeps_order(before: Panel, after: Panel) -> Bool {
  after.diamonds == before.diamonds.filter(diamond => after.diamonds.has(diamond))
}

// A pinned diamond goes only if no finished panel has both it and the pinned ones that stay.
pub spec fn spares_pins(pins: [Diamond], before: Panel, after: Panel) -> Bool {
  every finished: Panel {
    has_those_left = every pin in pins { not after.diamonds.has(pin) or finished.diamonds.has(pin) }
    if identical(finished.cloth, before.cloth) and finished.is_finished() and has_those_left {
      every pin in pins {
        if before.diamonds.has(pin) and finished.diamonds.has(pin) { after.diamonds.has(pin) }
      }
    }
  }
}

pub fn take_hint(edit panel: Panel, pins: [Diamond] = []) -> Hint? {
  // A hint always leaves the panel possible to finish.
  claim if result is none { identical(panel, old panel) } else { can_finish(panel) }

  // There's always a hint, unless the panel is finished or could never have been.
  claim if result is none { panel.is_finished() or not can_finish(Panel(panel.cloth)) }
  claim terminates
  claim never panics except ["deep recursion"]

  // All that it tells the player is true.
  claim identical(panel.cloth, old panel.cloth)
  claim if result is some(hint) { is_truthful(hint, old panel, panel) }

  claim spares_pins(pins, old panel, panel)
  claim if result is some(:unpicked(_)) { keeps_order(old panel, panel) }

  match survey(panel) {
    :open(rest) => {
      // The tightest corner is where a person would look next.
      diamond = try rest.min_by(candidate => room_around(panel, candidate))
      is_forced = room_around(panel, diamond) == 1
      _ = panel.sew(diamond)
      prove finishes(panel, rest.filter(other => other != diamond))
      :sewed(diamond, is_forced)
    }
    :dead_end(_) => {
      mended = try salvage(panel, pins)
      removed = panel.diamonds.filter(diamond => not mended.diamonds.has(diamond))
      panel = mended
      :unpicked(removed)
    }
  }
}

// Sews the panel again from the start, pinned diamonds first, leaving out each diamond that would
// make a dead end.
fn salvage(panel: Panel, pins: [Diamond]) -> Panel? {
  claim (result is none) == not can_finish(Panel(panel.cloth))
  claim if result is some(kept) { can_finish(kept) and identical(kept.cloth, panel.cloth) }
  claim if result is some(kept) { keeps_order(panel, kept) and spares_pins(pins, panel, kept) }
  claim if result is some(kept) {
    every diamond in panel.diamonds { kept.diamonds.has(diamond) or is_in_the_way(diamond, kept) }
  }

  var kept = Panel(panel.cloth)
  if survey(kept) is :dead_end(_) { return none }
  sew_safe_ones(edit kept, panel.diamonds.filter(diamond => pins.has(diamond)))
  spec pinned = kept
  sew_safe_ones(edit kept, panel.diamonds.filter(diamond => not pins.has(diamond)))
  mended = in_order_of(panel, kept)
  proof pinned_first_are_spared(pins, panel, pinned, mended)

  prove every finished: Panel { grows_into(mended, finished) == grows_into(kept, finished) }
  mended
}

// A pin doesn't make its diamond any older, so those that are kept go back as they were sewn.
fn in_order_of(panel: Panel, kept: Panel) -> Panel {
  proved require identical(kept.cloth, panel.cloth) and can_finish(kept)
  proved require every diamond in kept.diamonds { panel.diamonds.has(diamond) }
  claim identical(result.cloth, panel.cloth) and can_finish(result) and keeps_order(panel, result)
  claim every diamond: Diamond { result.diamonds.has(diamond) == kept.diamonds.has(diamond) }

  diamonds = panel.diamonds.filter(diamond => kept.diamonds.has(diamond))
  prove lie_flat(diamonds, panel.cloth)
  ordered = Panel.sewn(panel.cloth, diamonds)
  prove every triangle: Triangle { ordered.is_free(triangle) == kept.is_free(triangle) }
  ordered
}

proof fn pinned_first_are_spared(pins: [Diamond], before: Panel, pinned: Panel, after: Panel) {
  require identical(pinned.cloth, before.cloth)
  require every pin in pinned.diamonds { pins.has(pin) and after.diamonds.has(pin) }
  require every pin in before.diamonds {
    if pins.has(pin) { pinned.diamonds.has(pin) or is_in_the_way(pin, pinned) }
  }

  claim spares_pins(pins, before, after)
}

fn sew_safe_ones(edit kept: Panel, diamonds: [Diamond]) {
  proved require can_finish(kept)
  claim identical(kept.cloth, old kept.cloth) and can_finish(kept)
  claim every diamond in old kept.diamonds { kept.diamonds.has(diamond) }
  claim every diamond in kept.diamonds { (old kept.diamonds).has(diamond) or diamonds.has(diamond) }
  claim every diamond in diamonds { kept.diamonds.has(diamond) or is_in_the_way(diamond, kept) }

  for index, diamond in diamonds {
    invariant identical(kept.cloth, old kept.cloth) and can_finish(kept)
    invariant every other in old kept.diamonds { kept.diamonds.has(other) }
    invariant every other in kept.diamonds {
      (old kept.diamonds).has(other) or diamonds[..index].has(other)
    }

    invariant every done in diamonds[..index] {
      kept.diamonds.has(done) or is_in_the_way(done, kept)
    }

    var trial = kept
    _ = trial.sew(diamond)
    prove every finished: Panel {
      if grows_into(trial, finished) { can_finish(trial) }
    } by {
      shows_a_way(trial, finished)
    }

    if survey(trial) is :open(_) { kept = trial }
  }
}

proof fn shows_a_way(panel: Panel, finished: Panel) {
  require grows_into(panel, finished)
  claim can_finish(panel)

  prove finishes(panel, finished.diamonds.filter(diamond => not panel.diamonds.has(diamond)))
}

fn room_around(panel: Panel, diamond: Diamond) -> Int {
  min(free_neighbors(panel, diamond.up), free_neighbors(panel, diamond.down))
}

fn free_neighbors(panel: Panel, triangle: Triangle) -> Int {
  claim (result >= 2) == has_choice(panel, triangle)
  claim every other: Triangle {
    if triangle.touches(other) and panel.is_free(other) { result >= 1 }
  }

  triangle.neighbors().count(neighbor => panel.is_free(neighbor))
}
