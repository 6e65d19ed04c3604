// One attempt at a panel: its diamonds and their pins, the counts that decide its star, and the
// moves that change them. work_saves.stet has the forms in which it's saved.
import json { Json }
import extra/undo { History }
import ./grid { Diamond }
import ./hint { Hint, is_truthful, spares_pins, take_hint }
import ./outlook { survey }
import ./panel { Panel, can_finish }
import ./pattern { Pattern }
import ./rescue

part work_saves

// Play can't come near this type's limit, and the counts of all the pieces add up in an Int.
pub type Count = u32

// What an impossible count in a save is read as. Reading it as none would give a star for it.
const impossible_count = 1

pub type Work {
  diamonds: List<Diamond> = [],
  saved_pins: List<Diamond> = [],
  saved_dead_ends: Int = 0,
  saved_hints: Int = 0,
}
  // Nothing lowers a count, so a star that's lost stays lost. Starting over takes a new Work.
  claim every method {
    @dead_ends() >= (old self).dead_ends() and @hints() >= (old self).hints()
  }
  claim every method { (old self).is_flawless() or not @is_flawless() }

pub fn Work.new() -> Work {
  // There's a star to lose, or the claims about losing it would say nothing.
  claim result.is_flawless() and result.dead_ends() == 0 and result.hints() == 0

  Work {}
}

// Saved text may have been edited, so each diamond is sewn afresh, and dropped if it doesn't fit.
pub fn Work.panel(self, pattern: Pattern) -> Panel { Panel.sewn(pattern.cut.cloth, @diamonds) }

// The diamonds that are pinned. A saved pin with no diamond under it is dropped.
pub fn Work.pins(self, pattern: Pattern) -> List<Diamond> {
  claim every diamond: Diamond {
    result.has(diamond) == (@panel(pattern).diamonds.has(diamond) and @saved_pins.has(diamond))
  }

  @panel(pattern).diamonds.filter(diamond => @saved_pins.has(diamond))
}

pub fn Work.dead_ends(self) -> Count { count_from(@saved_dead_ends) }

pub fn Work.hints(self) -> Count { count_from(@saved_hints) }

fn count_from(saved: Int) -> Count {
  claim (result == 0) == (saved == 0)

  Count.of(saved) else impossible_count
}

pub fn Work.is_flawless(self) -> Bool { @dead_ends() == 0 and @hints() == 0 }

pub type Move = sew(Diamond) | unpick(Diamond) | pin(Diamond) | unpin(Diamond) | hint | undo | redo
pub type Outcome = refused | made | hinted(Hint)

// What Undo and Redo bring back.
pub data Snapshot { diamonds: List<Diamond>, pins: List<Diamond> }

// The claims are about the panel as it's rebuilt from the work, since that's what the page shows.
pub fn Work.play(
  edit self,
  move: Move,
  pattern: Pattern,
  edit history: History<Snapshot>,
) -> Outcome {
  spec before = (old self).panel(pattern)
  spec pins_before = (old self).pins(pattern)
  claim terminates
  claim never panics except ["deep recursion"]

  claim (result == :refused) == is_refused(move, before, pins_before, old history)
  claim match result {
    :refused => identical(self, old self) and identical(history, old history)
    :made => is_made(move, before, @panel(pattern))
    :hinted(hint) =>
      move == :hint and can_finish(@panel(pattern)) and is_truthful(hint, before, @panel(pattern))
  }

  claim result == :refused or are_pins_right(move, pins_before, @pins(pattern), @panel(pattern))

  // A hint spares the pins that it can, and gives up just those that the player was asked for.
  claim if move == :hint { spares_pins(pins_before, before, @panel(pattern)) }
  claim if move == :hint {
    asked_for = (old self).pins_in_the_way(pattern)
    every pin in pins_before { @panel(pattern).diamonds.has(pin) != asked_for.has(pin) }
  }

  // No move by hand loses a pinned diamond.
  claim if move is not :hint | :undo | :redo {
    every pin in pins_before { @panel(pattern).diamonds.has(pin) }
  }

  claim @hints() == counted((old self).hints(), result is :hinted(_))
  claim @dead_ends()
    == counted((old self).dead_ends(), is_new_dead_end(move, before, @panel(pattern), old self))

  claim if result != :refused {
    @is_flawless() == ((old self).is_flawless() and not costs_star(move, before, @panel(pattern)))
  }

  start = @panel(pattern)
  var panel = copy start, pins = @pins(pattern)
  outcome = move.make(edit panel, edit pins, edit history)
  if outcome == :refused { return :refused }

  @diamonds = panel.diamonds
  @saved_pins = panel.diamonds.filter(diamond => pins.has(diamond))
  if outcome is :hinted(_) { @saved_hints = one_more(@hints()) }
  is_stuck = panel.diamonds != start.diamonds and is_dead_end(panel)
  if is_stuck and (@dead_ends() == 0 or (move is :sew(_) and not is_dead_end(start))) {
    @saved_dead_ends = one_more(@dead_ends())
  }

  prove identical(@panel(pattern), panel)
  prove every diamond: Diamond {
    @pins(pattern).has(diamond) == (panel.diamonds.has(diamond) and pins.has(diamond))
  }

  outcome
}

// The pins that a hint would take out. There are some only if the pinned diamonds make a dead end
// by themselves.
pub fn Work.pins_in_the_way(self, pattern: Pattern) -> List<Diamond> {
  claim every finished: Panel {
    has_all = every pin in @pins(pattern) { finished.diamonds.has(pin) }
    if identical(finished.cloth, pattern.cut.cloth) and finished.is_finished() and has_all {
      result.is_empty()
    }
  }

  pins = @pins(pattern)
  if pins.is_empty() { return [] }
  var panel = @panel(pattern)
  _ = take_hint(edit panel, pins: pins)
  pins.filter(pin => not panel.diamonds.has(pin))
}

fn Move.make(
  self,
  edit panel: Panel,
  edit pins: List<Diamond>,
  edit history: History<Snapshot>,
) -> Outcome {
  claim if result != :refused and self is not :undo | :redo {
    every diamond: Diamond {
      pins.has(diamond)
        == (self == :pin(diamond) or ((old pins).has(diamond) and self != :unpin(diamond)))
    }
  }

  var snapshot = Snapshot { diamonds: panel.diamonds, pins }, outcome = Outcome.made
  match self {
    :sew(diamond) => if not panel.sew(diamond) { return :refused }
    :unpick(diamond) | :pin(diamond) if pins.has(diamond) or not panel.diamonds.has(diamond) =>
      return :refused
    :unpick(diamond) => panel.unpick(diamond)
    :pin(diamond) => pins.push(diamond)
    :unpin(diamond) if pins.has(diamond) => pins.retain(other => other != diamond)
    :unpin(_) => return :refused
    :hint => outcome = :hinted(take_hint(edit panel, pins: pins) else return :refused)
    :undo | :redo => {
      has_step = if self == :undo {
        history.undo(edit snapshot)
      } else {
        history.redo(edit snapshot)
      }

      if not has_step { return :refused }
      panel = Panel.sewn(panel.cloth, snapshot.diamonds)
      pins = snapshot.pins
      return :made
    }
  }

  history.record(snapshot)
  outcome
}

fn is_dead_end(panel: Panel) -> Bool { survey(panel) is :dead_end(_) }

fn one_more(count: Count) -> Int { Int(count.saturating_add(1)) }

spec fn is_refused(move: Move, before: Panel, pins: [Diamond], history: History<Snapshot>) -> Bool {
  match move {
    :sew(diamond) => not before.fits(diamond)
    :unpick(diamond) | :pin(diamond) => not before.diamonds.has(diamond) or pins.has(diamond)
    :unpin(diamond) => not pins.has(diamond)
    :hint => before.is_finished()
    :undo => not history.can_undo()
    :redo => not history.can_redo()
  }
}

// A move by hand changes its own diamond, and no other.
spec fn is_made(move: Move, before: Panel, after: Panel) -> Bool {
  match move {
    :sew(diamond) => after.diamonds == before.diamonds + [diamond]
    :unpick(diamond) => after.diamonds == before.diamonds.filter(other => other != diamond)
    :pin(_) | :unpin(_) => after.diamonds == before.diamonds
    :hint => false
    :undo | :redo => true
  }
}

// A move changes no pin but its own, except that a hint's unpicking takes a diamond's pin with it.
spec fn are_pins_right(move: Move, before: [Diamond], after: [Diamond], panel: Panel) -> Bool {
  every diamond: Diamond {
    match move {
      :sew(_) | :unpick(_) => after.has(diamond) == before.has(diamond)
      :pin(chosen) => after.has(diamond) == (before.has(diamond) or diamond == chosen)
      :unpin(chosen) => after.has(diamond) == (before.has(diamond) and diamond != chosen)
      :hint => after.has(diamond) == (before.has(diamond) and panel.diamonds.has(diamond))
      :undo | :redo => true
    }
  }
}

spec fn counted(count: Count, is_due: Bool) -> Int {
  if is_due and count < Count.max_value() { Int(count) + 1 } else { Int(count) }
}

// Each stitch that makes a dead end is counted. Coming back to one isn't, unless none has been.
// Pinning changes no diamond, so it's never counted.
spec fn is_new_dead_end(move: Move, before: Panel, after: Panel, work: Work) -> Bool {
  after.diamonds != before.diamonds
    and not can_finish(after)
    and (work.dead_ends() == 0 or (move is :sew(_) and can_finish(before)))
}

// A move loses the star if, and only if, it takes a hint, or sews or unpicks and leaves a dead end.
spec fn costs_star(move: Move, before: Panel, after: Panel) -> Bool {
  move == :hint or (after.diamonds != before.diamonds and not can_finish(after))
}

// Undo brings back exactly the diamonds and pins from before a move, and Redo those from after it.
// Nothing calls this. It's code because a claim can't make a move.
pub fn undo_and_redo_retrace(
  take work: Work,
  move: Move,
  pattern: Pattern,
  take history: History<Snapshot>,
) -> Bool {
  require history.max_steps > 0 and move != :undo
  claim result

  before = work.snapshot(pattern)
  if work.play(move, pattern, edit history) == :refused { return true }
  after = work.snapshot(pattern)
  _ = work.play(:undo, pattern, edit history)
  prove work.panel(pattern).diamonds == before.diamonds
  prove every diamond: Diamond { work.pins(pattern).has(diamond) == before.pins.has(diamond) }
  proof are_alike(work.snapshot(pattern), before)
  is_undone = work.snapshot(pattern) == before
  _ = work.play(:redo, pattern, edit history)
  proof are_alike(work.snapshot(pattern), after)
  is_undone and work.snapshot(pattern) == after
}

spec fn is_in_order(snapshot: Snapshot) -> Bool {
  opaque
  snapshot.pins == snapshot.diamonds.filter(diamond => snapshot.pins.has(diamond))
}

proof fn are_alike(a: Snapshot, b: Snapshot) {
  require is_in_order(a) and is_in_order(b) and a.diamonds == b.diamonds
  require every diamond: Diamond { a.pins.has(diamond) == b.pins.has(diamond) }
  claim a == b
}

fn Work.snapshot(self, pattern: Pattern) -> Snapshot {
  claim is_in_order(result)

  Snapshot { diamonds: @panel(pattern).diamonds, pins: @pins(pattern) }
}
