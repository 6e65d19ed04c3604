// What the player has done on the remnants. It's saved apart from the coat.
import json { Json }
import ./remnant { Grade, Remnant, last_number }
import ./rescue
import ./stock { pattern_of }
import ./work { PackedWork, Work }

pub type RemnantBox { works: Map<Remnant, PackedWork> = Map() }
pub RemnantBox is Json

pub fn RemnantBox.new() -> RemnantBox { RemnantBox {} }

// Returns none only if the text isn't JSON.
pub fn RemnantBox.from_save(text: Str) -> RemnantBox? {
  if json.try_decode<RemnantBox>(text) is some(sound) { return sound }
  damaged = try rescue.read_leniently(text)
  var rescued = RemnantBox()
  for entry in rescue.items(damaged.at("works")) {
    remnant = rescue.value<Remnant>(entry.item(0)) else continue
    rescued.works[remnant] = PackedWork.rescued(entry.item(1))
  }

  rescued
}

pub proof fn box_survives_a_reload(box: RemnantBox) {
  claim RemnantBox.from_save(json.encode(box)) == box
}

pub fn RemnantBox.work(self, remnant: Remnant) -> Work {
  @works.get(remnant)?.unpacked() else Work()
}

pub fn RemnantBox.keep(edit self, remnant: Remnant, work: Work) {
  claim @work(remnant) == work

  // Work on one remnant never changes another's.
  claim every other: Remnant { other == remnant or @work(other) == (old self).work(other) }

  if work == Work() { _ = @works.swap_remove(remnant) } else { @works[remnant] = work.packed() }
}

pub type Standing = untouched | begun | finished | starred

pub fn Standing.is_finished(self) -> Bool { self is :finished | :starred }

pub fn RemnantBox.standing(self, remnant: Remnant) -> Standing {
  spec has_no_counts = @work(remnant).dead_ends() == 0 and @work(remnant).hints() == 0
  claim (result == :starred) == (result.is_finished() and has_no_counts)

  // stock.tests cuts every remnant, so pattern_of always does return.
  claim if pattern_of(remnant) returns pattern {
    shown = @work(remnant).panel(pattern)
    (result == :untouched) == (shown.diamonds.is_empty() and has_no_counts)
      and (result == :untouched or result.is_finished() == shown.is_finished())
  }

  work = @work(remnant)

  // Most remnants have no work, and needn't be cut.
  if work == Work() { return :untouched }
  panel = work.panel(pattern_of(remnant))
  judge(work.is_flawless(), panel.diamonds.is_empty(), panel.is_finished())
}

table judge(is_flawless: Bool, is_bare: Bool, is_finished: Bool) -> Standing {
  true  | true | _     => :untouched
  _     | _    | false => :begun
  false | _    | true  => :finished
  true  | _    | true  => :starred
}

// The grade's touched remnants, in order.
pub fn RemnantBox.touched(self, grade: Grade) -> List<(Remnant, Standing)> {
  grade.remnants().map(it => (it, @standing(it))).filter(((_, standing)) => standing != :untouched)
}

// The remnants that "Surprise me" may open.
pub fn RemnantBox.surprises(self, grade: Grade, open: Remnant?) -> List<Remnant> {
  claim every it: Remnant {
    result.has(it) == (it.grade == grade and it != open and @standing(it) == :untouched)
  }

  grade.remnants().filter(it => it != open and @standing(it) == :untouched)
}

// The first unfinished remnant of the grade after this one, going round to 1 if need be.
pub fn RemnantBox.next_unfinished(self, current: Remnant) -> Remnant? {
  claim if result is some(next) {
    next.grade == current.grade and not @standing(next).is_finished()
  }

  claim every it: Remnant {
    if it.grade == current.grade and not @standing(it).is_finished() {
      result is some(next) and skipped(current, next) <= skipped(current, it)
    }
  }

  for passed in 0..last_number {
    invariant every it: Remnant {
      if it.grade == current.grade and skipped(current, it) < passed { @standing(it).is_finished() }
    }

    next = Remnant { ..current, number: (current.number + passed) % last_number + 1 }
    if not @standing(next).is_finished() { return next }
  }

  none
}

// How many numbers lie between the two, counting up and going round.
spec fn skipped(from: Remnant, to: Remnant) -> Int {
  to.number - from.number - 1 + if to.number > from.number { 0 } else { 999 }
}
