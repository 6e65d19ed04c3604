// A remnant is a panel that's no part of the coat. It's known by a grade and a number.
import json { Json }

pub table Grade | title: Str {
  easy          | "Easy"
  medium        | "Medium"
  hard          | "Hard"
}

Grade is Json

pub const last_number = 999

pub type Number = Int where 1 <= it <= last_number

pub data Remnant { grade: Grade, number: Number }
Remnant is Json

pub fn Grade.remnants(self) -> List<Remnant> {
  claim every it: Remnant { result.has(it) == (it.grade == self) }

  all = List.filled_by(last_number, index => Remnant { grade: self, number: index + 1 })
  prove every it: Remnant { it.grade != self or all[it.number - 1] == it }
  all
}

pub fn Remnant.title(self) -> Text { "{@grade.title} remnant {@number}" }

// What an address calls it.
pub fn Remnant.name(self) -> Text { "{@grade.name}-{@number}" }

pub fn Remnant.named(name: Str) -> Remnant? {
  claim if result is some(found) { found.name() == name }

  (grade, number) = name.cut('-')
  remnant = Remnant { grade: try Grade.from_name(grade), number: try read_number(try number) }
  if remnant.name() == name { remnant } else { none }
}

pub proof fn a_link_finds_its_remnant(remnant: Remnant) {
  claim Remnant.named(remnant.name()) == remnant
}

pub fn read_number(typed: Str) -> Number? { Number.of(try typed.trim().to_int()) }
