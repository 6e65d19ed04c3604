// Small panels for the tests of the rules.
import ./grid { Diamond, Lean, Place, Triangle }
import ./panel { Panel }

pub fn at(row: Place, column: Place) -> Triangle { Triangle { row, column } }

pub fn diamond(row: Place, column: Place, lean: Lean) -> Diamond {
  Diamond.leaning(at(row, column), lean) else panic("the diamond is off the grid")
}

// A panel with a triangle wherever a row has anything but a space.
pub fn drawn(rows: [Str]) -> Panel {
  var cloth = Set<Triangle>()
  for row, line in rows {
    for column, mark in line.bytes {
      if mark != ' ' { cloth.add(at(row, column)) }
    }
  }

  Panel(cloth)
}
