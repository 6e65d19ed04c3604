// The two forms in which work is saved, and what's kept of each if its text is damaged. The coat's
// save has work as it is, and the remnants' has it packed. This is a part of work.stet, so that
// Work's fields can stay private.
part of work

pub Work is Json {
  saved_pins as "pins"
  saved_dead_ends as "dead_ends"
  saved_hints as "hints"
}

// Work in a tenth of the text. Unpacked, a full box wouldn't fit in a browser's storage.
pub data PackedWork {
  diamonds: List<Int> = [],
  pins: List<Int> = [],
  dead_ends: Int = 0,
  hints: Int = 0,
}

PackedWork is Json

pub fn Work.packed(self) -> PackedWork {
  claim result.unpacked() == self

  diamonds = @diamonds.map(diamond => diamond.code())
  pins = @saved_pins.map(diamond => diamond.code())
  PackedWork { diamonds, pins, dead_ends: @saved_dead_ends, hints: @saved_hints }
}

pub fn PackedWork.unpacked(self) -> Work {
  diamonds = @diamonds.filter_map(Diamond.from_code)
  saved_pins = @pins.filter_map(Diamond.from_code)
  Work { diamonds, saved_pins, saved_dead_ends: @dead_ends, saved_hints: @hints }
}

pub fn Work.rescued(saved: json.Node) -> Work {
  Work {
    diamonds: rescue.items(saved.at("diamonds")).filter_map(rescue.value<Diamond>),
    saved_pins: rescue.items(saved.at("pins")).filter_map(rescue.value<Diamond>),
    saved_dead_ends: rescued_count(saved, "dead_ends"),
    saved_hints: rescued_count(saved, "hints"),
  }
}

pub fn PackedWork.rescued(saved: json.Node) -> PackedWork {
  PackedWork {
    diamonds: rescue.items(saved.at("diamonds")).filter_map(code => code.as_int()),
    pins: rescue.items(saved.at("pins")).filter_map(code => code.as_int()),
    dead_ends: rescued_count(saved, "dead_ends"),
    hints: rescued_count(saved, "hints"),
  }
}

fn rescued_count(saved: json.Node, name: Str) -> Int {
  count = saved.get(name) else return 0
  count.as_int() else impossible_count
}
