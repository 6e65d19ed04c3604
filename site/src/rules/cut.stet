// How a panel is cut, before the player has sewn anything, and the charts that describe that.
import ./grid { Diamond, Lean, Triangle }

// A button takes up the six triangles round the tip of the upward triangle `below`.
pub data Button { below: Triangle }

pub data Cut {
  cloth: Set<Triangle> = Set(),
  patches: List<Diamond> = [],
  buttons: List<Button> = [],
}

// Reads a chart whose first mark is at row `top` and column `left` of the grid. Each mark is a
// triangle: ^ and v are cloth, o and O lie under a button, and L, U and R are halves of a patch
// that leans left, stands upright or leans right.
pub fn Cut.from_chart(top: Int, left: Int, chart: Str) -> Cut {
  var cut = Cut {}
  for row, line in chart.lines() {
    for column, mark in line.bytes {
      triangle = Triangle.at(top + row, left + column) else off_the_grid()
      match mark {
        '^' | 'v' => cut.cloth.add(triangle)
        'L' => cut.add_patch(triangle, :left)
        'U' => cut.add_patch(triangle, :upright)
        'R' => cut.add_patch(triangle, :right)
        'O' => cut.buttons.push(Button { below: triangle })
        'o' | ' ' => continue
        else => panic("a chart has an unknown mark")
      }
    }
  }

  cut
}

pub fn Cut.joined(parts: [Cut]) -> Cut {
  Cut {
    cloth: Set.of(parts.flat_map(part => part.cloth.keys())),
    patches: parts.flat_map(part => part.patches),
    buttons: parts.flat_map(part => part.buttons),
  }
}

fn Cut.add_patch(edit self, half: Triangle, lean: Lean) {
  patch = Diamond.leaning(half, lean) else off_the_grid()
  if not @patches.has(patch) { @patches.push(patch) }
}

// The three diamonds that would fill the button's place, laid so that they look like a cube.
pub fn Button.diamonds(self) -> List<Diamond> {
  (row, column) = (Int(@below.row), Int(@below.column))
  [
    diamond_at(row, column, :left),
    diamond_at(row - 1, column + 1, :upright),
    diamond_at(row - 1, column - 1, :right),
  ]
}

pub fn Cut.pearls(self) -> List<Diamond> { @buttons.flat_map(button => button.diamonds()) }

// Every triangle of the panel, including those under its patches and buttons.
pub fn Cut.extent(self) -> List<Triangle> {
  @cloth.keys() + (@patches + @pearls()).flat_map(diamond => [diamond.up, diamond.down])
}

pub fn diamond_at(row: Int, column: Int, lean: Lean) -> Diamond {
  triangle = Triangle.at(row, column) else off_the_grid()
  Diamond.leaning(triangle, lean) else off_the_grid()
}

fn off_the_grid() -> never { panic("a chart runs off the grid") }
