// Cuts a pattern out of a bolt that's already covered in diamonds, so that it can be finished.
//
// Links and saved work rely on a seed always giving the same cloth. So nothing here uses a float,
// and even the order of the draws has to stay as it is.
import random { Rng }
import ./cut { Button, diamond_at }
import ./grid { Diamond, Lean, Triangle }
import ./pattern { Pattern }
import ./remnant { Grade }

// The bolt is as tall as a sleeve and as wide as the waist, inside a selvage that's never cut.
const rows = 13
const columns = 24
const selvage = 2

// `reach` is how many rows a lobe may stray from the middle.
data Order { silks: Int, buttons: Int, patches: Int, reach: Int }

fn Order.new(grade: Grade, edit rng: Rng) -> Order {
  (silks, buttons, patches, reach) = match grade {
    :easy => (rng.between(20, 30), 1, rng.between(1, 2), 2)
    :medium => (rng.between(45, 55), rng.between(1, 2), rng.between(2, 4), 3)
    :hard => (rng.between(70, 85), rng.between(1, 2), rng.between(4, 7), 4)
  }

  Order { silks, buttons, patches, reach }
}

// Most seeds give a draft that misses its grade, or is badly cut. stock.stet has the good ones.
pub fn draft(grade: Grade, seed: Int) -> Pattern {
  var rng = random.stream(seed, Int(grade))
  order = Order(grade, edit rng)
  lobes = List.filled_by(rng.between(3, 5), _ => lobe(order.reach, edit rng))
  size = order.silks + 3 * order.buttons + order.patches
  trimmed(nearest(woven(edit rng), lobes, size), order, edit rng)
}

// A row and a column near the middle of the bolt. The cloth is a blot round a few of these.
fn lobe(reach: Int, edit rng: Rng) -> (Int, Int) {
  row = selvage + rows / 2 + rng.between(-reach, reach)
  (row, selvage + columns / 2 + rng.between(-2 * reach, 2 * reach))
}

// The diamonds that are closest to any lobe, in the order that they came.
fn nearest(diamonds: [Diamond], lobes: [(Int, Int)], count: Int) -> List<Diamond> {
  ranked = List.filled_by(diamonds.size, index => (remoteness(diamonds[index], lobes), index))
  ranked.sorted()[..count].map(((_, index)) => index).sorted().map(index => diamonds[index])
}

// This grows as the square of the distance. A row is as tall as √3 columns are wide.
fn remoteness(diamond: Diamond, lobes: [(Int, Int)]) -> Int {
  var least = Int.max_value()
  for (row, column) in lobes {
    down = diamond.up.row + diamond.down.row - 2 * row
    across = diamond.up.column + diamond.down.column - 2 * column
    least = min(least, 3 * down * down + across * across)
  }

  least
}

// Starts from a regular pattern of cubes, and takes out about half of them.
fn woven(edit rng: Rng) -> List<Diamond> {
  var diamonds = List<Diamond>()
  for row in selvage..=selvage + rows {
    for column in (if row % 2 == 0 { 2 } else { 5 })..=selvage + columns by 6 {
      diamonds.extend(hexagon(row, column, rng.below(2) == 0))
    }
  }

  diamonds.filter(diamond => is_on_bolt(diamond.up) and is_on_bolt(diamond.down))
}

// There are two ways to sew round the tip of an upward triangle: as a cube, or as its hollow.
fn hexagon(row: Int, column: Int, is_cube: Bool) -> List<Diamond> {
  leans = if is_cube { [Lean.right, :upright, :left] } else { [Lean.upright, :left, :right] }
  [
    diamond_at(row - 1, column - 1, leans[0]),
    diamond_at(row - 1, column + 1, leans[1]),
    diamond_at(row, column, leans[2]),
  ]
}

fn is_on_bolt(triangle: Triangle) -> Bool {
  selvage <= triangle.row < selvage + rows and selvage <= triangle.column < selvage + columns
}

// Turns some of the diamonds into buttons and patches, as far as there's room for them.
fn trimmed(diamonds: [Diamond], order: Order, edit rng: Rng) -> Pattern {
  var cloth = Set.of(halves(diamonds)), buttons = List<Button>(), patches = List<Diamond>()
  places = rng.sample(diamonds, diamonds.size)
  for place in places {
    if buttons.size == order.buttons { break }
    button = Button { below: place.up }
    under = button.diamonds()
    if under.all(diamond => diamonds.has(diamond)) and cut_out(under, edit cloth) {
      buttons.push(button)
    }
  }

  for place in places {
    if patches.size == order.patches { break }
    if cut_out([place], edit cloth) { patches.push(place) }
  }

  Pattern.under(diamonds.filter(diamond => cloth.has(diamond.up)), patches, buttons)
}

// Returns false, and cuts nothing, unless there's cloth all round the diamonds.
fn cut_out(diamonds: [Diamond], edit cloth: Set<Triangle>) -> Bool {
  hole = halves(diamonds)
  if not hole.all(half => half.neighbors().all(neighbor => cloth.has(neighbor))) { return false }
  for half in hole { _ = cloth.swap_remove(half) }
  true
}

fn halves(diamonds: [Diamond]) -> List<Triangle> {
  diamonds.flat_map(diamond => [diamond.up, diamond.down])
}
