// Small deposits for the tests, and a slow model of the spec's rules. The model works on the rows
// of the file, and only `World.mine` calls the program's own code.
import math
import random
import ./area { Area, Range }
import ./deposit
import ./economics { Economics }
import ./grid { Cell }
import ./mine { Mine }
import ./slope { BlockSize, Degrees, Slope }

pub data Row { x: Int, y: Int, layer: Int, tonnes: Int, percent: Int }

// Coordinates count from 1, and blocks are 10 m wide and high. P2O5 sells for 100, a tonne costs 1
// to dig and 5 to process, and all is recovered.
pub data World {
  rows: List<Row>,
  angle: Int = 45,
  block_length: Int = 10,
  protected: List<(Int, Int)> = [],
  has_open_edges: Bool = true,
}

// A cross-section of 10 t blocks, with a line for each layer. A dot is waste, a space is air, and
// a digit is ore that earns 10 times that much, or as much as that many blocks of waste cost.
pub fn section(layers: [Str]) -> World {
  var rows = List<Row>()
  for layer, line in layers {
    for x, mark in line.bytes {
      if mark == ' ' { continue }
      percent = if mark.to_digit(10) is some(digit) { Int(digit) + 6 } else { 0 }
      rows.push(Row { x: x + 1, y: 1, layer: layer + 1, tonnes: 10, percent })
    }
  }

  World { rows }
}

// Uneven ground with a few cavities. Values are small, so that pits often tie.
pub fn random_world(seed: u64, width: Int, length: Int, layers: Int) -> World {
  var rng = random.new(seed), rows = List<Row>()
  ore_in_ten = 1 + rng.below(6)
  for x in 1..=width {
    for y in 1..=length {
      for layer in 1 + rng.below(min(layers, 3))..=layers {
        percent = if rng.below(10) < ore_in_ten { 4 + rng.below(4 * layer) } else { 0 }
        tonnes = if rng.below(20) == 0 { 0 } else { 1 + rng.below(4) }
        rows.push(Row { x, y, layer, tonnes, percent })
      }
    }
  }

  World {
    rows,
    angle: [30, 45, 45, 52, 60, 70, 90][rng.below(7)],
    block_length: [6, 10, 10, 20][rng.below(4)],
    protected: List.filled_by(rng.below(3), _ => (1 + rng.below(width), 1 + rng.below(length))),
    has_open_edges: rng.below(3) > 0,
  }
}

// Tonnes a year that can take any block of a random world, since none weighs more than 4 t.
pub type Capacity = Int where 4 <= it <= 60

// Both ends are included.
pub data Layers { top: Int, bottom: Int }

// Two beds of 30% ore in 10 t blocks. The grid ends with the lower one.
pub fn flat_beds(width: Int, length: Int, upper: Layers, lower: Layers) -> World {
  var rows = List<Row>()
  for layer in 1..=lower.bottom {
    percent = if upper.top <= layer <= upper.bottom or layer >= lower.top { 30 } else { 0 }
    for y in 1..=length {
      for x in 1..=width { rows.push(Row { x, y, layer, tonnes: 10, percent }) }
    }
  }

  World { rows }
}

pub fn World.csv(self) -> Text {
  lines = @rows.map(row => "{row.x},{row.y},{row.layer},{row.tonnes},{row.percent}\n")
  "x,y,layer,tonnes,grade\n" + lines.join("")
}

pub const low_costs = Economics { price: 100, mining_cost: 1, processing_cost: 5 }

pub fn World.mine(self, prices: Economics = low_costs) -> Mine {
  Mine(
    deposit.parse(@csv()),
    prices,
    Slope(Degrees(@angle), BlockSize {
      width: 10,
      length: slope.Meters(@block_length),
      height: 10,
    }),
    @protected.map(((x, y)) => Area {
      xs: Range { first: x, last: x },
      ys: Range { first: y, last: y },
    }),
    if @has_open_edges { :open } else { :solid },
  )
}

// The row's place in the mine's lists.
pub fn Row.index(self, mine: Mine) -> Int {
  origin = mine.origin
  mine.grid.index(Cell { x: @x - origin.x, y: @y - origin.y, layer: @layer - origin.layer })
}

pub fn Row.is_ore(self) -> Bool { @tonnes > 0 and @percent > 5 }

pub fn Row.value(self) -> Int { @tonnes * (max(@percent - 5, 0) - 1) }

pub fn World.rock(self) -> List<Row> { @rows.filter(row => row.tonnes > 0) }

pub fn World.is_above(self, upper: Row, lower: Row) -> Bool {
  across = F64((upper.x - lower.x) * 10).hypot(F64((upper.y - lower.y) * @block_length))
  up = F64((lower.layer - upper.layer) * 10)
  up > 0.0 and up.atan2(across) * 180.0 / math.pi >= F64(@angle) - 1.0e-9
}

// Whether digging this row would take protected ground.
pub fn World.needs_protected(self, row: Row) -> Bool {
  @rock()
    .any(other => @protected.has((other.x, other.y)) and (other == row or @is_above(other, row)))
}

// Whether digging this row would take ground beyond the sides, which copies the outermost columns.
pub fn World.needs_outside(self, row: Row) -> Bool {
  if @has_open_edges { return false }
  width = @rows.map(other => other.x).max() else 0
  length = @rows.map(other => other.y).max() else 0
  @rock().any(other => {
    (other.x == 1 and @is_above(Row { ..other, x: 0 }, row))
      or (other.x == width and @is_above(Row { ..other, x: width + 1 }, row))
      or (other.y == 1 and @is_above(Row { ..other, y: 0 }, row))
      or (other.y == length and @is_above(Row { ..other, y: length + 1 }, row))
  })
}
