// The slope rule: a block lies under every higher block whose center it sees at the wall's angle,
// or more steeply. Those blocks fill an upturned cone, and all have to be dug first.
import ./grid { Cell, Grid, Offset }
import ./units { Hundredths }

pub type Degrees = Hundredths where 0 < it <= 90, "must be above 0 and at most 90"
pub type Meters = Hundredths where 0 < it <= 1000

pub data BlockSize { width: Meters, length: Meters, height: Meters }

pub BlockSize is Shown {
  fn text(self) -> Text { "{@width}x{@length}x{@height}" }
}

pub BlockSize is FromText {
  misfit = "must be three lengths in meters, such as 25x25x2.5, each from 0.01 to 1000"

  fn read(text: Str) -> BlockSize? {
    [width, length, height] = text.split('x').list() else return none
    BlockSize {
      width: try read_meters(width),
      length: try read_meters(length),
      height: try read_meters(height),
    }
  }
}

fn read_meters(text: Str) -> Meters? { Meters.of(try Hundredths.read(text)) }

// The angle is kept as the square of its sine, in parts of this. The rule then needs only whole
// numbers, so the cone is an exact one, and what's above a block's cover is above the block too.
const sine_scale = 1_000_000_000_000

type SineSquared = Int where 0 <= it <= sine_scale

pub type Slope { block: BlockSize, sine_squared: SineSquared }

pub fn Slope.new(angle: Degrees, block: BlockSize) -> Slope {
  sine = F64(angle).to_radians().sin()

  // Rounding down widens the cone, so a block that's exactly on the wall's line counts as above.
  sine_squared = (sine * sine * F64(sine_scale)).floor().to_int() else panic("a sine is at most 1")
  Slope { block, sine_squared }
}

// The rule itself, for claims: a rise over a run is at least the tangent of the wall's angle.
pub spec fn Slope.reaches(self, dx: Int, dy: Int, rise: Int) -> Bool {
  claim if dx == 0 and dy == 0 and rise > 0 { result }

  east = dx * @block.width.units
  north = dy * @block.length.units
  up = rise * @block.height.units
  rise > 0
    and (east * east + north * north) * @sine_squared <= up * up * (sine_scale - @sine_squared)
}

fn squared_distance(blocks: Int, size: Meters) -> i128 {
  centimeters = i128(blocks) * size.units
  centimeters * centimeters
}

pub fn Slope.is_in_cone(self, offset: Offset) -> Bool {
  claim result == @reaches(offset.dx, offset.dy, offset.rise)

  across = squared_distance(offset.dx, @block.width) + squared_distance(offset.dy, @block.length)
  up = squared_distance(offset.rise, @block.height)
  offset.rise > 0 and across * @sine_squared <= up * (sine_scale - @sine_squared)
}

// Whether these offsets are in order of their rise, and lead to the bottom of the cone, or below
// it, in every column that it reaches in this grid.
pub spec fn Slope.is_floor(self, floor: [Offset], grid: Grid) -> Bool {
  (every offset in floor { offset.rise >= 1 })
    and (every later in 0..floor.size {
      every at in 0..later { floor[at].rise <= floor[later].rise }
    })
    and every dy in 1 - grid.length..grid.length { @covers_row(floor, grid, dy, grid.width) }
}

spec fn Slope.covers_row(self, floor: [Offset], grid: Grid, dy: Int, end: Int) -> Bool {
  every dx in 1 - grid.width..end {
    every rise in 1..grid.layers {
      if @reaches(dx, dy, rise) {
        any offset in floor { offset.dx == dx and offset.dy == dy and offset.rise <= rise }
      }
    }
  }
}

// For each column that a cone can reach in this grid, the offset to the cone's lowest cell there.
// They are in order of their rise.
pub fn Slope.cone_floor(self, grid: Grid) -> List<Offset> {
  claim @is_floor(result, grid)

  var floor = List<Offset>()
  for dy in 1 - grid.length..grid.length {
    for dx in 1 - grid.width..grid.width {
      invariant every done in 1 - grid.length..dy { @covers_row(floor, grid, done, grid.width) }

      if @lowest_in_column(dx, dy, grid.layers) is some(offset) { floor.push(offset) }
    }
  }

  floor.sorted_by(offset => offset.rise)
}

fn Slope.lowest_in_column(self, dx: Int, dy: Int, layers: Int) -> Offset? {
  claim if result is some(offset) { offset.rise >= 1 }
  claim every rise in 1..layers {
    if @reaches(dx, dy, rise) {
      result is some(offset) and offset.dx == dx and offset.dy == dy and offset.rise <= rise
    }
  }

  for rise in 1..layers {
    if @is_in_cone(Offset { dx, dy, rise }) { return Offset { dx, dy, rise } }
  }

  none
}

// The few offsets from which the whole cone follows, by taking one after another. They are in
// order of their rise.
pub fn Slope.steps(self, cone_floor: [Offset]) -> List<Offset> {
  var steps = List<Offset>()
  for offset in cone_floor {
    if not steps.any(step => @leads_toward(step, offset)) { steps.push(offset) }
  }

  steps
}

// Whether `goal` is still in the cone after `step`. A step that overshoots doesn't count, since at
// the grid's edge it would lead through a cell that isn't there.
fn Slope.leads_toward(self, step: Offset, goal: Offset) -> Bool {
  rest = Offset { dx: goal.dx - step.dx, dy: goal.dy - step.dy, rise: goal.rise - step.rise }
  step.dx * rest.dx >= 0 and step.dy * rest.dy >= 0 and @is_in_cone(rest)
}
