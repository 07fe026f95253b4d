import math

const cube = BlockSize { width: 10, length: 10, height: 10 }
const large_grid = Grid { width: 30, length: 30, layers: 10 }

fn layer_size(slope: Slope, rise: Int) -> Int {
  slope.cone_floor(large_grid).count(offset => offset.rise <= rise)
}

fn steps_at(angle: Degrees) -> List<Offset> {
  slope = Slope(angle, cube)
  slope.steps(slope.cone_floor(large_grid))
}

test "at 45 degrees a cube lies under 5 blocks, then 13, then 29" {
  expect [1, 2, 3].map(rise => layer_size(Slope(45, cube), rise)) == [5, 13, 29]
}

test "a wall that's a little steeper leaves the neighbors standing" {
  expect layer_size(Slope(45.01, cube), 1) == 1
}

test "a vertical wall needs only the block straight above" {
  expect steps_at(90) == [Offset { dx: 0, dy: 0, rise: 1 }]
}

test "a cone of nine layers follows from 25 steps" { expect steps_at(45).size == 25 }

test "the largest blocks and grids stay in range" {
  huge = BlockSize { width: 1000, length: 1000, height: 1000 }
  corner = Offset { dx: 4_000_000, dy: -4_000_000, rise: 4_000_000 }
  expect Slope(0.01, huge).is_in_cone(corner) and not Slope(90, huge).is_in_cone(corner)
}

type Side = Int where 1 <= it <= 30
type Reach = Int where -9 <= it <= 9

test "the rule agrees with trigonometry" (
  angle: Degrees,
  sides: [Side; 3],
  dx: Reach,
  dy: Reach,
  rise: Reach,
) {
  block = BlockSize { width: Meters(sides[0]), length: Meters(sides[1]), height: Meters(sides[2]) }
  across = F64(dx * sides[0]).hypot(F64(dy * sides[1]))
  seen_at = F64(rise * sides[2]).atan2(across) * 180.0 / math.pi
  is_in_cone = Slope(angle, block).is_in_cone(Offset { dx, dy, rise })
  expect is_in_cone == (seen_at >= F64(angle) - 1.0e-9)
}

test "the steps reach exactly the cone, from the middle or the edge of a grid" {
  slope = Slope(each(20, 33.5, 45, 60, 75), BlockSize { ..cube, length: each(7, 10, 25) })
  grid = Grid { width: 9, length: each(1, 6), layers: 8 }
  start = Cell { x: each(0, 4), y: 0, layer: 7 }
  steps = slope.steps(slope.cone_floor(grid))

  var reached = Set.of([start])
  for index in reverse 0..grid.cell_count() {
    cell = grid.cell(index)
    if cell == start { continue }
    if steps.any(step => reached.has(cell.below(step))) { reached.add(cell) }
    offset = Offset { dx: cell.x - start.x, dy: cell.y - start.y, rise: start.layer - cell.layer }
    expect reached.has(cell) == slope.is_in_cone(offset)
  }
}

expect BlockSize.read("25x20x2.5") == BlockSize { width: 25, length: 20, height: 2.5 }
expect BlockSize.read(each("", "25", "1x1", "1x1x1x1", "1x0x1", "1x-1x1", "1x1x1001")) is none
