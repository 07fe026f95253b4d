import random
import server/scenarios
import ./helpers { first_order, plant_feed }
import ./main { expect_report, graded, low_costs, sloping }
import ./worlds { Capacity, Layers, Row, World, flat_beds, random_world, section }

test "the same blocks are dug, and ore comes no later on average than in the first order" (
  seed: u64,
  first_year: [u8; 2],
  digging: Capacity,
  plant: Capacity,
) {
  world = random_world(seed, 7, 4, 5)
  mine = world.mine()
  capacities = Capacities { digging: [first_year[0], digging], plant: [first_year[1], plant] }
  order = first_order(mine)
  first = schedule.refine(mine, order, capacities, schedule.draft(mine, order, capacities)).years
  best = best_fed(mine, order, capacities)
  expect best.map(year => year > 0) == first.map(year => year > 0)

  ore = world.rows.filter(row => row.is_ore())
  expect ore.sum(row => row.tonnes * (best[row.index(mine)] - first[row.index(mine)])) <= 0
}

test "a thick bed goes before a thin one that the digging can't keep up with" {
  world = section(["...", "...", "99."] + List.filled(10, "..9"))
  expect plant_feed(World { ..world, angle: 90 }, Capacities { digging: [60], plant: [30] })
    == [30, 30, 30, 30]
}

test "the thicker bed goes first even if neither can do more than keep up" {
  world = World { ..section(["....", "....", "999."] + List.filled(8, "...9")), angle: 90 }
  expect plant_feed(world, Capacities { digging: [110], plant: [80] }) == [80, 30]
}

// Some columns that each have this many blocks of waste over this many of ore.
data Bed { columns: Int, cover: Int, thickness: Int }

fn with_upright_walls(beds: [Bed]) -> World {
  columns = beds.flat_map(bed => List.filled(bed.columns, bed))
  depth = beds.map(bed => bed.cover + bed.thickness).max() else 0
  var rows = List<Row>()
  for at, bed in columns {
    for layer in 1..=depth {
      percent = if bed.cover < layer <= bed.cover + bed.thickness { 30 } else { 0 }
      rows.push(Row { x: at + 1, y: 1, layer, tonnes: 10, percent })
    }
  }

  World { rows, angle: 90 }
}

// Whether the digging keeps up with a full plant, if the beds are mined a column at a time in this
// order. The capacities are in blocks.
fn keeps_up(beds: [Bed], digging: Int, plant: Int) -> Bool {
  var dug = 0, ore = 0
  for bed in beds.flat_map(each_bed => List.filled(each_bed.columns, each_bed)) {
    dug += bed.cover
    for _ in 0..bed.thickness {
      (dug, ore) = (dug + 1, ore + 1)
      if dug > digging * ore.ceil_div(plant) { return false }
    }
  }

  true
}

// Which cuts fill a year exactly is a packing problem, so the plan may lose one cut's cover to it.
test "if either bed could go first and keep the plant full, the plan is within a cut of that" (
  seed: u64,
) {
  var rng = random.new(seed)
  for _ in 0..20 {
    beds = List.filled_by(2, _ => {
      Bed { columns: 1 + rng.below(6), cover: rng.below(7), thickness: 1 + rng.below(8) }
    })

    plant = 1 + rng.below(8)
    digging = plant + rng.below(10)
    if not [beds, beds.reversed()].any(order => keeps_up(order, digging, plant)) { continue }
    capacities = Capacities { digging: [10 * digging], plant: [10 * plant] }
    fed = plant_feed(with_upright_walls(beds), capacities)
    for year in 1..fed.size {
      expect fed[..year].sum() / 10 >= year * plant - max(beds[0].cover, beds[1].cover)
    }
  }
}

// Two flat beds under sloping walls. The upper one has up to this many barren blocks or columns.
fn spotted_beds(edit rng: random.Rng, spot_count: Size) -> World {
  (width, length) = if rng.below(2) == 0 { (8 + rng.below(16), 1) } else { (6 + rng.below(4), 6) }
  (upper, thickness) = (2 + rng.below(2), 1 + rng.below(2))
  lower = upper + thickness + 1 + rng.below(3)
  spots = List.filled_by(spot_count, _ => {
    (1 + rng.below(width), 1 + rng.below(length), upper + rng.below(thickness))
  })

  var world = flat_beds(
    width,
    length,
    Layers { top: upper, bottom: upper + thickness - 1 },
    Layers { top: lower, bottom: lower + rng.below(3) },
  )

  for edit row in world.rows {
    if spots.any(((x, y, layer)) => (x, y) == (row.x, row.y) and row.layer <= layer) {
      row.percent = 0
    }
  }

  world
}

// The fewest blocks a year that keep the plant full, if the ore is taken in the order of the rows.
fn digging_for_sweep(world: World, plant: Int) -> Int {
  var left = copy world.rows, needed = plant
  for earlier, ore in world.rows.filter(row => row.is_ore()) {
    left.retain(row => row != ore and not world.is_above(row, ore))
    needed = max(needed, (world.rows.size - left.size).ceil_div(earlier / plant + 1))
  }

  needed
}

// Which cuts fill a year exactly is a packing problem. So the sweep has a block a year to spare,
// and each spot after the first may cost the plant one block in all.
test "wherever an upper bed is barren, the plant is full if a plain sweep would keep it so" (
  seed: u64,
) {
  var rng = random.new(seed)
  for spot_count in [1, 1, 2, 3] {
    world = spotted_beds(edit rng, spot_count)
    plant = 2 + rng.below(8)
    digging = digging_for_sweep(world, plant) + 1
    fed = plant_feed(world, Capacities { digging: [10 * digging], plant: [10 * plant] })
    expect fed[..fed.size - 1].sum(ore => plant - ore / 10) < spot_count
  }
}

test "a barren column doesn't leave the plant short" with scenarios {
  bed = "0 25 25 0 25"
  blocks = graded([bed, bed, bed, "0 0 0 0 25", bed], tonnes: 100)
  options = "{sloping} {low_costs} --open-edges --no-maps --dig 600 --plant 300"
  expected = """
    The best pit has 25 blocks, takes 5 years and earns 23,500.00.

    Year   Dug t  Waste t  Ore t  P2O5 %     Profit  Digging used  Plant fed
    1        600      300    300   25.00   5,400.00        100.0%     100.0%
    2        600      300    300   25.00   5,400.00        100.0%     100.0%
    3        600      300    300   25.00   5,400.00        100.0%     100.0%
    4        600      300    300   25.00   5,400.00        100.0%     100.0%
    5        100        0    100   25.00   1,900.00         16.7%      33.3%
    Total  2,500    1,200  1,300   25.00  23,500.00

    No ore is left behind.

    """
  expect_report(blocks, options, expected)
}
