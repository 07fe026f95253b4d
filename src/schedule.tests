import ./audit
import ./helpers { first_order, yearly_tonnes }
import ./worlds { Capacity, Layers, World, flat_beds, random_world, section }

// The tonnes of ore and of waste in each year, once the first order is drafted and refined.
fn scheduled(world: World, capacities: Capacities) -> List<(Int, Int)> {
  mine = world.mine()
  order = first_order(mine)
  yearly_tonnes(world, mine, refine(mine, order, capacities, draft(mine, order, capacities)).years)
}

fn flat_bed() -> World { section(["........", ".999999."]) }

test "a flat bed feeds the plant from the first year" {
  expect scheduled(flat_bed(), Capacities { digging: [60, 40], plant: [20] })
    == [(20, 40), (20, 20), (20, 20)]
}

test "spare digging strips ahead, for years that have none to spare" {
  expect scheduled(flat_bed(), Capacities { digging: [100, 20], plant: [20] })
    == [(20, 80), (20, 0), (20, 0)]
}

test "with digging to spare in every year, nothing is stripped early" {
  expect scheduled(flat_bed(), Capacities { digging: [100], plant: [20] })
    == [(20, 40), (20, 20), (20, 20)]
}

test "the mine strips while the plant is being built" {
  expect scheduled(flat_bed(), Capacities { digging: [40], plant: [0, 0, 30] })
    == [(0, 20), (0, 40), (30, 10), (30, 10)]
}

test "a lighter block fills the room that the next one can't" {
  var world = section(["987"])
  world.rows[2].tonnes = 5
  expect scheduled(world, Capacities { digging: [99], plant: [15] }) == [(15, 0), (10, 0)]
}

test "an empty pit takes no years" {
  expect scheduled(section(["..."]), Capacities { digging: [0], plant: [0] }).is_empty()
}

test "a block that no later year can take is named" {
  expect scheduled(flat_bed(), Capacities { digging: [30, 9], plant: [20] }) fails BlockTooHeavy {
    name: Cell { x: 2, y: 1, layer: 2 },
    limit: :digging,
    year: 2,
    ..,
  }

  expect scheduled(flat_bed(), Capacities { digging: [30], plant: [9] }) fails BlockTooHeavy {
    limit: :plant,
    year: 1,
    ..,
  }
}

test "a block that only the first year can take is dug then" {
  var world = section(["98"])
  world.rows[0].tonnes = 5
  expect scheduled(world, Capacities { digging: [10, 5], plant: [10] }) == [(10, 0), (5, 0)]
}

test "postponing moves only waste, and only to later years" (
  seed: u64,
  digging: [Capacity; 2],
  plant: Capacity,
) {
  mine = random_world(seed, 7, 6, 5).mine()
  capacities = Capacities { digging: [digging[0], digging[1]], plant: [plant] }
  order = first_order(mine)
  drafted = draft(mine, order, capacities)
  var years = copy drafted
  postpone_waste(mine, order, capacities, edit years)
  for index, block in mine.blocks {
    expect years[index] == drafted[index]
      or (block.kind is not :ore and years[index] > drafted[index])
  }
}

// A year that leaves the plant a block short has no room to dig another block.
test "in a draft, the plant is only short when the shovels are fully used, or in the last year" (
  seed: u64,
  digging: Capacity,
  plant: Capacity,
) {
  heaviest_block = 4000
  mine = random_world(seed, 7, 6, 5).mine()
  capacities = Capacities { digging: [digging], plant: [plant] }
  order = first_order(mine)
  years = draft(mine, order, capacities)
  for year in 1..(years.max() else 0) {
    dug = order.filter(block => years[block] == year).map(block => mine.blocks[block])
    expect dug.sum(block => block.ore_mass()) > plant * 1000 - heaviest_block
      or dug.sum(block => block.mass) > digging * 1000 - heaviest_block
  }
}

test "a refined schedule gets no ore later than its draft, and no waste could wait" (
  seed: u64,
  digging: [Capacity; 2],
  plant: Capacity,
) {
  world = random_world(seed, 7, 4, 5)
  mine = world.mine()
  capacities = Capacities { digging: [digging[0], digging[1]], plant: [plant] }
  order = first_order(mine)
  drafted = draft(mine, order, capacities)
  years = refine(mine, order, capacities, drafted).years
  dug = world.rock().map(row => (row, years[row.index(mine)])).filter(((_, year)) => year > 0)
  for (row, year) in dug {
    if row.is_ore() {
      expect year <= drafted[row.index(mine)]
      continue
    }

    needed = dug.filter(((lower, _)) => world.is_above(row, lower)).map(pair => pair.1).min()
    for later in year + 1..=(needed else panic("waste is only dug to uncover ore")) {
      tonnes = dug.sum(((other, its_year)) => if its_year == later { other.tonnes } else { 0 })
      expect tonnes + row.tonnes > digging[1]
    }
  }
}

type Offset = Int where 0 <= it < 20

test "whatever the digging capacity, refining takes only a few rounds" (offset: Offset) {
  set_time_limit(120s)

  // Deep cuts take more than a year here, so a short year has much waste that could wait.
  beds = flat_beds(24, 24, Layers { top: 9, bottom: 10 }, Layers { top: 20, bottom: 24 })
  mine = World { ..beds, angle: 55 }.mine()
  order = first_order(mine)
  for blocks in 300 + 5 * offset..900 by 100 {
    capacities = Capacities { digging: [10 * blocks], plant: [1530] }
    expect refine(mine, order, capacities, draft(mine, order, capacities)).rounds <= 16
  }
}

test "trading digs no ore later, and keeps the slope and the capacities" (
  seed: u64,
  digging: Capacity,
  plant: Capacity,
) {
  mine = random_world(seed, 7, 4, 5).mine()
  capacities = Capacities { digging: [digging], plant: [plant] }

  // By layers, much ore waits for waste that it doesn't need.
  order = first_order(mine).sorted()
  var before = draft(mine, order, capacities, block => block)
  postpone_waste(mine, order, capacities, edit before)
  after = feed.by_trading(mine, order, capacities, before)
    else feed.by_first_claim(mine, order, capacities, before)
    else return
  expect audit.is_within_slope(mine, after) and audit.is_within_capacities(mine, after, capacities)
  expect order.all(block => mine.blocks[block].kind is not :ore or after[block] <= before[block])
}
