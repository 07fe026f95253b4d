import ./deposit
import ./economics { Economics }
import ./slope { BlockSize, Slope }
import ./worlds { World, random_world, section }

fn stage_of_each_row(world: World) -> List<Int> {
  mine = world.mine()
  numbers = find(mine).numbers
  world.rows.map(row => numbers[row.index(mine)])
}

test "the ground that pays at the lowest price is stage 1, and a price that adds none is skipped" {
  world = World { ..section(["4..4", ".9.."]), angle: 90 }
  expect find(world.mine()).prices == [50, 65]
  expect stage_of_each_row(world) == [2, 1, 0, 2, 0, 1, 0, 0]
}

test "an empty pit has no stages" { expect find(section(["..", ".1"]).mine()).prices.is_empty() }

test "stages 1 to n are the pit that's found afresh at stage n's price" (seed: u64, cents: u16) {
  // Some prices are so small that rounding makes several steps the same.
  full_price = each(Int(cents % 50), 100_00, 100_00 + Int(cents))
  world = random_world(seed, 9, 6, 6)
  costs = if full_price < 50 {
    Economics { price: 0, mining_cost: 0.01, processing_cost: 0, recovery: 90, min_grade: 6 }
  } else {
    worlds.low_costs
  }

  at_price = List.filled_by(21, step => {
    Economics { ..costs, price: Price(Hundredths.units(full_price * 5 * step / 100)) }
  })

  mine = world.mine(at_price[20])
  stages = find(mine)
  var prices = List<Price>(), rock_count = 0
  for economics in at_price[1..] {
    in_pit = pseudoflow.solve(world.mine(economics)).in_pit
    count = world.rock().count(row => in_pit[row.index(mine)])
    if count > replace(edit rock_count, count) { prices.push(economics.price) }
    expect stages.pit_after(prices.size) == in_pit
  }

  expect stages.prices == prices
}

test "losses that are too large to count at a low price don't stop the search" {
  // At the full price these blocks about break even, and so the mine's own sums are small.
  blocks = deposit.parse("x,y,layer,tonnes,grade\n1,1,1,4e11,50\n2,1,1,4e11,50\n3,1,1,1,100")
  dear = Economics { price: 1_000_000_000, mining_cost: 500_000_000, processing_cost: 0 }
  upright = Slope(90, BlockSize { width: 1, length: 1, height: 1 })
  expect find(Mine(blocks, dear, upright, [], :open)).prices == [550_000_000]
}
