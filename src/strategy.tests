import ./helpers { first_order }
import ./worlds { Capacity, random_world }

test "the same blocks are dug, and ore comes no later on average than in the first order" (
  seed: u64,
  first_year: [u8; 2],
  digging: Capacity,
  plant: Capacity,
) {
  world = random_world(seed, 7, 4, 5)
  mine = world.mine()
  capacities = Capacities { digging: [first_year[0], digging], plant: [first_year[1], plant] }
  order = first_order(mine)
  first = schedule.refine(mine, order, capacities, schedule.draft(mine, order, capacities)).years
  best = best_fed(mine, order, capacities)
  expect best.map(year => year > 0) == first.map(year => year > 0)

  ore = world.rows.filter(row => row.is_ore())
  expect ore.sum(row => row.tonnes * (best[row.index(mine)] - first[row.index(mine)])) <= 0
}
