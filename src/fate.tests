import ./capacities { Capacities }
import ./plan
import ./worlds { Row, World, random_world }

fn expected_fate(world: World, row: Row) -> Fate {
  is_protected = world.protected.has((row.x, row.y))
  if not row.is_ore() {
    return if is_protected { :protected_waste } else { :waste_left }
  }

  if is_protected { return :ore_left(:protected) }
  if world.needs_protected(row) { return :ore_left(:needs_protected) }
  if world.needs_outside(row) { return :ore_left(:near_edge) }
  :ore_left(if row.value() > 0 { :too_costly } else { :too_poor })
}

test "what's left has the model's reason, and costly ore really wouldn't pay" (seed: u64) {
  world = random_world(seed, 6, 5, 5)
  mine = world.mine()
  years = plan.make(mine, Capacities { digging: [40], plant: [20] }).years
  found = fates(mine, years)
  left = world.rock().filter(row => years[row.index(mine)] == 0)
  for row in left {
    expect found[row.index(mine)] == expected_fate(world, row)
    if found[row.index(mine)] is :ore_left(:too_costly) {
      cover = left.filter(upper => world.is_above(upper, row))
      expect row.value() + cover.sum(upper => upper.value()) <= 0
    }
  }
}
