import random
import ./worlds { Capacity, World, random_world }

test "a plan is always found, and keeps the rules as the model reads them" (
  seed: u64,
  first_year: [u8; 2],
  digging: Capacity,
  plant: Capacity,
  discount: Percent?,
  yearly_cost: Price?,
) {
  world = random_world(seed, 7, 5, 5)
  mine = world.mine()
  capacities = Capacities { digging: [first_year[0], digging], plant: [first_year[1], plant] }
  years = make(mine, capacities, discount, yearly_cost).years

  rock = world.rock()
  dug = rock.filter(row => years[row.index(mine)] > 0)
  for row in dug {
    expect not world.needs_protected(row) and not world.needs_outside(row)
    for upper in rock {
      if world.is_above(upper, row) {
        expect 1 <= years[upper.index(mine)] <= years[row.index(mine)]
      }
    }
  }

  for year, rows in dug.group_by(row => years[row.index(mine)]) {
    ore = rows.filter(row => row.is_ore())
    expect rows.sum(row => row.tonnes) <= if year == 1 { Int(first_year[0]) } else { digging }
    expect ore.sum(row => row.tonnes) <= if year == 1 { Int(first_year[1]) } else { plant }
  }
}

// Some of its blocks weigh 8 t or more.
fn with_heavy_blocks(edit rng: random.Rng) -> World {
  var world = random_world(u64(rng.below(1 << 48)), 6, 2, 4)
  for edit row in world.rows {
    if rng.below(10) == 0 { row.tonnes = 8 + rng.below(8) }
  }

  world
}

fn pit_rows(world: World) -> List<worlds.Row> {
  mine = world.mine()
  in_pit = pit.find(mine)
  world.rock().filter(row => in_pit[row.index(mine)])
}

test "a plan is found if one year has room for all that later ones can't take, and its cover" (
  seed: u64,
) {
  var rng = random.new(seed)
  world = with_heavy_blocks(edit rng)
  (digging, plant) = (4 + rng.below(12), 4 + rng.below(12))
  rows = pit_rows(world)
  heavy = rows.filter(row => row.tonnes > digging or (row.is_ore() and row.tonnes > plant))
  urgent = rows.filter(row => heavy.any(lower => lower == row or world.is_above(row, lower)))
  var capacities = Capacities {
    digging: [urgent.sum(row => row.tonnes), digging],
    plant: [urgent.sum(row => if row.is_ore() { row.tonnes } else { 0 }), plant],
  }

  for _ in 0..rng.below(3) {
    capacities.digging.insert(0, rng.below(12))
    capacities.plant.insert(0, rng.below(12))
  }

  expect make(world.mine(), capacities).years.any(year => year > 0) == not rows.is_empty()
}

test "a pit is called impossible just when it has a block that no year could take" (seed: u64) {
  var rng = random.new(seed)
  world = with_heavy_blocks(edit rng)
  capacities = Capacities {
    digging: List.filled_by(3, _ => rng.below(20)),
    plant: List.filled_by(3, _ => rng.below(20)),
  }

  is_impossible = pit_rows(world).any(row => [0, 1, 2].all(at => {
    row.tonnes > capacities.digging[at] or (row.is_ore() and row.tonnes > capacities.plant[at])
  }))

  _ = make(world.mine(), capacities) catch e {
    expect "{e}".starts_with("the pit can't be finished") == is_impossible
    return
  }

  expect not is_impossible
}

test "with a discount, the plan is the usual one or is worth more, and fails only as that does" (
  seed: u64,
  rate: Percent,
  yearly_cost: Price?,
) {
  var rng = random.new(seed)
  mine = with_heavy_blocks(edit rng).mine()
  capacities = Capacities {
    digging: List.filled_by(3, _ => rng.below(30)),
    plant: List.filled_by(3, _ => rng.below(20)),
  }

  usual = make(mine, capacities) catch e {
    _ = make(mine, capacities, rate, yearly_cost) catch with_discount {
      expect with_discount == e
      return
    }

    panic("a plan was found only with the discount")
  }

  chosen = make(mine, capacities, rate, yearly_cost)
  usual_worth = worth.of_plan(mine, usual.years, rate, yearly_cost else 0)
  expect chosen.discounting?.usual_worth == usual_worth
  expect chosen.years == usual.years
    or worth.of_plan(mine, chosen.years, rate, yearly_cost else 0) > usual_worth
}

test "a yearly cost never changes the pit or its stages, nor the years without a discount" (
  seed: u64,
  digging: Capacity,
  plant: Capacity,
  discount: Percent?,
  yearly_cost: Price,
) {
  mine = random_world(seed, 6, 3, 4).mine()
  capacities = Capacities { digging: [digging], plant: [plant] }
  free = make(mine, capacities, discount)
  charged = make(mine, capacities, discount, yearly_cost)
  expect charged.years.map(year => year > 0) == free.years.map(year => year > 0)
  expect charged.discounting?.stages == free.discounting?.stages
  if discount is none { expect charged.years == free.years }
}
