import ./worlds { random_world }

// No block of a random world weighs more than 4 t.
type Capacity = Int where 4 <= it <= 60

test "a plan is always found, and keeps the rules as the model reads them" (
  seed: u64,
  first_year: [u8; 2],
  digging: Capacity,
  plant: Capacity,
) {
  world = random_world(seed, 7, 5, 5)
  mine = world.mine()
  capacities = Capacities { digging: [first_year[0], digging], plant: [first_year[1], plant] }
  years = make(mine, capacities)

  rock = world.rock()
  dug = rock.filter(row => years[row.index(mine)] > 0)
  for row in dug {
    expect not world.needs_protected(row) and not world.needs_outside(row)
    for upper in rock {
      if world.is_above(upper, row) {
        expect 1 <= years[upper.index(mine)] <= years[row.index(mine)]
      }
    }
  }

  for year, rows in dug.group_by(row => years[row.index(mine)]) {
    ore = rows.filter(row => row.is_ore())
    expect rows.sum(row => row.tonnes) <= if year == 1 { Int(first_year[0]) } else { digging }
    expect ore.sum(row => row.tonnes) <= if year == 1 { Int(first_year[1]) } else { plant }
  }
}
