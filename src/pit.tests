import ./worlds { random_world, section }

test "the solver's evidence is accepted" (seed: u64) {
  mine = random_world(seed, 12, 10, 8).mine()
  expect is_shown_best(mine, pseudoflow.solve(mine))
}

test "a pit that loses money, or leaves some behind, is refused" {
  world = section([".....", "..4.."])
  mine = world.mine()
  best = pseudoflow.solve(mine)
  empty = List.filled(mine.blocks.size, false)
  expect not is_shown_best(mine, Solution { in_pit: empty, payments: [] })
  expect not is_shown_best(mine, Solution { ..best, in_pit: empty })

  var wider = best
  wider.in_pit[world.rows[0].index(mine)] = true
  expect not is_shown_best(mine, wider)
}

test "money can't be hidden in a block that isn't above it" {
  world = section(["9."])
  mine = world.mine()
  sideways = Payment {
    from: world.rows[0].index(mine),
    to: world.rows[1].index(mine),
    amount: 9000,
  }

  expect not goes_upward(mine, sideways)
}
