import ./worlds { World, section }

// Gives the rows these years, in order, and takes the top layer's air in the first.
fn with_years(world: World, row_years: [Int]) -> (Mine, List<Int>) {
  mine = world.mine()
  var years = List.filled_by(mine.blocks.size, block => {
    Int(mine.blocks[block].kind is :air and mine.grid.cell(block).layer == 0)
  })

  for at, row in world.rows { years[row.index(mine)] = row_years[at] }
  (mine, years)
}

fn passes_slope(world: World, row_years: [Int]) -> Bool {
  (mine, years) = with_years(world, row_years)
  is_within_slope(mine, years)
}

test "a block can't go before its cover, or without it" {
  world = section(["...", "..."])
  expect passes_slope(world, [1, 2, 2, 0, 2, 0])
  expect not passes_slope(world, [1, 2, 3, 0, 2, 0])
  expect not passes_slope(world, [0, 1, 1, 0, 2, 0])
}

test "a protected block can't be dug" {
  year = each(0, 1)
  (mine, years) = with_years(World { ..section(["99"]), protected: [(2, 1)] }, [1, year])
  expect is_clear_of_off_limits(mine, years) == (year == 0)
}

test "a year may fill its capacities, and no more" {
  (mine, years) = with_years(section([".9.99"]), [1, 1, 2, 2, 2])
  expect is_within_capacities(mine, years, Capacities { digging: [20, 30], plant: [10, 20] })
  expect not is_within_capacities(mine, years, Capacities { digging: [30, 29], plant: [20] })
  expect not is_within_capacities(mine, years, Capacities { digging: [30], plant: [19] })
}
