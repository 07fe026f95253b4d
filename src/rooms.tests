import ./calendar { not_dug }
import ./worlds { section }

test "a block takes its room with it, and the searches follow" {
  world = section([".9.9"])
  mine = world.mine()
  order = world.rows.map(row => row.index(mine))
  var years = List.filled(mine.blocks.size, not_dug)
  for at, year in [1, 1, 2, 3] { years[order[at]] = year }

  var rooms = Rooms(mine, order, Capacities { digging: [20], plant: [10] }, years)
  expect [1, 2, 3].map(year => rooms.digging_in(year)) == [0, 10_000, 10_000]
  expect rooms.short_years(10_000) == [2] and rooms.short_years(10_001) == []
  expect rooms.first_year_with(10_000, from: 1) == 2 and rooms.last_year_with(10_000, to: 3) == 3
  expect rooms.last_year_with(1, to: 1) is none

  rooms.move(mine.blocks[order[1]], from: 1, to: 2)
  expect [1, 2, 3].map(year => rooms.digging_in(year)) == [10_000, 0, 10_000]
  expect rooms.short_years(10_000) == [1]
  expect rooms.first_year_with(1, from: 2) == 3 and rooms.last_year_with(1, to: 2) == 1
}
