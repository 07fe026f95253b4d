import ./worlds { random_world }

test "the rows have just the columns of the cone's floor that are on the grid" (
  seed: u64,
  at: u16,
) {
  mine = random_world(seed, 7, 4, 1 + Int(seed % 6)).mine()
  cell = mine.grid.cell(Int(at) % mine.blocks.size)
  var visited = List<(Int, Int)>()
  Cone(mine)
    .each_column(mine.grid, cell, cell.layer, (column, rise) => visited.push((column, rise)))
  on_grid = mine.cone_floor.filter(offset => mine.grid.has(cell.above(offset)))
  expect visited
    == on_grid.map(offset => (mine.grid.column(cell.above(offset)), Int(offset.rise))).sorted()
}
