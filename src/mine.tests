import ./worlds { World, random_world, section }

test "each row becomes a block with the model's weight and value" (seed: u64) {
  world = random_world(seed, 4, 3, 3)
  mine = world.mine()
  for row in world.rows {
    block = mine.blocks[row.index(mine)]
    expect block.mass == row.tonnes * 1000 and block.value == row.value() * 100
    expect (block.kind is :ore) == row.is_ore()
  }
}

test "what depends on protected or outside ground is what the model says" (seed: u64) {
  world = random_world(seed, 6, 5, 4)
  mine = world.mine()
  is_held = mine.depending_on(cell => mine.is_untouchable(cell))
  for row in world.rock() {
    expect is_held[row.index(mine)] == (world.needs_protected(row) or world.needs_outside(row))
  }
}

test "the air over a protected area holds nothing back" {
  world = World { ..section([". ", "9."]), protected: [(2, 1)] }
  mine = world.mine()
  is_held = mine.depending_on(cell => mine.is_untouchable(cell))
  expect world.rows.map(row => is_held[row.index(mine)]) == [false, false, true]
}

test "a protected area that misses the grid is refused" {
  world = World { ..section(["..", "9."]), protected: [each((0, 1), (3, 1), (1, 0), (1, 2))] }
  expect world.mine() fails AreaOffGrid { .. }
}

test "values that only overflow together are refused" {
  heavy = deposit.parse("x,y,layer,tonnes,grade\n1,1,1,6e6,0\n1,1,2,6e6,0")
  dear = Economics { price: 0, mining_cost: 1_000_000_000, processing_cost: 0 }
  upright = Slope(90, slope.BlockSize { width: 1, length: 1, height: 1 })
  expect Mine(heavy, dear, upright, [], :open) fails TooValuable {}
}
