import ./helpers { first_order }
import ./pit
import ./worlds { Row, World, random_world, section }

fn ordered_rows(world: World, waiting: Waiting = :for_nothing) -> List<Row> {
  mine = world.mine()
  rows = Map.of(world.rock(), row => (row.index(mine), row))
  digging_order(mine, pit.find(mine), waiting).filter_map(block => rows.get(block).map(row => row))
}

test "a flat bed is opened in one place, and then needs one waste block for each of ore" {
  marks =
    ordered_rows(section([".......", ".99999."])).map(row => if row.is_ore() { "9" } else { "." })
  expect marks.join("") == "...9.9.9.9.9"
}

test "of two blocks that lie open, the richer goes first" {
  expect ordered_rows(section(["3.8"])).map(row => row.x) == [3, 1]
}

test "waiting for missing beds only changes the order of flat beds if one has a barren spot" {
  (upper, is_same) = each(("9999999", true), ("999.999", false))
  world = section([".......", upper, upper, ".......", "9999999"])
  expect (ordered_rows(world, :for_missing_beds) == ordered_rows(world)) == is_same
}

// The same choices, with every cut worked out afresh.
fn plain_order(world: World, waits: Bool, take left: List<Row>) -> List<Row> {
  var order = List<Row>()
  loop {
    ore = left.filter(row => row.is_ore())
    targets = ore.filter(row => {
      not ore.any(o => world.is_above(o, row) and (waits or (o.x, o.y) == (row.x, row.y)))
    })

    best = targets.min_by(target => {
      cut = left.filter(row => row == target or world.is_above(row, target))
      waste = cut.sum(row => if row.is_ore() { 0 } else { row.tonnes })
      (F64(waste) / F64(cut.sum(row => row.tonnes)), -target.percent, target.y, target.x)
    }) else return order

    cut = left.filter(row => row == best or world.is_above(row, best))
    order.append(cut.sorted_by(row => (row.layer, row.y, row.x)))
    left.retain(row => not cut.has(row))
  }
}

test "the running totals choose the same cuts as working each one out" (seed: u64) {
  waits = each(false, true)
  world = random_world(seed, 5, 4, 5)
  mine = world.mine()
  in_pit = pit.find(mine)
  expect ordered_rows(world, if waits { :for_all_ore } else { :for_nothing })
    == plain_order(world, waits, world.rock().filter(row => in_pit[row.index(mine)]))
}

test "the order has each block of the pit once" (seed: u64, waiting: Waiting) {
  mine = random_world(seed, 9, 8, 7).mine()
  in_pit = pit.find(mine)
  blocks = List.filled_by(in_pit.size, block => block).filter(block => in_pit[block])
  expect digging_order(mine, in_pit, waiting).sorted() == blocks
}

test "by stage, the order has each block of the pit once, after its cover and all earlier stages" (
  seed: u64,
) {
  world = random_world(seed, 7, 5, 5)
  mine = world.mine()
  found = stages.find(mine)
  order = order_by_stage(mine, found)
  expect order.sorted() == first_order(mine).sorted()
  expect order.map(block => found.numbers[block]).is_sorted()
  for turn, block in order {
    mine.each_above(block, above => { expect order[..turn].has(above) })
  }
}
