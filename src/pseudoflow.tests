import graph
import ./worlds { Row, World, random_world, section }

fn dug_rows(world: World) -> List<Row> {
  mine = world.mine()
  in_pit = solve(mine).in_pit
  world.rock().filter(row => in_pit[row.index(mine)])
}

fn profit(rows: [Row]) -> Int { rows.sum(row => row.value()) }

test "ore is dug if it pays for its cover, and left if it only breaks even" {
  expect dug_rows(section([".....", "..4.."])).size == 4
  expect dug_rows(section([".....", "..3.."])).is_empty()
}

test "two blocks share a cover that neither could pay for" {
  expect profit(dug_rows(section(["......", "..33.."]))) == 20
  expect dug_rows(section(["......", ".3..3."])).is_empty()
}

test "rich ore doesn't pay for a neighbor that loses money" {
  expect dug_rows(section(["......", ".9.1.."])).size == 4
}

test "a protected column holds back the ore that its ground leans on" {
  world = World { ..section([".......", ".99999."]), protected: [(4, 1)] }
  expect dug_rows(world).filter(row => row.is_ore()).map(row => row.x) == [2, 6]
}

test "solid edges leave only the top layer of a cross-section" {
  world = World { ..section([".9.", "999"]), has_open_edges: false }
  expect dug_rows(world).map(row => (row.x, row.layer)) == [(2, 1)]
}

fn is_forbidden(world: World, row: Row) -> Bool {
  world.needs_protected(row) or world.needs_outside(row)
}

// Lists every pit that the rules allow, and returns the smallest of those that earn the most.
fn best_of_all_pits(world: World) -> List<Row> {
  var pits: List<List<Row>> = [[]]
  for row in world.rock().sorted_by(each_row => each_row.layer) {
    if is_forbidden(world, row) { continue }
    cover = world.rock().filter(upper => world.is_above(upper, row))
    pits.append(pits.filter(pit => cover.all(upper => pit.has(upper))).map(pit => pit + [row]))
  }

  pits.min_by(pit => (-profit(pit), pit.size)) else panic("digging nothing is allowed")
}

test "the pit is the smallest best one, of all that there are" (seed: u64) {
  (width, length, layers) = [(4, 1, 4), (2, 2, 4), (3, 2, 2)][Int(seed % 3)]
  world = random_world(seed, width, length, layers)
  expect Set.of(dug_rows(world)) == Set.of(best_of_all_pits(world))
}

// The best pit earns all that the blocks gain, less the most that can flow from gains to losses.
fn profit_by_max_flow(world: World) -> Int {
  rows = world.rock().filter(row => not is_forbidden(world, row))
  (source, sink) = (rows.size, rows.size + 1)
  var edges = List<(Int, Int)>(), capacities = List<u32>()
  for at, row in rows {
    edges.push(if row.value() > 0 { (source, at) } else { (at, sink) })
    capacities.push(u32(row.value().abs()))
    for upper_at, upper in rows {
      if not world.is_above(upper, row) { continue }
      edges.push((at, upper_at))
      capacities.push(1_000_000)
    }
  }

  network = graph.Network.from_edges(rows.size + 2, edges) else panic("the edges join its nodes")
  rows.sum(row => max(row.value(), 0)) - network.max_flow(source, sink, capacities).total
}

test "a larger pit earns what a maximum flow says that it can" (seed: u64) {
  world = random_world(seed, 7, 5, 6)
  expect profit(dug_rows(world)) == profit_by_max_flow(world)
}
