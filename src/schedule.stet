// Divides the pit into years. Each year takes uncovered ore while the plant has room, and spends
// the rest of its digging on the next waste in the order, so that later years find their ore open.
import ./capacities { Capacities }
import ./feed
import ./grid { Cell }
import ./min_tree { MinTree }
import ./mine { Mine }
import ./units { Kilograms }

// The year of a block that stays in the ground.
pub const not_dug = 0

// A block is dug whole, so one that outweighs a year's capacity stops the mine.
pub data BlockTooHeavy { name: Cell, mass: Kilograms, limit: Limit, year: Int }

pub type Limit = digging | plant

BlockTooHeavy is Shown {
  fn text(self) -> Text {
    "the pit can't be finished: the block at {@name} weighs {units.exact_tonnes_text(@mass)} t, "
      + "which is more than the {@limit.name} capacity from year {@year} on"
  }
}

// The blocks that nothing covers any more. Each tree holds their weights, by their turns.
type Uncovered {
  turns: List<Int?>,        // For each block of the pit, its place in the order.
  cover_counts: List<Int>,  // For each turn, how many of the blocks a step above are left.
  ore: MinTree,             // This has the air too, which takes no room and may hide ore.
  waste: MinTree,
}

fn Uncovered.new(mine: Mine, order: [Int]) -> Uncovered {
  var uncovered = Uncovered {
    turns: List.filled_by(mine.blocks.size, _ => none),
    cover_counts: List.filled(order.size, 0),
    ore: MinTree(order.size),
    waste: MinTree(order.size),
  }

  for turn, block in order {
    uncovered.turns[block] = turn
    mine.each_above(block, _ => uncovered.cover_counts[turn] += 1)
    if uncovered.cover_counts[turn] == 0 { uncovered.add(mine, block, turn) }
  }

  uncovered
}

fn Uncovered.add(edit self, mine: Mine, block: Int, turn: Int) {
  edit tree = if mine.blocks[block].kind is :waste { @waste } else { @ore }
  tree.set(turn, mine.blocks[block].mass)
}

fn Uncovered.dig(edit self, mine: Mine, block: Int, turn: Int) {
  @ore.clear(turn)
  @waste.clear(turn)
  mine.each_below(block, below => if @turns[below] is some(later) {
    @cover_counts[later] -= 1
    if @cover_counts[later] == 0 { @add(mine, below, later) }
  })
}

fn Uncovered.next_turn(self, digging_room: Kilograms, plant_room: Kilograms) -> Int? {
  @ore.first_at_most(min(digging_room, plant_room)) else @waste.first_at_most(digging_room)
}

// Returns each block's year. `order` has the pit's blocks, each after all those above it.
pub fn assign_years(mine: Mine, order: [Int], capacities: Capacities) -> List<Int> {
  var years = earliest_years(mine, order, capacities)

  // This ends because ore only ever moves to earlier years.
  loop {
    postpone_waste(mine, order, capacities, edit years)
    years = feed.with_ore_sooner(mine, order, capacities, years) else return years
  }
}

fn earliest_years(mine: Mine, order: [Int], capacities: Capacities) -> List<Int> {
  var years = List.filled(mine.blocks.size, not_dug), uncovered = Uncovered(mine, order)
  var year = 0, blocks_left = order.size
  while blocks_left > 0 {
    year += 1
    left_at_start = blocks_left
    var digging_room = capacities.digging_in(year), plant_room = capacities.plant_in(year)
    while uncovered.next_turn(digging_room, plant_room) is some(turn) {
      block = order[turn]
      uncovered.dig(mine, block, turn)
      years[block] = year
      blocks_left -= 1
      digging_room -= mine.blocks[block].mass
      plant_room -= mine.blocks[block].ore_mass()
    }

    if blocks_left == left_at_start and year >= capacities.steady_year() {
      stuck = order.first_where(block => years[block] == not_dug) else panic("some blocks are left")
      fail too_heavy(mine, stuck, capacities)
    }
  }

  years
}

fn too_heavy(mine: Mine, block: Int, capacities: Capacities) -> BlockTooHeavy {
  name = mine.name_of(mine.grid.cell(block))
  mass = mine.blocks[block].mass
  if mass > capacities.digging_in(capacities.steady_year()) {
    BlockTooHeavy { name, mass, limit: :digging, year: capacities.digging.size }
  } else {
    BlockTooHeavy { name, mass, limit: :plant, year: capacities.plant.size }
  }
}

// Moves each block of waste to the latest year that has room for it and delays nothing below it.
// The plant gets the same ore, and stripping isn't paid for years before it's needed.
fn postpone_waste(mine: Mine, order: [Int], capacities: Capacities, edit years: List<Int>) {
  last_year = years.max() else not_dug
  var rooms = Rooms(capacities, last_year)
  for block in order { rooms.add(years[block], -mine.blocks[block].mass) }

  // The latest years go first, so that the room which they give up is there for earlier waste.
  var by_year = copy order
  by_year.sort_by_int(block => years[block])
  for block in reverse by_year {
    if mine.blocks[block].kind is :ore { continue }
    var deadline = last_year
    mine.each_below(block, below => if years[below] != not_dug {
      deadline = min(deadline, years[below])
    })

    mass = mine.blocks[block].mass
    rooms.add(years[block], mass)
    years[block] = rooms.latest_year_with(mass, deadline) else panic("its own year has room for it")
    rooms.add(years[block], -mass)
  }
}

// The digging capacity that's unused in each year. The tree finds the first small number, so its
// slots run from the last year to the first, and hold each room as a negative number.
type Rooms { by_year: List<Kilograms>, tree: MinTree }

fn Rooms.new(capacities: Capacities, last_year: Int) -> Rooms {
  var rooms = Rooms { by_year: List.filled(last_year, 0), tree: MinTree(last_year) }
  for year in 1..=last_year { rooms.add(year, capacities.digging_in(year)) }
  rooms
}

fn Rooms.add(edit self, year: Int, mass: Kilograms) {
  @by_year[year - 1] += mass
  @tree.set(@by_year.size - year, -@by_year[year - 1])
}

fn Rooms.latest_year_with(self, mass: Kilograms, deadline: Int) -> Int? {
  @tree.first_at_most(-mass, from: @by_year.size - deadline).map(slot => @by_year.size - slot)
}
