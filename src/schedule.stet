// Makes a schedule from an order, in two steps. An order lists the pit's blocks, each after all
// those above it, and a schedule has each block's year.
//
// `draft` digs at full speed. Each year takes uncovered ore while the plant has room, and spends
// the rest of its digging on the next waste in the order, so that later years find their ore open.
// `refine` then postpones the waste that can wait, and uses the room to bring ore forward.
import ./calendar { is_dug, not_dug }
import ./capacities { Capacities }
import ./feed
import ./grid { Cell }
import ./min_tree { MinTree }
import ./mine { Block, Mine }
import ./rooms { Rooms }
import ./units { Kilograms }

// A block is dug whole, so one that outweighs a year's capacity stops the mine. If an earlier
// year could have taken it, there may be a plan that we didn't find.
pub data BlockTooHeavy { name: Cell, mass: Kilograms, limit: Limit, year: Int, fits_earlier: Bool }

pub type Limit = digging | plant

BlockTooHeavy is Shown {
  fn text(self) -> Text {
    verdict = if @fits_earlier {
      "no way was found to finish the pit"
    } else {
      "the pit can't be finished"
    }

    "{verdict}: the block at {@name} weighs {units.exact_tonnes_text(@mass)} t, "
      + "which is more than the {@limit.name} capacity from year {@year} on"
  }
}

// The blocks that nothing covers any more. Each tree holds their weights, by their turns.
type Uncovered {
  turns: List<Int?>,        // For each block of the pit, its place in the order.
  cover_counts: List<Int>,  // For each turn, how many of the blocks a step above are left.
  ore: MinTree,             // This has the air too, which takes no room and may hide ore.
  waste: MinTree,
}

fn Uncovered.new(mine: Mine, order: [Int]) -> Uncovered {
  var uncovered = Uncovered {
    turns: List.filled_by(mine.blocks.size, _ => none),
    cover_counts: List.filled(order.size, 0),
    ore: MinTree(order.size),
    waste: MinTree(order.size),
  }

  for turn, block in order {
    uncovered.turns[block] = turn
    mine.each_above(block, _ => uncovered.cover_counts[turn] += 1)
    if uncovered.cover_counts[turn] == 0 { uncovered.add(mine, block, turn) }
  }

  uncovered
}

fn Uncovered.add(edit self, mine: Mine, block: Int, turn: Int) {
  edit tree = if mine.blocks[block].kind is :waste { @waste } else { @ore }
  tree.set(turn, mine.blocks[block].mass)
}

fn Uncovered.dig(edit self, mine: Mine, block: Int, turn: Int) {
  @ore.clear(turn)
  @waste.clear(turn)
  mine.each_below(block, below => if @turns[below] is some(later) {
    @cover_counts[later] -= 1
    if @cover_counts[later] == 0 { @add(mine, below, later) }
  })
}

// Ore goes before waste, unless the waste's turn has a lower rank.
fn Uncovered.next_turn(
  self,
  digging_room: Kilograms,
  plant_room: Kilograms,
  rank: fn(Int) -> Int,
) -> Int? {
  waste = @waste.first_at_most(digging_room)
  ore = @ore.first_at_most(min(digging_room, plant_room)) else return waste
  if waste is some(turn) and rank(turn) < rank(ore) { turn } else { ore }
}

// Ore goes before waste, unless the waste has a lower rank. Ranks count from 0, and never fall
// along `order`.
//
// If the order leaves a block until no year can take it, we hurry all such blocks and their cover.
// That's a last resort, since the plant may have to wait for them.
pub fn draft(
  mine: Mine,
  order: [Int],
  capacities: Capacities,
  rank: fn(Int) -> Int = same_rank,
) -> List<Int> {
  if order.first_where(block => not fits_some_year(mine.blocks[block], capacities)) is some(block) {
    fail too_heavy(mine, block, capacities)
  }

  fill_years(mine, order, capacities, rank) catch _ {
    is_urgent = cannot_wait(mine, order, capacities)
    urgent_first = order.sorted_by(block => not is_urgent[block])
    fill_years(mine, urgent_first, capacities, block => if is_urgent[block] {
      -1
    } else {
      rank(block)
    })
  }
}

// With this, uncovered ore always goes first.
pub fn same_rank(_block: Int) -> Int { 0 }

fn fits(block: Block, capacities: Capacities, year: Int) -> Bool {
  block.mass <= capacities.digging_in(year) and block.ore_mass() <= capacities.plant_in(year)
}

fn fits_some_year(block: Block, capacities: Capacities) -> Bool {
  for year in reverse 1..=capacities.steady_year() {
    if fits(block, capacities, year) { return true }
  }

  false
}

// Flags the pit's blocks that are too heavy for the steady years, and all that's above them.
fn cannot_wait(mine: Mine, order: [Int], capacities: Capacities) -> List<Bool> {
  var flags = List.filled(mine.blocks.size, false)
  for block in reverse order {
    if not flags[block] and fits(mine.blocks[block], capacities, capacities.steady_year()) {
      continue
    }

    flags[block] = true
    mine.each_above(block, above => flags[above] = true)
  }

  flags
}

fn fill_years(mine: Mine, order: [Int], capacities: Capacities, rank: fn(Int) -> Int) -> List<Int> {
  var years = List.filled(mine.blocks.size, not_dug), uncovered = Uncovered(mine, order)
  var year = 0, blocks_left = order.size
  while blocks_left > 0 {
    year += 1
    left_at_start = blocks_left
    var digging_room = capacities.digging_in(year), plant_room = capacities.plant_in(year)
    while uncovered.next_turn(digging_room, plant_room, turn => rank(order[turn])) is some(turn) {
      block = order[turn]
      uncovered.dig(mine, block, turn)
      years[block] = year
      blocks_left -= 1
      digging_room -= mine.blocks[block].mass
      plant_room -= mine.blocks[block].ore_mass()
    }

    if blocks_left == left_at_start and year >= capacities.steady_year() {
      stuck =
        order.first_where(block => not is_dug(years[block])) else panic("some blocks are left")
      fail too_heavy(mine, stuck, capacities)
    }
  }

  years
}

fn too_heavy(mine: Mine, block: Int, capacities: Capacities) -> BlockTooHeavy {
  name = mine.name_of(mine.grid.cell(block))
  mass = mine.blocks[block].mass
  fits_earlier = fits_some_year(mine.blocks[block], capacities)
  if mass > capacities.digging_in(capacities.steady_year()) {
    BlockTooHeavy { name, mass, limit: :digging, year: capacities.digging.size, fits_earlier }
  } else {
    BlockTooHeavy { name, mass, limit: :plant, year: capacities.plant.size, fits_earlier }
  }
}

// Nearly every schedule settles within this many rounds. One that doesn't is gaining a few blocks
// in each.
const rounds_before_trading = 4

// Each round goes over the whole pit, so the tests check that there aren't many.
pub data Refined { years: List<Int>, rounds: Int }

// Postpones a draft's waste and brings its ore forward, in rounds. No ore is dug later.
pub fn refine(mine: Mine, order: [Int], capacities: Capacities, take years: List<Int>) -> Refined {
  // This ends because ore only ever moves to earlier years.
  var rounds = 0
  loop {
    rounds += 1
    postpone_waste(mine, order, capacities, edit years)
    sooner = if rounds <= rounds_before_trading {
      feed.by_stripping(mine, order, capacities, years)
    } else {
      feed.by_trading(mine, order, capacities, years)
    }

    years = sooner
      else feed.by_first_claim(mine, order, capacities, years)
      else return Refined { years, rounds }
  }
}

// Moves each block of waste to the latest year that has room for it and delays nothing below it.
// The plant gets the same ore, and stripping isn't paid for years before it's needed.
fn postpone_waste(mine: Mine, order: [Int], capacities: Capacities, edit years: List<Int>) {
  var rooms = Rooms(mine, order, capacities, years)

  // The latest years go first, so that the room which they give up is there for earlier waste.
  var by_year = copy order
  by_year.sort_by_int(block => years[block])
  for block in reverse by_year {
    if mine.blocks[block].kind is :ore { continue }
    (mass, planned) = (mine.blocks[block].mass, years[block])
    var year = rooms.last_year_with(mass, rooms.last_year()) else planned
    mine.each_below_while(block, below => {
      if is_dug(years[below]) and years[below] < year {
        year = rooms.last_year_with(mass, years[below]) else planned
      }

      year > planned
    })

    if year > planned {
      rooms.move(mine.blocks[block], planned, year)
      years[block] = year
    }
  }
}
