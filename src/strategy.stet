// Chooses the order that feeds the plant best, of up to four.
//
// The first order looks one cut ahead, so it mines out a thin bed before it opens a thicker one
// that lies deeper. If that leaves the plant short, we also try to begin with the pit's core: the
// part that can feed the plant with the most digging to spare, which then strips the rest.
// If the plant is still short, we try that with two more orders, in which a deep cut waits for the
// ore above it.
import ./calendar { is_dug }
import ./capacities { Capacities }
import ./mine { Mine }
import ./pseudoflow
import ./rooms { Rooms }
import ./schedule
import ./sequence { Waiting }

// Returns each block's year. It fails only if the first order strands a block.
pub fn best_fed(mine: Mine, first_order: [Int], capacities: Capacities) -> List<Int> {
  draft = schedule.draft(mine, first_order, capacities)
  first_years = schedule.refine(mine, first_order, capacities, draft).years
  needed = ore_share_needed(mine, first_order, first_years, capacities) else return first_years
  var in_core = richer_part(mine, first_years, needed)

  // If no part can keep the plant full, the part that's better than average comes closest.
  if not in_core.has(true) {
    in_core = richer_part(mine, first_years, ore_share(mine, first_order))
  }

  var best = with_core_first(mine, first_years, first_order, in_core, capacities)
  heaviest =
    first_order.map(block => mine.blocks[block].ore_mass()).max() else panic("a year is short")
  for waiting in [Waiting.for_all_ore, :for_missing_beds] {
    // A plant that's within a block of full isn't put at risk to get its ore a little sooner.
    if Rooms(mine, first_order, capacities, best).short_years(heaviest).is_empty() { break }
    other = sequence.digging_order(mine, first_years.map(year => is_dug(year)), waiting)
    if other != first_order {
      best = with_core_first(mine, best, other, in_core, capacities)
    }
  }

  best
}

// The schedule that digs the core in this order and then the rest, if that gets the ore sooner on
// average, or else `best`.
fn with_core_first(
  mine: Mine,
  best: [Int],
  order: [Int],
  in_core: [Bool],
  capacities: Capacities,
) -> List<Int> {
  core_first = order.sorted_by(block => not in_core[block])
  draft = schedule.draft(mine, core_first, capacities) catch _ { return best }
  if ore_delay(mine, draft) >= ore_delay(mine, best) { return best }
  schedule.refine(mine, core_first, capacities, draft).years
}

// The share of the digging that would have to be ore, in the years when the plant has room for
// another block. It's none if only the last year is short.
fn ore_share_needed(mine: Mine, order: [Int], years: [Int], capacities: Capacities) -> F64? {
  lightest =
    try mine.blocks.filter_map(block => if block.kind is :ore { block.mass } else { none }).min()
  var plant = 0.0, digging = 0.0
  for year in Rooms(mine, order, capacities, years).short_years(lightest) {
    plant += F64(capacities.plant_in(year))
    digging += F64(capacities.digging_in(year))
  }

  if plant == 0.0 { none } else { plant / max(digging, plant) }
}

fn ore_share(mine: Mine, blocks: [Int]) -> F64 {
  ore = blocks.sum(block => mine.blocks[block].ore_mass())
  F64(ore) / F64(blocks.sum(block => mine.blocks[block].mass))
}

// Of the parts of the pit that could be dug first, flags the one with the most ore beyond this
// share of its weight.
fn richer_part(mine: Mine, years: [Int], share: F64) -> List<Bool> {
  solution = pseudoflow.solve_for(mine, index => {
    if not is_dug(years[index]) { return 0 }
    block = mine.blocks[index]
    due = (F64(block.mass) * share).round().to_int() else panic("a share is from 0 to 1")
    block.ore_mass() - due
  })

  solution.in_pit
}

// The sum, over each kilogram of ore, of the year in which the plant gets it.
fn ore_delay(mine: Mine, years: [Int]) -> i128 {
  var delay = i128(0)
  for index, block in mine.blocks { delay += i128(block.ore_mass()) * years[index] }
  delay
}
