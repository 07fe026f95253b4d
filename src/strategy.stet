// Chooses which part of the pit goes first.
//
// The usual order looks one cut ahead, so it mines out a thin bed before it opens a thicker one
// that lies deeper. If that leaves the plant short, we also try to begin with the pit's core: the
// part that can feed the plant with the most digging to spare, which then strips the rest.
// If the plant is still short, we try that with two more orders, in which a deep cut waits for the
// ore above it.
//
// With a discount rate, we also try to dig stage by stage, and keep the plan that's worth most.
// Those plans may take different numbers of years, so they're compared after the yearly cost.
import ./capacities { Capacities }
import ./economics { Percent, Price }
import ./mine { Mine }
import ./pseudoflow
import ./rooms { Rooms }
import ./schedule { not_dug }
import ./sequence { Waiting }
import ./stages { Stages }
import ./worth

// Returns each block's year. `order` has the pit's blocks, each after all those above it.
pub fn best_years(mine: Mine, order: [Int], capacities: Capacities) -> List<Int> {
  best_fed(mine, order, capacities) catch stranded {
    finished_before_closing(mine, order, capacities) else fail stranded
  }
}

// A draft can take longer than the plan that comes of it. So if the mine closes too soon for the
// draft, we plan as if it never closed, and keep that plan if it ends in time.
fn finished_before_closing(mine: Mine, order: [Int], capacities: Capacities) -> List<Int>? {
  last_year = try capacities.last_open_year()
  if not has_room_for_pit(mine, order, capacities, last_year) { return none }
  years = best_fed(mine, order, capacities.never_closing()) catch _ { return none }
  if years.all(year => year <= last_year) { years } else { none }
}

// This goes by tonnes alone, so that a lease that's far too short is refused at once.
fn has_room_for_pit(mine: Mine, order: [Int], capacities: Capacities, last_year: Int) -> Bool {
  var rock = order.sum(block => mine.blocks[block].mass)
  var ore = order.sum(block => mine.blocks[block].ore_mass())
  for year in 1..=last_year {
    rock = max(rock - capacities.digging_in(year), 0)
    ore = max(ore - capacities.plant_in(year), 0)
  }

  rock == 0 and ore == 0
}

fn best_fed(mine: Mine, order: [Int], capacities: Capacities) -> List<Int> {
  usual = schedule.refine(mine, order, capacities, schedule.draft(mine, order, capacities)).years
  needed = ore_share_needed(mine, order, usual, capacities) else return usual
  var in_core = richer_part(mine, usual, needed)

  // If no part can keep the plant full, the part that's better than average comes closest.
  if not in_core.has(true) { in_core = richer_part(mine, usual, ore_share(mine, order)) }

  var best = with_core_first(mine, usual, order, in_core, capacities)
  heaviest = order.map(block => mine.blocks[block].ore_mass()).max() else panic("a year is short")
  for waiting in [Waiting.for_all_ore, :for_missing_beds] {
    // A plant that's within a block of full isn't put at risk to get its ore a little sooner.
    if Rooms(mine, order, capacities, best).short_years(heaviest).is_empty() { break }
    other = sequence.digging_order(mine, usual.map(year => year != not_dug), waiting)
    if other != order {
      best = with_core_first(mine, best, other, in_core, capacities)
    }
  }

  best
}

// The plan that digs the core in this order and then the rest, if that gets the ore sooner on
// average, or else `best`.
fn with_core_first(
  mine: Mine,
  best: [Int],
  order: [Int],
  in_core: [Bool],
  capacities: Capacities,
) -> List<Int> {
  core_first = order.sorted_by(block => not in_core[block])
  draft = schedule.draft(mine, core_first, capacities) catch _ { return best }
  if ore_delay(mine, draft) >= ore_delay(mine, best) { return best }
  schedule.refine(mine, core_first, capacities, draft).years
}

// Returns the usual plan, which was made from `order`, unless digging the stages in turn is worth
// more.
pub fn most_valuable(
  mine: Mine,
  order: [Int],
  usual: [Int],
  stages: Stages,
  capacities: Capacities,
  rate: Percent,
  yearly_cost: Price,
) -> List<Int> {
  claim result == usual
    or worth.of_plan(mine, result, rate, yearly_cost)
      > worth.of_plan(mine, usual, rate, yearly_cost)

  // Cuts are chosen afresh within each stage. Open ore only waits for an earlier stage's waste.
  afresh = sequence.order_by_stage(mine, stages)
  best = improved(mine, usual, afresh, stages.numbers, capacities, rate, yearly_cost)

  // Or each stage keeps the usual order, which may open it at a better place, and all ore waits for
  // its turn.
  regrouped = order.sorted_by(block => stages.numbers[block])
  var turns = List.filled(mine.blocks.size, 0)
  for turn, block in regrouped { turns[block] = turn }
  improved(mine, best, regrouped, turns, capacities, rate, yearly_cost)
}

// The plan for this order and these ranks if there is one and it's worth more, or else `best`.
fn improved(
  mine: Mine,
  best: [Int],
  order: [Int],
  ranks: [Int],
  capacities: Capacities,
  rate: Percent,
  yearly_cost: Price,
) -> List<Int> {
  draft = schedule.draft(mine, order, capacities, block => ranks[block]) catch _ { return best }

  years = schedule.refine(mine, order, capacities, draft).years
  if worth.of_plan(mine, years, rate, yearly_cost) > worth.of_plan(mine, best, rate, yearly_cost) {
    years
  } else {
    best
  }
}

// The share of the digging that would have to be ore, in the years when the plant has room for
// another block. It's none if only the last year is short.
fn ore_share_needed(mine: Mine, order: [Int], years: [Int], capacities: Capacities) -> F64? {
  lightest =
    try mine.blocks.filter_map(block => if block.kind is :ore { block.mass } else { none }).min()
  var plant = 0.0, digging = 0.0
  for year in Rooms(mine, order, capacities, years).short_years(lightest) {
    plant += F64(capacities.plant_in(year))
    digging += F64(capacities.digging_in(year))
  }

  if plant == 0.0 { none } else { plant / max(digging, plant) }
}

fn ore_share(mine: Mine, blocks: [Int]) -> F64 {
  ore = blocks.sum(block => mine.blocks[block].ore_mass())
  F64(ore) / F64(blocks.sum(block => mine.blocks[block].mass))
}

// Of the parts of the pit that could be dug first, flags the one with the most ore beyond this
// share of its weight.
fn richer_part(mine: Mine, years: [Int], share: F64) -> List<Bool> {
  solution = pseudoflow.solve_for(mine, index => {
    if years[index] == not_dug { return 0 }
    block = mine.blocks[index]
    due = (F64(block.mass) * share).round().to_int() else panic("a share is from 0 to 1")
    block.ore_mass() - due
  })

  solution.in_pit
}

// The sum, over each kilogram of ore, of the year in which the plant gets it.
fn ore_delay(mine: Mine, years: [Int]) -> i128 {
  var delay = i128(0)
  for index, block in mine.blocks { delay += i128(block.ore_mass()) * years[index] }
  delay
}
