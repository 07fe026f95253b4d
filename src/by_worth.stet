// Chooses the schedule for `--discount`. We try two ways to dig stage by stage, and keep the usual
// schedule unless one is worth more. Their lengths may differ, so that's after the yearly cost.
import ./capacities { Capacities }
import ./economics { Percent, Price }
import ./mine { Mine }
import ./schedule
import ./sequence
import ./stages { Stages }
import ./worth

// Returns the usual schedule, unless digging the stages in turn is worth more.
pub fn most_valuable(
  mine: Mine,
  first_order: [Int],
  usual: [Int],
  stages: Stages,
  capacities: Capacities,
  rate: Percent,
  yearly_cost: Price,
) -> List<Int> {
  claim result == usual
    or worth.of_plan(mine, result, rate, yearly_cost)
      > worth.of_plan(mine, usual, rate, yearly_cost)

  // Cuts are chosen afresh within each stage. Open ore only waits for an earlier stage's waste.
  afresh = sequence.order_by_stage(mine, stages)
  best = improved(mine, usual, afresh, stages.numbers, capacities, rate, yearly_cost)

  // Or each stage keeps the first order, which may open it at a better place, and all ore waits for
  // its turn.
  regrouped = first_order.sorted_by(block => stages.numbers[block])
  var turns = List.filled(mine.blocks.size, 0)
  for turn, block in regrouped { turns[block] = turn }
  improved(mine, best, regrouped, turns, capacities, rate, yearly_cost)
}

// The schedule for this order and these ranks if there is one and it's worth more, or else `best`.
fn improved(
  mine: Mine,
  best: [Int],
  order: [Int],
  ranks: [Int],
  capacities: Capacities,
  rate: Percent,
  yearly_cost: Price,
) -> List<Int> {
  draft = schedule.draft(mine, order, capacities, block => ranks[block]) catch _ { return best }

  years = schedule.refine(mine, order, capacities, draft).years
  if worth.of_plan(mine, years, rate, yearly_cost) > worth.of_plan(mine, best, rate, yearly_cost) {
    years
  } else {
    best
  }
}
