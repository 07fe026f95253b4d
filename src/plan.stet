// Makes the whole plan, and lets it out only if it passes the audit.
import ./audit
import ./by_worth
import ./calendar { is_dug }
import ./capacities { Capacities }
import ./economics { Percent, Price }
import ./feed_audit
import ./lease
import ./mine { Mine }
import ./pit
import ./row_rules
import ./rules { dug_blocks, is_off_limits, lies_above }
import ./sequence
import ./stages { Stages }
import ./strategy
import ./units { Cents }
import ./worth

pub data Plan {
  years: List<Int>,  // Each block's year, or `calendar.not_dug`.
  yearly_cost: Price?,
  discounting: Discounting?,
} where if discounting is some(extra) { extra.stages.numbers.size == years.size }

// What goes with a plan that was made for a discount rate.
pub data Discounting { rate: Percent, usual_worth: Cents, stages: Stages }

// The schedule that's used without `--discount`, which the report calls the usual order. The first
// order is the one that `sequence.digging_order` gives when no cut waits.
pub fn usual_years(mine: Mine, first_order: [Int], capacities: Capacities) -> List<Int> {
  strategy.best_fed(mine, first_order, capacities) catch stranded {
    lease.finish_in_time(mine, first_order, capacities) else fail stranded
  }
}

pub fn make(
  mine: Mine,
  capacities: Capacities,
  discount: Percent? = none,
  yearly_cost: Price? = none,
) -> Plan {
  claim if succeeds { rules.keeps_slope(mine, result.years) }
  claim if succeeds { rules.spares_off_limits(mine, result.years) }
  claim if succeeds { rules.keeps_capacities(mine, result.years, capacities) }
  claim if succeeds { rules.leaves_no_ore_in_reach(mine, result.years, capacities) }
  claim if succeeds {
    rules.is_allowed_pit(mine, dug_blocks(result.years))
      and rules.is_unbeaten(mine, dug_blocks(result.years))
  }

  // Protected ground is never undermined.
  claim if succeeds {
    every upper in 0..result.years.size {
      every lower in 0..result.years.size {
        if is_off_limits(mine, upper) and lies_above(mine, upper, lower) { result.years[lower] < 1 }
      }
    }
  }

  // The same holds of the block model's rows, by their own coordinates and weights.
  claim if succeeds { row_rules.keeps_slope(mine, result.years) }
  claim if succeeds { row_rules.spares_protected(mine, result.years) }
  claim if succeeds { row_rules.keeps_capacities(mine, result.years, capacities) }

  // Before any yearly cost, the plan never loses money.
  claim if succeeds { rules.profit(mine, dug_blocks(result.years)) >= 0 }

  // There's no plan only if there's no usual one, and a discount never makes the plan worth less.
  // Both worths are after the yearly cost.
  claim if fails { usual_years failed }
  claim if succeeds { result.yearly_cost == yearly_cost }
  claim if succeeds {
    any usual_years returned usual {
      match discount {
        none => result.discounting is none and result.years == usual
        some(rate) => result.discounting is some(discounting)
          and discounting.rate == rate
          and discounting.usual_worth == worth.of_plan(mine, usual, rate, yearly_cost else 0)
          and (result.years == usual
            or worth.of_plan(mine, result.years, rate, yearly_cost else 0)
              > discounting.usual_worth)
      }
    }
  }

  // The stages are this mine's, and all together they are the pit that's dug.
  claim if succeeds and result.discounting is some(discounting) {
    (any stages.find(staged) returned found {
      identical(staged, mine) and identical(found, discounting.stages)
    }) and discounting.stages.pit_after(discounting.stages.prices.size) == dug_blocks(result.years)
  }

  // The pit and its stages go by the mine alone, so the yearly cost never changes them.
  claim if succeeds { dug_blocks(result.years) == pit.find(mine) }
  claim if succeeds and result.discounting is some(discounting) {
    identical(discounting.stages, stages.find(mine))
  }

  in_pit = pit.find(mine)
  first_order = sequence.digging_order(mine, in_pit)
  var years = usual_years(mine, first_order, capacities), discounting: Discounting? = none
  if discount is some(rate) {
    found = stages.find(mine)
    if found.pit_after(found.prices.size) != in_pit { panic("the stages aren't exactly the pit") }
    usual_worth = worth.of_plan(mine, years, rate, yearly_cost else 0)
    years =
      by_worth.most_valuable(mine, first_order, years, found, capacities, rate, yearly_cost else 0)
    discounting = Discounting { rate, usual_worth, stages: found }
  }

  if years.map(year => is_dug(year)) != in_pit { panic("the schedule doesn't dig exactly the pit") }
  if not audit.is_within_slope(mine, years) { panic("the schedule breaks the slope rule") }
  if not audit.is_clear_of_off_limits(mine, years) { panic("the schedule digs forbidden ground") }
  if not audit.is_within_capacities(mine, years, capacities) {
    panic("a year is over its capacity")
  }

  if not feed_audit.is_plant_fed(mine, years, capacities) {
    panic("a year has room for ore that's dug later")
  }

  proof row_rules.slope_follows(mine, years)
  proof row_rules.protection_follows(mine, years)
  proof row_rules.capacities_follow(mine, years, capacities)

  // Digging nothing is always allowed.
  spec nothing = years.map(_ => false)
  prove rules.is_allowed_pit(mine, nothing) and rules.profit(mine, nothing) == 0

  Plan { years, yearly_cost, discounting }
}
