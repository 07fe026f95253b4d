// What a plan earns after its yearly cost, and what that's worth today at a yearly discount rate.
import big { Integer }
import ./calendar { is_dug }
import ./economics { Percent, Price }
import ./mine { Mine }
import ./rules { dug_blocks, value_dug }
import ./units { Cents }

// 100%, in a rate's own units.
const whole = 10_000

// The binary places of a discount factor. They leave the cent in doubt only at or very near a half.
const factor_bits = 128

pub fn of_plan(mine: Mine, years: [Int], rate: Percent, yearly_cost: Price) -> Cents {
  of_years(after_cost(mine, years, yearly_cost), rate).sum()
}

// Each year's profit less the cost, from year 1 to the last in which a block is dug.
pub fn after_cost(mine: Mine, years: [Int], yearly_cost: Price) -> List<Cents> {
  require years.size == mine.blocks.size
  claim (every year in years { year <= result.size })
    and (result.size == 0 or years.has(result.size))
  claim every earlier, amount in result {
    amount == value_dug(mine.blocks, years, earlier + 1, years.size) - yearly_cost.units
  }

  // In all, no year's cost is missed or charged twice, and no block's profit is either.
  claim result.sum() == rules.profit(mine, dug_blocks(years)) - result.size * yearly_cost.units

  var amounts = List.filled(calendar.last_year(years), -yearly_cost.units)
  for index, block in mine.blocks {
    invariant every earlier, amount in amounts {
      amount == value_dug(mine.blocks, years, earlier + 1, index) - yearly_cost.units
    }

    invariant amounts.sum() + amounts.size * yearly_cost.units
      == range_list(0, index).sum(at => if years[at] >= 1 { mine.blocks[at].value } else { 0 })

    if is_dug(years[index]) { amounts[years[index] - 1] += block.value }
  }

  amounts
}

// Both lists begin with year 1. An exact factor grows longer with each year, which would make a
// long plan very slow. So we keep a rounded one, and work exactly only where that could change the
// cent.
pub fn of_years(profits: [Cents], rate: Percent) -> List<Cents> {
  one = Integer.from_int(1).shl(factor_bits)
  growth = Integer.from_int(whole + rate.units)
  var worths = List<Cents>(), factor = copy one
  for earlier, profit in profits {
    year = earlier + 1

    // Each year's rounding takes less than 1 from the factor.
    factor = factor.mul_int(whole).div_rounded(growth, :down) else panic("growth is at least 100%")
    estimate = scaled(profit, factor, one)
    is_sure = estimate == scaled(profit, factor.add_int(year), one)
    worths.push(if is_sure { estimate } else { exactly(profit, year, rate) })
  }

  worths
}

fn exactly(profit: Cents, year: Int, rate: Percent) -> Cents {
  scaled(profit, Integer.from_int(whole).pow(year), Integer.from_int(whole + rate.units).pow(year))
}

// A half rounds away from zero.
fn scaled(amount: Cents, numerator: Integer, denominator: Integer) -> Cents {
  cents = numerator.mul_int(amount).div_rounded(denominator, :half_up) else panic("it isn't 0")
  cents.to_int() else panic("discounting never adds to an amount")
}
