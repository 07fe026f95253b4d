// Divides the pit into stages, by the lowest share of the price at which each block would be dug.
//
// No block is worth less at a higher price, so the smallest best pit only grows as the price rises.
import ./audit
import ./economics { Price }
import ./mine { Mine }
import ./pit
import ./pseudoflow { Forest }
import ./rules { is_allowed_pit, is_unbeaten_for }
import ./units { Hundredths }

// The prices are 5%, 10% and so on of the full one.
const price_steps = 20

// The stage of a block that's outside the pit.
pub const no_stage = 0

pub data Stages {
  prices: List<Price>,  // The price that added each stage, beginning with stage 1.
  numbers: List<Int>,   // Each block's stage.
}

pub fn find(mine: Mine) -> Stages {
  // Stages 1 to n are a pit that may be dug, and no other earns more at stage n's price.
  claim result.numbers.size == mine.blocks.size
  claim every last in 1..result.prices.size + 1 { is_allowed_pit(mine, result.pit_after(last)) }
  claim every at, price in result.prices {
    price <= mine.economics.price
      and is_unbeaten_for(mine, mine.values_at(price), result.pit_after(at + 1))
  }

  var stages = Stages { prices: [], numbers: List.filled(mine.blocks.size, no_stage) }
  var values = mine.values_at(0), forest = Forest(mine, block => values[block])
  for step in 1..price_steps + 1 {
    price = Price(Hundredths.units(mine.economics.price.units * step / price_steps))
    lower_values = replace(edit values, mine.values_at(price))
    for block, value in values { forest.raise_value(mine, block, value - lower_values[block]) }

    // Air is only in a pit for the sake of rock below it, so it never makes a stage by itself.
    solution = forest.solve(mine)
    if solution.in_pit == stages.pit_after(stages.prices.size) { continue }
    if not pit.is_shown_best_for(mine, values, solution) {
      panic("the solver's payments don't show that a stage's pit is the best")
    }

    stages.add(price, solution.in_pit)
  }

  // The stages keep the rules if it would keep them to dig one stage a year.
  if not audit.is_within_slope(mine, stages.numbers) { panic("a stage breaks the slope rule") }
  if not audit.is_clear_of_off_limits(mine, stages.numbers) {
    panic("a stage has forbidden ground")
  }

  stages
}

fn Stages.add(edit self, price: Price, in_pit: [Bool]) {
  require in_pit.size == @numbers.size
  proved require every number in @numbers { 0 <= number <= @prices.size }
  claim @prices == old @prices + [price] and @numbers.size == in_pit.size
  claim every number in @numbers { 0 <= number <= @prices.size }
  claim @pit_after(@prices.size) == in_pit
  claim every last in 1..@prices.size { @pit_after(last) == (old self).pit_after(last) }

  @prices.push(price)
  @numbers = List.filled_by(in_pit.size, block => {
    if in_pit[block] and @numbers[block] == no_stage { @prices.size } else { @numbers[block] }
  })

  if @pit_after(@prices.size) != in_pit { panic("a higher price left out part of the pit") }
}

// Flags the blocks of stages 1 to `last`.
pub fn Stages.pit_after(self, last: Int) -> List<Bool> {
  @numbers.map(number => 1 <= number <= last)
}
