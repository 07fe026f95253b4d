// Divides the pit into stages, by the lowest share of the price at which each block would be dug.
//
// No block is worth less at a higher price, so the smallest best pit only grows as the price rises.
import ./economics { Price }
import ./mine { Mine }
import ./pseudoflow { Forest }
import ./units { Hundredths }

// The prices are 5%, 10% and so on of the full one.
const price_steps = 20

// The stage of a block that's outside the pit.
pub const no_stage = 0

pub data Stages {
  prices: List<Price>,  // The price that added each stage, beginning with stage 1.
  numbers: List<Int>,   // Each block's stage.
}

pub fn find(mine: Mine) -> Stages {
  var stages = Stages { prices: [], numbers: List.filled(mine.blocks.size, no_stage) }
  var values = mine.values_at(0), forest = Forest(mine, block => values[block])
  for step in 1..=price_steps {
    price = Price(Hundredths.units(mine.economics.price.units * step / price_steps))
    lower_values = replace(edit values, mine.values_at(price))
    for block, value in values { forest.raise_value(mine, block, value - lower_values[block]) }

    // Air is only in a pit for the sake of rock below it, so it never makes a stage by itself.
    in_pit = forest.solve(mine).in_pit
    if in_pit == stages.pit_after(stages.prices.size) { continue }
    stages.prices.push(price)
    for block, edit number in stages.numbers {
      if in_pit[block] and number == no_stage { number = stages.prices.size }
    }
  }

  stages
}

// Flags the blocks of stages 1 to `last`.
pub fn Stages.pit_after(self, last: Int) -> List<Bool> {
  @numbers.map(number => 1 <= number <= last)
}
