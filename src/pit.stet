// The pit's outline, and the check that no other earns more.
//
// The solver's payments are the evidence. A pit that has a block has every block that it pays, so
// moving money upward never makes an allowed pit look worse. If the payments leave no debt inside
// our pit and no money outside it, and none crosses its wall, then no pit can do better.
import ./audit
import ./mine { Mine }
import ./pseudoflow { Payment, Solution }
import ./rules { is_allowed_pit, is_off_limits, is_unbeaten, is_unbeaten_for, lies_above, total_in }

// Returns a flag for each block, which is set if it's in the pit.
pub fn find(mine: Mine) -> List<Bool> {
  claim result.size == mine.blocks.size and is_unbeaten(mine, result)

  solution = pseudoflow.solve(mine)
  if not is_shown_best(mine, solution) {
    panic("the solver's payments don't show that its pit is the best")
  }

  solution.in_pit
}

fn is_shown_best(mine: Mine, solution: Solution) -> Bool {
  claim if result {
    solution.in_pit.size == mine.blocks.size and is_unbeaten(mine, solution.in_pit)
  }

  is_shown_best_for(mine, mine.blocks.map(block => block.value), solution)
}

pub fn is_shown_best_for(mine: Mine, values: [Int], solution: Solution) -> Bool {
  require values.size == mine.blocks.size
  claim if result {
    solution.in_pit.size == mine.blocks.size and is_unbeaten_for(mine, values, solution.in_pit)
  }

  pit = solution.in_pit
  if pit.size != mine.blocks.size { return false }

  var balances = copy values
  for payment in solution.payments {
    invariant balances.size == pit.size and total_in(pit, balances) == total_in(pit, values)
    invariant every other: List<Bool> {
      if is_allowed_pit(mine, other) { total_in(other, values) <= total_in(other, balances) }
    }

    if not goes_upward(mine, payment) or pit[payment.from] != pit[payment.to] { return false }
    add_to(edit balances, payment.from, -payment.amount)
    add_to(edit balances, payment.to, payment.amount)
  }

  holds_all_money(mine, pit, balances)
}

fn goes_upward(mine: Mine, payment: Payment) -> Bool {
  claim if result {
    0 <= payment.from < mine.blocks.size
      and 0 <= payment.to < mine.blocks.size
      and payment.amount >= 0
      and lies_above(mine, payment.to, payment.from)
  }

  if not (0 <= payment.from < mine.blocks.size and 0 <= payment.to < mine.blocks.size) {
    return false
  }

  payment.amount >= 0 and audit.is_above(mine, payment.to, payment.from)
}

fn add_to(edit balances: List<Int>, block: Int, amount: Int) {
  require 0 <= block < balances.size
  claim balances.size == old balances.size
  claim every pit: List<Bool> {
    if pit.size == balances.size {
      total_in(pit, balances) == total_in(pit, old balances) + if pit[block] { amount } else { 0 }
    }
  }

  balances[block] += amount
}

// Whether the pit has no debt, and all the money that isn't off limits.
fn holds_all_money(mine: Mine, pit: [Bool], balances: [Int]) -> Bool {
  require pit.size == mine.blocks.size, balances.size == mine.blocks.size
  claim if result {
    every other: List<Bool> {
      if is_allowed_pit(mine, other) { total_in(other, balances) <= total_in(pit, balances) }
    }
  }

  for block, balance in balances {
    if pit[block] and balance < 0 { return false }
    if not pit[block] and balance > 0 and not mine.is_untouchable(mine.grid.cell(block)) {
      return false
    }
  }

  true
}
