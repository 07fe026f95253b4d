// The ore that a pass has yet to try. A block that can't be had is set aside until that may have
// changed, so that a schedule of many years doesn't try every block in each of them.
import ./min_tree { MinTree }
import ./mine { Mine }
import ./units { Kilograms }

// Before the year `until`, a block of ore takes at least this much digging, or it lies under other
// ore if there's no amount.
pub data Obstacle { digging: Kilograms?, until: Int }

// Blocks go by their turns in the order.
pub type Candidates {
  ready: MinTree,            // This holds their weights.
  waiting: MinTree,          // This holds the digging that they need.
  due: Map<Int, List<Int>>,  // By year, those whose obstacle ends then.
}

pub fn Candidates.new(mine: Mine, order: [Int]) -> Candidates {
  var ready = MinTree(order.size)
  for turn, block in order {
    if mine.blocks[block].kind is :ore { ready.set(turn, mine.blocks[block].mass) }
  }

  Candidates { ready, waiting: MinTree(order.size), due: Map() }
}

// Removes the first block that's ready and weighs no more than this, and returns its turn.
pub fn Candidates.take_next(edit self, room: Kilograms) -> Int? {
  turn = try @ready.first_at_most(room)
  @ready.clear(turn)
  turn
}

pub fn Candidates.set_aside(edit self, turn: Int, obstacle: Obstacle) {
  if obstacle.digging is some(mass) { @waiting.set(turn, mass) }
  @due.get_or_insert(obstacle.until, []).push(turn)
}

// Makes those blocks ready again whose obstacle ends in this year, or needs no more than `spare`.
pub fn Candidates.reconsider(edit self, mine: Mine, order: [Int], year: Int, spare: Kilograms) {
  var due = @due.swap_remove(year) else []
  while (due.pop() else @waiting.first_at_most(spare)) is some(turn) {
    @waiting.clear(turn)
    @ready.set(turn, mine.blocks[order[turn]].mass)
  }
}
