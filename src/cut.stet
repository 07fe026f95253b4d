// A block's cut is the block and all that still covers it, which is what it would take to dig it in
// an earlier year than a schedule does.
import ./mine { Mine }
import ./units { Kilograms }

// The block and all above it that's still in the ground after `year`, from the top down. The search
// stops early, with only part of the cut, once it has met other ore or weighs more than `limit`.
pub fn left_after(mine: Mine, years: [Int], target: Int, year: Int, limit: Kilograms) -> List<Int> {
  var blocks: List<Int> = [target], mass = mine.blocks[target].mass
  cell = mine.grid.cell(target)
  for offset in mine.cone_floor {
    if offset.rise > cell.layer { break }
    lowest = cell.above(offset)
    if not mine.grid.has(lowest) { continue }
    for layer in reverse 0..lowest.layer + 1 {
      block = mine.grid.index_in(mine.grid.column(lowest), layer)
      if years[block] <= year { break }
      blocks.push(block)
      mass += mine.blocks[block].mass
      if mass > limit or mine.blocks[block].kind is :ore { return blocks.sorted() }
    }
  }

  blocks.sorted()
}
