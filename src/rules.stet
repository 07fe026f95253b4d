// The spec's rules, in the terms that claims use. None of this is run. It spells out its own
// numbers, such as 0 for a block that isn't dug, so that a slip in the code can't change a rule.
import ./capacities { Capacities }
import ./mine { Block, Mine }
import ./units { Tonnes }

// Whether the slope rule puts `upper` above `lower`.
pub spec fn lies_above(mine: Mine, upper: Int, lower: Int) -> Bool {
  require 0 <= upper < mine.blocks.size, 0 <= lower < mine.blocks.size

  high = mine.grid.cell(upper)
  low = mine.grid.cell(lower)
  mine.slope.reaches(high.x - low.x, high.y - low.y, low.layer - high.layer)
}

// Where a block is, in the block model's own coordinates.
pub spec data Place { x: Int, y: Int, layer: Int }

pub spec fn place_of(mine: Mine, block: Int) -> Place {
  require 0 <= block < mine.blocks.size

  cell = mine.grid.cell(block)
  Place {
    x: mine.origin.x + cell.x,
    y: mine.origin.y + cell.y,
    layer: mine.origin.layer + cell.layer,
  }
}

// Whether this is ground under a protected area, or beyond the block model's edge.
pub spec fn is_off_limits(mine: Mine, block: Int) -> Bool {
  require 0 <= block < mine.blocks.size

  x = mine.origin.x + mine.grid.cell(block).x
  y = mine.origin.y + mine.grid.cell(block).y
  is_under_area = any area in mine.protected {
    area.xs.first <= x <= area.xs.last and area.ys.first <= y <= area.ys.last
  }

  mine.blocks[block].kind is :outside or (mine.blocks[block].mass > 0 and is_under_area)
}

// A pit has a flag for each block. It has all that lies above its blocks, and nothing off limits.
pub spec fn is_allowed_pit(mine: Mine, pit: [Bool]) -> Bool {
  pit.size == mine.blocks.size
    and (every block in 0..pit.size { not (pit[block] and is_off_limits(mine, block)) })
    and every lower in 0..pit.size {
      every upper in 0..pit.size {
        if pit[lower] and lies_above(mine, upper, lower) { pit[upper] }
      }
    }
}

// The sum of the amounts whose blocks are in the pit.
pub spec fn total_in(pit: [Bool], amounts: [Int]) -> Int {
  range_list(0, min(pit.size, amounts.size))
    .sum(block => if pit[block] { amounts[block] } else { 0 })
}

pub spec fn profit(mine: Mine, pit: [Bool]) -> Int {
  total_in(pit, mine.blocks.map(block => block.value))
}

pub spec fn is_unbeaten(mine: Mine, pit: [Bool]) -> Bool {
  every other: List<Bool> {
    if is_allowed_pit(mine, other) { profit(mine, other) <= profit(mine, pit) }
  }
}

// The same, if the blocks had these values.
pub spec fn is_unbeaten_for(mine: Mine, values: [Int], pit: [Bool]) -> Bool {
  every other: List<Bool> {
    if is_allowed_pit(mine, other) { total_in(other, values) <= total_in(pit, values) }
  }
}

// A schedule has each block's year, which counts from 1, or 0 if the block stays in the ground.
pub spec fn dug_blocks(years: [Int]) -> [Bool] { years.map(year => year >= 1) }

// All that lies above a block is dug in the same year or an earlier one.
pub spec fn keeps_slope(mine: Mine, years: [Int]) -> Bool {
  years.size == mine.blocks.size and every lower in 0..years.size {
    every upper in 0..years.size {
      if years[lower] >= 1 and lies_above(mine, upper, lower) { 1 <= years[upper] <= years[lower] }
    }
  }
}

pub spec fn spares_off_limits(mine: Mine, years: [Int]) -> Bool {
  years.size == mine.blocks.size and every block in 0..years.size {
    if is_off_limits(mine, block) { years[block] == 0 }
  }
}

// What's dug in a year, of the blocks before `end`.
pub spec fn mass_dug(blocks: [Block], years: [Int], year: Int, end: Int) -> Int {
  require end <= blocks.size, end <= years.size

  range_list(0, end).sum(block => if years[block] == year { blocks[block].mass } else { 0 })
}

pub spec fn ore_dug(blocks: [Block], years: [Int], year: Int, end: Int) -> Int {
  require end <= blocks.size, end <= years.size

  range_list(0, end).sum(block => {
    if years[block] == year and blocks[block].kind is :ore { blocks[block].mass } else { 0 }
  })
}

pub spec fn value_dug(blocks: [Block], years: [Int], year: Int, end: Int) -> Int {
  require end <= blocks.size, end <= years.size

  range_list(0, end).sum(block => if years[block] == year { blocks[block].value } else { 0 })
}

pub spec fn kilograms_allowed(tonnes: [Tonnes], year: Int) -> Int {
  require year >= 1, tonnes.size > 0

  1000 * if year <= tonnes.size { tonnes[year - 1] } else { tonnes[tonnes.size - 1] }
}

pub spec fn keeps_capacities(mine: Mine, years: [Int], capacities: Capacities) -> Bool {
  years.size == mine.blocks.size and every year: Int {
    if year >= 1 {
      mass_dug(mine.blocks, years, year, years.size) <= kilograms_allowed(capacities.digging, year)
        and ore_dug(mine.blocks, years, year, years.size)
          <= kilograms_allowed(capacities.plant, year)
    }
  }
}

// Whether `other` is the same schedule, except that some later blocks are dug in `year`.
pub spec fn brings_forward(years: [Int], other: [Int], year: Int) -> Bool {
  other.size == years.size and every block in 0..years.size {
    other[block] == years[block] or (other[block] == year and year < years[block])
  }
}

// Whatever else was added to that year's digging, adding this block would break a rule.
pub spec fn is_out_of_reach(
  mine: Mine,
  years: [Int],
  capacities: Capacities,
  block: Int,
  year: Int,
) -> Bool {
  require 0 <= block < years.size

  every other: List<Int> {
    if brings_forward(years, other, year) and other[block] == year {
      not (keeps_slope(mine, other) and keeps_capacities(mine, other, capacities))
    }
  }
}

// No year's unused capacity could get the plant any ore that's dug later.
pub spec fn leaves_no_ore_in_reach(mine: Mine, years: [Int], capacities: Capacities) -> Bool {
  years.size == mine.blocks.size and every block in 0..years.size {
    every year in 1..years[block] {
      if mine.blocks[block].kind is :ore { is_out_of_reach(mine, years, capacities, block, year) }
    }
  }
}

// Whether the mine can follow this list from start to end: it has no block twice, it never goes
// back a year, and each block comes after all the rock that lies above it.
pub spec fn is_digging_order(mine: Mine, years: [Int], order: [Int]) -> Bool {
  lists_rock_dug(mine, years, order)
    and (every later in 0..order.size {
      every at in 0..later {
        order[at] != order[later] and years[order[at]] <= years[order[later]]
      }
    })
    and every at in 0..order.size {
      every upper in 0..years.size {
        if mine.blocks[upper].mass > 0 and lies_above(mine, upper, order[at]) {
          order[..at].has(upper)
        }
      }
    }
}

// Whether the list has the blocks that are dug, apart from air, and no others.
pub spec fn lists_rock_dug(mine: Mine, years: [Int], order: [Int]) -> Bool {
  years.size == mine.blocks.size
    and (every block in order { 0 <= block < years.size })
    and every block in 0..years.size {
      order.has(block) == (years[block] >= 1 and mine.blocks[block].mass > 0)
    }
}
