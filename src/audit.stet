// Checks a finished schedule against the rules, without trusting the code that made it.
import ./calendar { not_dug }
import ./capacities { Capacities }
import ./grid { Cell, Offset }
import ./mine { Mine }
import ./rules { keeps_capacities, keeps_slope, lies_above, mass_dug, ore_dug, spares_off_limits }

pub fn is_above(mine: Mine, upper: Int, lower: Int) -> Bool {
  require 0 <= upper < mine.blocks.size, 0 <= lower < mine.blocks.size
  claim result == lies_above(mine, upper, lower)

  low = mine.grid.cell(lower)
  high = mine.grid.cell(upper)
  offset = Offset { dx: high.x - low.x, dy: high.y - low.y, rise: low.layer - high.layer }
  mine.slope.is_in_cone(offset)
}

pub fn is_within_slope(mine: Mine, years: [Int]) -> Bool {
  require years.size == mine.blocks.size
  claim if result { keeps_slope(mine, years) }

  for block, year in years {
    // Blocks go from the top down, so each check can rely on those of the blocks above it.
    invariant every lower in 0..block { is_uncovered_in_time(mine, years, lower) }

    if year != not_dug and not is_cone_dug(mine, years, block) { return false }
  }

  true
}

spec fn is_uncovered_in_time(mine: Mine, years: [Int], lower: Int) -> Bool {
  require years.size == mine.blocks.size, 0 <= lower < years.size

  every upper in 0..years.size {
    if years[lower] >= 1 and lies_above(mine, upper, lower) { 1 <= years[upper] <= years[lower] }
  }
}

// Looks only at the cone's lowest block in each column. Whatever is higher in that column lies
// above that block, which has been checked already.
fn is_cone_dug(mine: Mine, years: [Int], block: Int) -> Bool {
  require years.size == mine.blocks.size, 0 <= block < years.size
  proved require every lower in 0..block { is_uncovered_in_time(mine, years, lower) }
  claim if result { is_uncovered_in_time(mine, years, block) }

  cell = mine.grid.cell(block)
  if not has_floor_dug(mine, years, cell, years[block]) { return false }

  prove every upper in 0..years.size {
    if lies_above(mine, upper, block) { 1 <= years[upper] <= years[block] }
  } by {
    column_is_dug(mine, years, block, upper)
  }

  true
}

spec fn is_floor_dug(mine: Mine, years: [Int], cell: Cell, year: Int) -> Bool {
  require years.size == mine.blocks.size

  every offset in mine.cone_floor {
    if mine.grid.has(cell.above(offset)) { 1 <= years[mine.grid.index(cell.above(offset))] <= year }
  }
}

fn has_floor_dug(mine: Mine, years: [Int], cell: Cell, year: Int) -> Bool {
  require years.size == mine.blocks.size, mine.grid.has(cell)
  claim if result { is_floor_dug(mine, years, cell, year) }

  for offset in mine.cone_floor {
    if offset.rise > cell.layer { break }
    above = cell.above(offset)
    if mine.grid.has(above) and not (1 <= years[mine.grid.index(above)] <= year) { return false }
  }

  true
}

proof fn column_is_dug(mine: Mine, years: [Int], block: Int, upper: Int) {
  require years.size == mine.blocks.size, 0 <= block < years.size, 0 <= upper < years.size
  require every lower in 0..block { is_uncovered_in_time(mine, years, lower) }
  require is_floor_dug(mine, years, mine.grid.cell(block), years[block])
  require lies_above(mine, upper, block)
  claim 1 <= years[upper] <= years[block]

  low = mine.grid.cell(block)
  high = mine.grid.cell(upper)
  offset = mine.cone_floor.first_where(step => {
    step.dx == high.x - low.x and step.dy == high.y - low.y and step.rise <= low.layer - high.layer
  }) else return

  lowest = mine.grid.index(low.above(offset))
  prove lowest < block
  prove is_uncovered_in_time(mine, years, lowest)
  prove lowest == upper or lies_above(mine, upper, lowest)
}

pub fn is_clear_of_off_limits(mine: Mine, years: [Int]) -> Bool {
  require years.size == mine.blocks.size
  claim if result { spares_off_limits(mine, years) }

  for block, year in years {
    if year != not_dug and mine.is_untouchable(mine.grid.cell(block)) { return false }
  }

  true
}

pub fn is_within_capacities(mine: Mine, years: [Int], capacities: Capacities) -> Bool {
  require years.size == mine.blocks.size
  claim if result { keeps_capacities(mine, years, capacities) }

  (masses, ores) = dug_by_year(mine, years)
  masses.all((year, mass) => year >= 1 and mass <= capacities.digging_in(year))
    and ores.all((year, ore) => year >= 1 and ore <= capacities.plant_in(year))
}

// The weight of all the rock, and of the ore, in each year that has any digging.
pub fn dug_by_year(mine: Mine, years: [Int]) -> (Map<Int, Int>, Map<Int, Int>) {
  require years.size == mine.blocks.size
  claim every year: Int {
    if year >= 1 {
      (result.0.get(year) else 0) == mass_dug(mine.blocks, years, year, years.size)
        and (result.1.get(year) else 0) == ore_dug(mine.blocks, years, year, years.size)
    }
  }

  var masses = Map<Int, Int>(), ores = Map<Int, Int>()
  for block, year in years {
    invariant every each_year: Int {
      if each_year >= 1 {
        (masses.get(each_year) else 0) == mass_dug(mine.blocks, years, each_year, block)
          and (ores.get(each_year) else 0) == ore_dug(mine.blocks, years, each_year, block)
      }
    }

    if year == not_dug { continue }
    masses.get_or_insert(year, 0) += mine.blocks[block].mass
    ores.get_or_insert(year, 0) += mine.blocks[block].ore_mass()
  }

  (masses, ores)
}
