// Checks that no year of a schedule has the capacity to spare for ore that's dug later.
//
// The evidence for each block of ore is part of its cut, which is too heavy or has other ore. That
// comes from a search that isn't proved, so each of its blocks is checked against the slope rule.
import ./audit
import ./capacities { Capacities }
import ./cut
import ./mine { Mine }
import ./rules {
  brings_forward, is_out_of_reach, keeps_capacities, keeps_slope, kilograms_allowed, lies_above,
  mass_dug, ore_dug,
}
import ./spare { Spare }

pub fn is_plant_fed(mine: Mine, years: [Int], capacities: Capacities) -> Bool {
  require years.size == mine.blocks.size
  claim if result { rules.leaves_no_ore_in_reach(mine, years, capacities) }

  spare = spare_capacity(mine, years, capacities)
  for block, year in years {
    // Blocks go from the top down, so each check can rely on those of the ore above it.
    invariant is_checked_before(mine, years, capacities, block)

    if year <= 1 or mine.blocks[block].kind is not :ore { continue }
    if not is_dug_in_time(mine, years, proof_only(capacities), spare, block) { return false }
  }

  true
}

spec fn is_checked_before(mine: Mine, years: [Int], capacities: Capacities, end: Int) -> Bool {
  require years.size == mine.blocks.size, end <= years.size

  every block in 0..end {
    every year in 1..years[block] {
      if mine.blocks[block].kind is :ore { is_out_of_reach(mine, years, capacities, block, year) }
    }
  }
}

spec fn is_spare(spare: Spare, mine: Mine, years: [Int], capacities: Capacities) -> Bool {
  require years.size == mine.blocks.size

  (every year in years { year <= spare.last_year() }) and every year in 1..spare.last_year() + 1 {
    spare.digging_in(year)
        == kilograms_allowed(capacities.digging, year)
          - mass_dug(mine.blocks, years, year, years.size)
      and spare.for_ore_in(year) == min(
        spare.digging_in(year),
        kilograms_allowed(capacities.plant, year) - ore_dug(mine.blocks, years, year, years.size),
      )
  }
}

fn spare_capacity(mine: Mine, years: [Int], capacities: Capacities) -> Spare {
  require years.size == mine.blocks.size
  claim is_spare(result, mine, years, capacities)

  (masses, ores) = audit.dug_by_year(mine, years)
  last_year = years.max() else 0
  Spare(
    List.filled_by(last_year, at => capacities.digging_in(at + 1) - (masses.get(at + 1) else 0)),
    List.filled_by(last_year, at => capacities.plant_in(at + 1) - (ores.get(at + 1) else 0)),
  )
}

// Goes back through the years. The cut only grows on the way, so a year that has no room for what's
// known of it so far needs no search.
fn is_dug_in_time(
  mine: Mine,
  years: [Int],
  capacities: ProofOnly<Capacities>,
  spare: Spare,
  ore: Int,
) -> Bool {
  require years.size == mine.blocks.size, 0 <= ore < years.size, years[ore] >= 1
  proved require mine.blocks[ore].kind is :ore and is_spare(spare, mine, years, capacities)
  proved require is_checked_before(mine, years, capacities, ore)
  claim if result {
    every year in 1..years[ore] { is_out_of_reach(mine, years, capacities, ore, year) }
  }

  var end = years[ore], blocks: List<Int> = [ore], mass: Int = mine.blocks[ore].mass
  loop {
    // These blocks would have to be dug with the ore, in any year before `end`.
    invariant 1 <= end <= years[ore] and is_in_cut(mine, years, ore, end - 1, blocks)
    invariant mass == weight(mine, blocks)
    invariant every year in end..years[ore] { is_out_of_reach(mine, years, capacities, ore, year) }

    year = spare.latest_year_with(mine.blocks[ore].mass, mass, end)
    prove every skipped in year + 1..end {
      is_out_of_reach(mine, years, capacities, ore, skipped)
    } by {
      no_room(mine, years, capacities, spare, ore, skipped, blocks)
    }

    if year == 0 { return true }
    blocks = cut.left_after(mine, years, ore, year, spare.digging_in(year))
    if not is_part_of_cut(mine, years, ore, year, blocks) { return false }
    if blocks.first_where(block => block < ore and mine.blocks[block].kind is :ore) is some(above) {
      prove every earlier in 1..year + 1 {
        is_out_of_reach(mine, years, capacities, ore, earlier)
      } by {
        under_other_ore(mine, years, capacities, ore, earlier, above)
      }

      return true
    }

    mass = blocks.sum(block => mine.blocks[block].mass)
    if mass <= spare.digging_in(year) { return false }
    proof no_room(mine, years, capacities, spare, ore, year, blocks)
    end = year
  }
}

// Whether these are different blocks, each of which is the target or above it, and is dug later.
spec fn is_in_cut(mine: Mine, years: [Int], target: Int, year: Int, blocks: [Int]) -> Bool {
  require years.size == mine.blocks.size, 0 <= target < years.size

  (every at in 1..blocks.size { blocks[at - 1] < blocks[at] }) and every block in blocks {
    0 <= block < years.size
      and years[block] > year
      and (block == target or lies_above(mine, block, target))
  }
}

fn is_part_of_cut(mine: Mine, years: [Int], target: Int, year: Int, blocks: [Int]) -> Bool {
  require years.size == mine.blocks.size, 0 <= target < years.size
  claim if result { is_in_cut(mine, years, target, year, blocks) }

  for at, block in blocks {
    if not (0 <= block < years.size and years[block] > year) { return false }
    if at > 0 and blocks[at - 1] >= block { return false }
    if block != target and not audit.is_above(mine, block, target) { return false }
  }

  true
}

spec fn weight(mine: Mine, blocks: [Int]) -> Int {
  blocks.sum(block => if 0 <= block < mine.blocks.size { mine.blocks[block].mass } else { 0 })
}

proof fn under_other_ore(
  mine: Mine,
  years: [Int],
  capacities: Capacities,
  ore: Int,
  year: Int,
  above: Int,
) {
  require years.size == mine.blocks.size, 0 <= above < ore < years.size, 1 <= year < years[above]
  require lies_above(mine, above, ore), is_out_of_reach(mine, years, capacities, above, year)
  claim is_out_of_reach(mine, years, capacities, ore, year)
}

proof fn no_room(
  mine: Mine,
  years: [Int],
  capacities: Capacities,
  spare: Spare,
  ore: Int,
  year: Int,
  blocks: [Int],
) {
  require years.size == mine.blocks.size, 0 <= ore < years.size, 1 <= year < years[ore]
  require mine.blocks[ore].kind is :ore, is_spare(spare, mine, years, capacities)
  require is_in_cut(mine, years, ore, year, blocks)
  require spare.for_ore_in(year) < mine.blocks[ore].mass
    or spare.digging_in(year) < weight(mine, blocks)
  claim is_out_of_reach(mine, years, capacities, ore, year)

  prove every other: List<Int> {
    if brings_forward(years, other, year) and other[ore] == year and keeps_slope(mine, other) {
      not keeps_capacities(mine, other, capacities)
    }
  } by {
    digging_grows(mine, years, other, year, blocks, years.size)
    digging_grows(mine, years, other, year, [ore], years.size)
    ore_grows(mine, years, other, year, ore, years.size)
  }
}

proof fn digging_grows(mine: Mine, years: [Int], other: [Int], year: Int, moved: [Int], end: Int) {
  require years.size == mine.blocks.size, 0 <= end <= years.size, brings_forward(years, other, year)
  require every at in 1..moved.size { moved[at - 1] < moved[at] }
  require every block in moved {
    0 <= block < end and other[block] == year and years[block] != year
  }

  claim mass_dug(mine.blocks, other, year, end)
    >= mass_dug(mine.blocks, years, year, end) + weight(mine, moved)
  decreases end

  if end == 0 { return }
  if moved.last() == end - 1 {
    digging_grows(mine, years, other, year, moved[..moved.size - 1], end - 1)
  } else {
    digging_grows(mine, years, other, year, moved, end - 1)
  }
}

proof fn ore_grows(mine: Mine, years: [Int], other: [Int], year: Int, ore: Int, end: Int) {
  require years.size == mine.blocks.size, 0 <= end <= years.size, brings_forward(years, other, year)
  require 0 <= ore < years.size,
    mine.blocks[ore].kind is :ore,
    other[ore] == year,
    years[ore] != year
  claim ore_dug(mine.blocks, other, year, end)
    >= ore_dug(mine.blocks, years, year, end) + if ore < end { mine.blocks[ore].mass } else { 0 }
  decreases end

  if end > 0 { ore_grows(mine, years, other, year, ore, end - 1) }
}
