// Most of these try rule 6 of NOTES.md on the plan that the user gets, as the slow model reads it.
import random
import server/scenarios
import ./capacities { Yearly }
import ./economics { Percent }
import ./feed_audit
import ./helpers { plant_feed }
import ./main { expect_report, header, sloping }
import ./plan
import ./worlds { Row, World, random_world, section }

const discounts: List<Percent?> = [none, 10]

data Dug { row: Row, year: Int }

// The rock that's dug, from the top down.
fn planned(world: World, capacities: Capacities, discount: Percent? = none) -> List<Dug> {
  mine = world.mine()
  years = plan.make(mine, capacities, discount).years
  world.rock()
    .map(row => Dug { row, year: years[row.index(mine)] })
    .filter(dug => dug.year > 0)
    .sorted_by(dug => dug.row.layer)
}

fn fits(blocks: [Dug], capacities: Capacities, year: Int) -> Bool {
  ore = blocks.filter(dug => dug.row.is_ore())
  blocks.sum(dug => dug.row.tonnes) * 1000 <= capacities.digging_in(year)
    and ore.sum(dug => dug.row.tonnes) * 1000 <= capacities.plant_in(year)
}

// The first two years may have no capacity, but a block fits in the later ones.
fn random_capacities(edit rng: random.Rng, block_tonnes: Int, most: Int) -> Capacities {
  var capacities = Capacities {
    digging: [block_tonnes + rng.below(most)],
    plant: [block_tonnes + rng.below(most)],
  }

  for _ in 0..rng.below(3) { capacities.digging.insert(0, rng.below(most)) }
  for _ in 0..rng.below(3) { capacities.plant.insert(0, rng.below(most)) }
  capacities
}

fn idle_beside_ore(world: World, blocks: [Dug], capacities: Capacities) -> (Row, Int)? {
  for ore in blocks.filter(dug => dug.row.is_ore()) {
    cone = blocks.filter(dug => dug == ore or world.is_above(dug.row, ore.row))
    for year in 1..ore.year {
      with_cut = blocks.filter(dug => dug.year == year) + cone.filter(dug => dug.year > year)
      if fits(with_cut, capacities, year) { return (ore.row, year) }
    }
  }

  none
}

test "no year has room for later ore together with what still covers it" (seed: u64) {
  discount = each(discounts)
  var rng = random.new(seed)
  for _ in 0..10 {
    world = random_world(u64(rng.below(1 << 48)), 7, 1 + rng.below(3), 5)
    capacities = random_capacities(edit rng, block_tonnes: 4, most: 16)
    expect idle_beside_ore(world, planned(world, capacities, discount), capacities) is none
  }
}

test "given more capacity than a plan was made for, the audit finds what the model does" (
  seed: u64,
) {
  var rng = random.new(seed)
  world = random_world(seed, 6, 2, 4)
  mine = world.mine()
  capacities = random_capacities(edit rng, block_tonnes: 4, most: 8)
  blocks = planned(world, capacities)
  years = plan.make(mine, capacities).years
  for roomy_year in 1..(years.max() else 0) {
    (more_digging, more_plant) = (rng.below(8), rng.below(4))
    roomier = Capacities {
      digging: with_more(capacities.digging, roomy_year, more_digging),
      plant: with_more(capacities.plant, roomy_year, more_plant),
    }

    expect feed_audit.is_plant_fed(mine, years, roomier)
      == (idle_beside_ore(world, blocks, roomier) is none)
  }
}

fn with_more(yearly: Yearly, year: Int, tonnes: Int) -> Yearly {
  var more = copy yearly
  more.grow_to(year + 1, yearly[yearly.size - 1])
  more[year - 1] += tonnes
  more
}

// Whether each block of ore can be dug in its year, and all waste in its year or earlier. Where
// blocks weigh the same, nothing beats stripping what's due first.
fn can_be_met(world: World, capacities: Capacities, due: [Dug]) -> Bool {
  var left = due.sorted_by(dug => (dug.year, dug.row.layer)), year = 0
  while left.first() is some(most_urgent) {
    year += 1
    var taken = left.filter(dug => dug.row.is_ore() and dug.year == year)
    if most_urgent.year < year or not fits(taken, capacities, year) { return false }

    var still_left = List<Dug>()
    for dug in left.filter(other => not taken.has(other)) {
      can_go = not dug.row.is_ore()
        and fits(taken + [dug], capacities, year)
        and not still_left.any(upper => world.is_above(upper.row, dug.row))
      if can_go { taken.push(dug) } else { still_left.push(dug) }
    }

    left = still_left
  }

  true
}

// Scattered ore under a layer or two of waste, so that cuts often take more than a year.
fn buried_section(edit rng: random.Rng) -> World {
  var world = section(["......", "......", "......", "......"])
  first_with_ore = 2 + rng.below(2)
  for edit row in world.rows {
    if row.layer >= first_with_ore and rng.below(3) == 0 { row.percent = 20 }
  }

  world
}

test "where blocks weigh the same, no earlier stripping would get any ore sooner" (seed: u64) {
  discount = each(discounts)
  var rng = random.new(seed)
  for _ in 0..20 {
    world = buried_section(edit rng)
    capacities = random_capacities(edit rng, block_tonnes: 10, most: 50)
    blocks = planned(world, capacities, discount)
    expect can_be_met(world, capacities, blocks)
    for ore in blocks.filter(dug => dug.row.is_ore()) {
      for year in 1..ore.year {
        sooner = blocks.map(dug => {
          is_needed = dug == ore or world.is_above(dug.row, ore.row)
          if is_needed { Dug { ..dug, year: min(dug.year, year) } } else { dug }
        })

        expect not can_be_met(world, capacities, sooner)
      }
    }
  }
}

// A block of ore, and an earlier year that could take it, by rule 6. That year's waste and the
// ore's cover may move into the spare digging of earlier years, each counted as less by the
// heaviest block. This goes by tonnes alone, as if blocks could be split between years.
fn held_up_by_stripping(world: World, blocks: [Dug], capacities: Capacities) -> (Row, Int)? {
  heaviest = try blocks.map(dug => dug.row.tonnes).max()
  spare = List.filled_by(blocks.map(dug => dug.year).max() else 0, earlier => {
    used = tonnes(blocks.filter(dug => dug.year == earlier + 1))
    max(capacities.digging_in(earlier + 1) / 1000 - used - heaviest, 0)
  })

  for ore in blocks.filter(dug => dug.row.is_ore()) {
    for year in 1..ore.year {
      own = blocks.filter(dug => dug.year == year)
      cover = blocks.filter(dug => dug.year > year and world.is_above(dug.row, ore.row))
      if cover.any(dug => dug.row.is_ore()) { continue }
      fed = own.filter(dug => dug.row.is_ore()) + [ore]
      if not fits(fed, capacities, year) { continue }

      waste = own.filter(dug => not dug.row.is_ore()) + cover
      staying = blocks.filter(dug => not waste.has(dug))
      var left = List.filled(year + 1, 0)
      for dug in waste {
        above = staying.filter(upper => world.is_above(upper.row, dug.row))
        left[above.map(upper => upper.year).max() else 1] += dug.row.tonnes
      }

      for earlier in 1..year {
        left[earlier + 1] += max(left[earlier] - spare[earlier - 1], 0)
      }

      if tonnes(fed) + left[year] <= tonnes(own) + spare[year - 1] { return (ore.row, year) }
    }
  }

  none
}

fn tonnes(blocks: [Dug]) -> Int { blocks.sum(dug => dug.row.tonnes) }

// Light and heavy blocks, with a little air among them.
fn uneven_section(edit rng: random.Rng) -> World {
  var world = section(List.filled(4, ".".repeat(16)))
  for edit row in world.rows {
    row.tonnes = if rng.below(20) == 0 { 0 } else { [1, 1, 2, 4, 4][rng.below(5)] }
    if row.layer > 1 and rng.below(2) == 0 { row.percent = 10 + rng.below(80) }
  }

  World { ..world, angle: [45, 90, 90][rng.below(3)] }
}

test "where blocks are uneven, the plant isn't short because stripping was put off" (seed: u64) {
  discount = each(discounts)
  var rng = random.new(seed)
  for _ in 0..5 {
    world = uneven_section(edit rng)

    // Digging is mostly tight after a roomy first year, which is when scraps matter.
    capacities = if rng.below(3) > 0 {
      Capacities { digging: [12 + rng.below(20), 5 + rng.below(3)], plant: [4] }
    } else {
      random_capacities(edit rng, block_tonnes: 4, most: 16)
    }

    expect held_up_by_stripping(world, planned(world, capacities, discount), capacities) is none
  }
}

// Each column ends in ore, and is given by its blocks' tonnes from the top down.
fn ore_under(columns: [[Int]]) -> World {
  depth = columns.map(column => column.size).max() else 0
  var rows = List<Row>()
  for at, column in columns {
    for above, weight in column {
      layer = depth - column.size + above + 1
      percent = if layer == depth { 90 } else { 0 }
      rows.push(Row { x: at + 1, y: 1, layer, tonnes: weight, percent })
    }
  }

  World { rows, angle: 90 }
}

test "light waste doesn't use up the spare digging that a heavy block needs" {
  world = ore_under([[2], [1, 4], [1, 4], [2, 1, 4], [4, 4]])
  expect plant_feed(world, Capacities { digging: [10, 6], plant: [4] }) == [2, 4, 4, 4, 4]
}

test "waste moves back together with the waste above it" {
  world = ore_under([[3, 4, 4], [1, 1, 2], [2, 3], [3], [3, 2], [2, 3]])
  expect plant_feed(world, Capacities { digging: [18, 6], plant: [4] }) == [3, 3, 3, 4, 4]
}

test "a year that postponing empties takes a smaller cut" {
  world = section(["....", "..9.", ".9.."])
  expect plant_feed(world, Capacities { digging: [40], plant: [10] }) == [10, 10]
}

test "waste moves back to a year with spare digging, to make room for ore" {
  world = section(["....", "....", "..99", ".9.9"])
  expect plant_feed(world, Capacities { digging: [50], plant: [30] }) == [0, 30, 10]
}

test "the largest capacity can go unused for ten thousand years" {
  world = section(["9".repeat(10_000)])
  capacities = Capacities { digging: [units.max_tonnes], plant: [10] }
  expect plan.make(world.mine(), capacities).years.max() == 10_000
}

test "the plant gets the ore that the first year uncovers" with scenarios {
  grades = [0, 0, 0, 25, 0, 25, 0, 25, 30]
  rows = List.filled_by(9, at => "{at % 3 + 1},1,{at / 3 + 1},10,{grades[at]}\n")
  options = "{sloping} --price 200 --mining-cost 2 --processing-cost 10 "
    + "--dig 30 --plant 30 --open-edges --no-maps"
  expected = """
    The best pit has 8 blocks, takes 3 years and earns 1,540.00.

    Year   Dug t  Waste t  Ore t  P2O5 %    Profit  Digging used  Plant fed
    1         30       20     10   25.00    340.00        100.0%      33.3%
    2         20       10     10   25.00    360.00         66.7%      33.3%
    3         30       10     20   27.50    840.00        100.0%      66.7%
    Total     80       40     40   26.25  1,540.00

    No ore is left behind.

    """
  expect_report(header + rows.join(""), options, expected)
}
