// The spec's rules once more, in terms of the block model's rows, with the coordinates and weights
// that the planner wrote. The lemmas show that they follow from those in rules.stet.
import ./capacities { Capacities }
import ./deposit { Row }
import ./mine { Mine }
import ./rules { kilograms_allowed, mass_dug, ore_dug }

spec fn block_of(mine: Mine, row: Row) -> Int { row.index(mine.grid, mine.origin) }

// The year in which a row is dug, or 0.
spec fn year_of(mine: Mine, years: [Int], row: Row) -> Int { years.get(block_of(mine, row)) else 0 }

spec fn is_ore(mine: Mine, row: Row) -> Bool {
  mine.blocks.get(block_of(mine, row)) is some(block) and block.kind is :ore
}

// Each row has a block with its coordinates and its weight, which is how a saved plan names it.
pub proof fn each_row_is_a_block(mine: Mine) {
  claim every row in mine.rows {
    0 <= block_of(mine, row) < mine.blocks.size
      and rules.place_of(mine, block_of(mine, row))
        == rules.Place { x: row.x, y: row.y, layer: row.layer }
      and mine.blocks[block_of(mine, row)].mass == row.kilograms()
  }
}

spec fn lies_above(mine: Mine, upper: Row, lower: Row) -> Bool {
  mine.slope.reaches(upper.x - lower.x, upper.y - lower.y, lower.layer - upper.layer)
}

pub spec fn keeps_slope(mine: Mine, years: [Int]) -> Bool {
  every lower in mine.rows {
    every upper in mine.rows {
      if year_of(mine, years, lower) >= 1 and lies_above(mine, upper, lower) {
        1 <= year_of(mine, years, upper) <= year_of(mine, years, lower)
      }
    }
  }
}

spec fn is_protected(mine: Mine, row: Row) -> Bool {
  row.kilograms() > 0 and any area in mine.protected {
    area.xs.first <= row.x <= area.xs.last and area.ys.first <= row.y <= area.ys.last
  }
}

// No protected row is dug, and nor is any that lies under one.
pub spec fn spares_protected(mine: Mine, years: [Int]) -> Bool {
  every protected in mine.rows {
    every row in mine.rows {
      if is_protected(mine, protected)
          and (identical(row, protected) or lies_above(mine, protected, row)) {
        year_of(mine, years, row) < 1
      }
    }
  }
}

spec fn rows_dug(mine: Mine, years: [Int], year: Int, only_ore: Bool) -> Int {
  mine.rows.sum(row => {
    if year_of(mine, years, row) == year and (is_ore(mine, row) or not only_ore) {
      row.kilograms()
    } else {
      0
    }
  })
}

pub spec fn keeps_capacities(mine: Mine, years: [Int], capacities: Capacities) -> Bool {
  every year: Int {
    if year >= 1 {
      rows_dug(mine, years, year, only_ore: false) <= kilograms_allowed(capacities.digging, year)
        and rows_dug(mine, years, year, only_ore: true) <= kilograms_allowed(capacities.plant, year)
    }
  }
}

pub proof fn slope_follows(mine: Mine, years: [Int]) {
  require rules.keeps_slope(mine, years)
  claim keeps_slope(mine, years)
}

pub proof fn protection_follows(mine: Mine, years: [Int]) {
  require rules.keeps_slope(mine, years), rules.spares_off_limits(mine, years)
  claim spares_protected(mine, years)

  each_row_is_a_block(mine)
}

pub proof fn capacities_follow(mine: Mine, years: [Int], capacities: Capacities) {
  require rules.keeps_capacities(mine, years, capacities)
  claim keeps_capacities(mine, years, capacities)

  prove every year: Int {
    if year >= 1 {
      rows_dug(mine, years, year, only_ore: false) <= mass_dug(mine.blocks, years, year, years.size)
        and rows_dug(mine, years, year, only_ore: true)
          <= ore_dug(mine.blocks, years, year, years.size)
    }
  } by {
    rows_weigh_no_more(mine, years, year, false)

    // The same goes for the ore alone.
    rows_weigh_no_more(mine, years, year, true)
  }
}

proof fn rows_weigh_no_more(mine: Mine, years: [Int], year: Int, only_ore: Bool) {
  require years.size == mine.blocks.size, year >= 1
  claim rows_dug(mine, years, year, only_ore)
    <= if only_ore {
      ore_dug(mine.blocks, years, year, years.size)
    } else {
      mass_dug(mine.blocks, years, year, years.size)
    }

  amounts = range_list(0, years.size).map(block => {
    if years[block] == year and (mine.blocks[block].kind is :ore or not only_ore) {
      Int(mine.blocks[block].mass)
    } else {
      0
    }
  })

  picks = mine.rows.map(row => block_of(mine, row))
  some_weigh_no_more(amounts, picks)
  prove rows_dug(mine, years, year, only_ore) == picks.sum(at => amounts.get(at) else 0)
}

// Amounts that are picked at most once each add up to no more than all of them do.
proof fn some_weigh_no_more(amounts: [Int], picks: [Int]) {
  require every amount in amounts { amount >= 0 }
  require every at in picks { 0 <= at < amounts.size }
  require every later in 0..picks.size {
    every at in 0..later { picks[at] != picks[later] }
  }

  claim picks.sum(at => amounts.get(at) else 0) <= amounts.sum()
  decreases picks.size

  last = picks.last() else return
  rest = amounts.with_item_at(last, 0)
  earlier = picks[..picks.size - 1]
  some_weigh_no_more(rest, earlier)
}
