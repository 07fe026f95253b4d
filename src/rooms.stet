// The capacity that a schedule leaves unused in each year, kept up to date as its blocks move.
// The audit works that out for itself, in spare.stet.
import ./calendar
import ./capacities { Capacities }
import ./min_tree { MinTree }
import ./mine { Block, Mine }
import ./units { Kilograms }

data Room { digging: Kilograms, plant: Kilograms }

// Both are indexed by year, so their first slots aren't used.
pub type Rooms {
  by_year: List<Room>,
  tree: MinTree,  // It finds small numbers, so it has each year's digging as a negative.
}

// `order` has the blocks that are dug.
pub fn Rooms.new(mine: Mine, order: [Int], capacities: Capacities, years: [Int]) -> Rooms {
  last_year = calendar.last_year(years)
  var by_year: List<Room> = [Room { digging: 0, plant: 0 }]
  for year in 1..=last_year {
    by_year.push(Room { digging: capacities.digging_in(year), plant: capacities.plant_in(year) })
  }

  for block in order {
    edit room = by_year[years[block]]
    room.digging -= mine.blocks[block].mass
    room.plant -= mine.blocks[block].ore_mass()
  }

  var tree = MinTree(by_year.size)
  for year in 1..=last_year { tree.set(year, -by_year[year].digging) }
  Rooms { by_year, tree }
}

pub fn Rooms.last_year(self) -> Int { @by_year.size - 1 }

pub fn Rooms.digging_in(self, year: Int) -> Kilograms { @by_year[year].digging }

pub fn Rooms.plant_in(self, year: Int) -> Kilograms { @by_year[year].plant }

// The years whose plant could take this much more ore. The schedule's last year doesn't count,
// since there's no later ore for it.
pub fn Rooms.short_years(self, ore: Kilograms) -> List<Int> {
  var found = List<Int>()
  for year in 1..@last_year() {
    if @plant_in(year) >= ore { found.push(year) }
  }

  found
}

// The first year, from this one on, that could dig this much more.
pub fn Rooms.first_year_with(self, digging: Kilograms, from: Int) -> Int? {
  @tree.first_at_most(-digging, from)
}

// The last year, up to this one, that could dig this much more.
pub fn Rooms.last_year_with(self, digging: Kilograms, to: Int) -> Int? {
  @tree.last_at_most(-digging, to)
}

pub fn Rooms.move(edit self, block: Block, from: Int, to: Int) {
  @add(from, block.mass, block.ore_mass())
  @add(to, -block.mass, -block.ore_mass())
}

fn Rooms.add(edit self, year: Int, digging: Kilograms, plant: Kilograms) {
  @by_year[year].digging += digging
  @by_year[year].plant += plant
  @tree.set(year, -@by_year[year].digging)
}
