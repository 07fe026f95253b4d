// Gives the plant the ore that postponing has made room for. A year that was full of stripping may
// have digging to spare afterward, and that can pay for a cut which didn't fit before.
//
// We go through the years in order. A year's waste moves to the earliest years with room for it,
// which frees all the digging that can be freed, and the year then takes later ore whose cut fits.
import ./capacities { Capacities }
import ./cut
import ./min_tree { MinTree }
import ./mine { Mine }
import ./units { Kilograms }

// Returns the plan with some ore dug sooner and no block later, or none if it finds no such ore.
pub fn with_ore_sooner(
  mine: Mine,
  order: [Int],
  capacities: Capacities,
  years: [Int],
) -> List<Int>? {
  last_year = years.max() else 0
  waste = order.filter(block => mine.blocks[block].kind is not :ore).group_by(block => years[block])
  var draft = Draft(mine, order, capacities, years, last_year), candidates = Candidates(mine, order)
  var has_gained = false
  for year in 1..last_year {
    if waste.get(year) is some(blocks) {
      for block in blocks { draft.strip_early(mine, block, year - 1) }
    }

    candidates.reconsider(mine, order, year, draft.spare_digging(year))
    while candidates.take_next(draft.room_for_ore(year)) is some(turn) {
      if draft.years[order[turn]] <= year { continue }
      if draft.try_to_take(mine, order[turn], year) is some(obstacle) {
        candidates.set_aside(turn, obstacle)
      } else {
        has_gained = true
      }
    }

    draft.finish(year)
  }

  if has_gained { draft.years } else { none }
}

// Before the year `until`, a block of ore takes at least this much digging, or it lies under other
// ore if there's no amount.
data Obstacle { digging: Kilograms?, until: Int }

// The ore, by its turn in the order. A block that can't be had is set aside until that may have
// changed, so that a plan of many years doesn't try every block in each of them.
type Candidates {
  ready: MinTree,    // This holds their weights.
  waiting: MinTree,  // This holds the digging that they need.
  due: Map<Int, List<Int>>,
}

fn Candidates.new(mine: Mine, order: [Int]) -> Candidates {
  var ready = MinTree(order.size)
  for turn, block in order {
    if mine.blocks[block].kind is :ore { ready.set(turn, mine.blocks[block].mass) }
  }

  Candidates { ready, waiting: MinTree(order.size), due: Map() }
}

fn Candidates.take_next(edit self, room: Kilograms) -> Int? {
  turn = try @ready.first_at_most(room)
  @ready.clear(turn)
  turn
}

fn Candidates.set_aside(edit self, turn: Int, obstacle: Obstacle) {
  if obstacle.digging is some(mass) { @waiting.set(turn, mass) }
  @due.get_or_insert(obstacle.until, []).push(turn)
}

fn Candidates.reconsider(edit self, mine: Mine, order: [Int], year: Int, spare: Kilograms) {
  var due = @due.swap_remove(year) else []
  while (due.pop() else @waiting.first_at_most(spare)) is some(turn) {
    @waiting.clear(turn)
    @ready.set(turn, mine.blocks[order[turn]].mass)
  }
}

// The capacity that's unused in one year.
data Room { digging: Kilograms, plant: Kilograms }

// A plan that's being changed.
type Draft {
  years: List<Int>,
  rooms: List<Room>,  // This is indexed by year.
  by_room: MinTree,   // It finds small numbers, so it has each year's spare digging as a negative.
  heaviest_waste: Kilograms,
  finished_years: Int = 0,
  spare_when_finished: i128 = 0,  // The sum of `usable_digging`.
}

fn Draft.new(
  mine: Mine,
  order: [Int],
  capacities: Capacities,
  years: [Int],
  last_year: Int,
) -> Draft {
  var rooms: List<Room> = [Room { digging: 0, plant: 0 }], heaviest_waste = 0
  for year in 1..=last_year {
    rooms.push(Room { digging: capacities.digging_in(year), plant: capacities.plant_in(year) })
  }

  for block in order {
    rooms[years[block]].digging -= mine.blocks[block].mass
    rooms[years[block]].plant -= mine.blocks[block].ore_mass()
    heaviest_waste = max(heaviest_waste, mine.blocks[block].waste_mass())
  }

  var by_room = MinTree(rooms.size)
  for year in 1..=last_year { by_room.set(year, -rooms[year].digging) }
  Draft { years, rooms, by_room, heaviest_waste }
}

fn Draft.room_for_ore(self, year: Int) -> Kilograms {
  min(@rooms[year].digging, @rooms[year].plant)
}

// What's unused in this year and the earlier ones, up to the most that any cut can weigh.
fn Draft.spare_digging(self, year: Int) -> Kilograms {
  Int(
    min(@spare_when_finished + @rooms[year].digging, units.max_tonnes * units.kilograms_per_tonne)
  )
}

// A year that's within a block of its capacity counts as full. Such scraps add up over many years,
// and we'd keep trying cuts that can't be packed into them.
fn Draft.usable_digging(self, year: Int) -> Kilograms {
  room = @rooms[year].digging
  if year <= @finished_years and room >= @heaviest_waste { room } else { 0 }
}

fn Draft.finish(edit self, year: Int) {
  @finished_years = year
  @spare_when_finished += @usable_digging(year)
}

fn Draft.add_room(edit self, year: Int, digging: Kilograms, plant: Kilograms) {
  @spare_when_finished -= @usable_digging(year)
  @rooms[year].digging += digging
  @rooms[year].plant += plant
  @spare_when_finished += @usable_digging(year)
  @by_room.set(year, -@rooms[year].digging)
}

fn Draft.move(edit self, mine: Mine, index: Int, year: Int) {
  block = mine.blocks[index]
  @add_room(@years[index], block.mass, block.ore_mass())
  @add_room(year, -block.mass, -block.ore_mass())
  @years[index] = year
}

// Moves waste to the earliest year in which it's uncovered and fits, unless that's after `latest`.
fn Draft.strip_early(edit self, mine: Mine, block: Int, latest: Int) {
  var uncovered = 1
  mine.each_above(block, above => uncovered = max(uncovered, @years[above]))
  year = @by_room.first_at_most(-mine.blocks[block].mass, uncovered) else return
  if year <= latest and year < @years[block] { @move(mine, block, year) }
}

// Moves the ore to this year, and its cover to this one or earlier ones. If it can't, it changes
// nothing, and says why.
fn Draft.try_to_take(edit self, mine: Mine, ore: Int, year: Int) -> Obstacle? {
  spare = @spare_digging(year)
  blocks = cut.left_after(mine, @years, ore, year, spare)
  cover = blocks[..blocks.size - 1]
  if cover.first_where(block => mine.blocks[block].kind is :ore) is some(other_ore) {
    return Obstacle { digging: none, until: @years[other_ore] }
  }

  mass = blocks.sum(block => mine.blocks[block].mass)
  old_years = blocks.map(block => @years[block])
  if mass <= spare {
    @move(mine, ore, year)
    for block in cover { @strip_early(mine, block, year) }
    if cover.all(block => @years[block] <= year) { return none }
    for at, block in blocks { @move(mine, block, old_years[at]) }
  }

  Obstacle { digging: mass, until: old_years.min() else panic("a cut has its own ore") }
}
