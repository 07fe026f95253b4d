// Gives the plant the ore that postponing has made room for. A year that was full of stripping may
// have digging to spare afterward, and that can pay for a cut which didn't fit before.
//
// We go through the years in order. A year's waste moves to the earliest years with room for it,
// which frees all the digging that can be freed, and the year then takes later ore whose cut fits.
//
// Uneven blocks can scatter the spare digging that way, in scraps that hold no cut. So if it gains
// nothing, we go through the years again, and give each one the first claim on what's spare.
//
// Ore that's taken leaves room in a later year. Waste can be put off into that, which frees the
// same digging again. Postponing would do so for the next round, but with little to spare that can
// go on for hundreds of rounds. So a year can also trade: it puts off its waste as it takes the
// ore.
import ./capacities { Capacities }
import ./cut
import ./min_tree { MinTree }
import ./mine { Mine }
import ./rooms { Rooms }
import ./units { Kilograms }

const heaviest_cut = units.max_tonnes * units.kilograms_per_tonne

// Returns the plan with some ore dug sooner and none later, or none if it finds no such ore.
pub fn with_ore_sooner(
  mine: Mine,
  order: [Int],
  capacities: Capacities,
  years: [Int],
  trades: Bool,
) -> List<Int>? {
  stripping_every_year(mine, order, capacities, years, trades)
    else stripping_one_year(mine, order, capacities, years)
}

fn stripping_every_year(
  mine: Mine,
  order: [Int],
  capacities: Capacities,
  years: [Int],
  trades: Bool,
) -> List<Int>? {
  last_year = years.max() else 0
  waste = waste_by_year(mine, order, years)
  var draft = Draft(mine, order, capacities, years), candidates = Candidates(mine, order)
  if trades { draft.waste_to_trade = waste }
  var has_gained = false
  for year in 1..last_year {
    // Later waste would only be postponed again, and that adds up over many rounds.
    if trades and year > draft.last_short_year { break }
    if waste.get(year) is some(blocks) {
      for block in blocks { draft.strip_early(mine, block, year - 1) }
    }

    if draft.take_ore(mine, order, edit candidates, year, heaviest_cut) { has_gained = true }

    draft.finish(year)
  }

  if has_gained { draft.years } else { none }
}

// Here a year's waste moves back only if that gets it some ore. Packing loses less than the
// heaviest block in each year, so this finds every cut that rule 6 of NOTES.md counts as in reach.
fn stripping_one_year(
  mine: Mine,
  order: [Int],
  capacities: Capacities,
  years: [Int],
) -> List<Int>? {
  last_year = years.max() else 0
  var draft = Draft(mine, order, capacities, years)
  limits = draft.cut_limits()
  if limits.is_empty() { return none }

  // Air that was postponed would hold back the waste below it.
  for block in order {
    if mine.blocks[block].kind is :air { draft.strip_early(mine, block, last_year) }
  }

  waste = waste_by_year(mine, order, draft.years)
  var candidates = Candidates(mine, order), has_gained = false
  for year in 1..last_year {
    limit = limits.get(year) else 0
    blocks = (waste.get(year) else []).filter(block => limit > 0 and draft.years[block] == year)
    var bookings = draft.bookings(blocks)
    for block in blocks { draft.strip_early(mine, block, year - 1) }
    var is_fed = draft.take_ore(mine, order, edit candidates, year, limit)

    // Moving their cover too may use up room that a cut needs, so it's only the second try.
    if not is_fed {
      more = blocks.flat_map(block => draft.strip_with_cover(mine, block, year - 1, limit))
      is_fed = not more.is_empty() and draft.take_ore(mine, order, edit candidates, year, limit)
      bookings.append(more)
    }

    if is_fed { has_gained = true } else { draft.put_back(mine, bookings) }
    draft.finish(year)
  }

  if has_gained { draft.years } else { none }
}

// This includes the air.
fn waste_by_year(mine: Mine, order: [Int], years: [Int]) -> Map<Int, List<Int>> {
  order.filter(block => mine.blocks[block].kind is not :ore).group_by(block => years[block])
}

// Before the year `until`, a block of ore takes at least this much digging, or it lies under other
// ore if there's no amount.
data Obstacle { digging: Kilograms?, until: Int }

// The ore, by its turn in the order. A block that can't be had is set aside until that may have
// changed, so that a plan of many years doesn't try every block in each of them.
type Candidates {
  ready: MinTree,    // This holds their weights.
  waiting: MinTree,  // This holds the digging that they need.
  due: Map<Int, List<Int>>,
}

fn Candidates.new(mine: Mine, order: [Int]) -> Candidates {
  var ready = MinTree(order.size)
  for turn, block in order {
    if mine.blocks[block].kind is :ore { ready.set(turn, mine.blocks[block].mass) }
  }

  Candidates { ready, waiting: MinTree(order.size), due: Map() }
}

fn Candidates.take_next(edit self, room: Kilograms) -> Int? {
  turn = try @ready.first_at_most(room)
  @ready.clear(turn)
  turn
}

fn Candidates.set_aside(edit self, turn: Int, obstacle: Obstacle) {
  if obstacle.digging is some(mass) { @waiting.set(turn, mass) }
  @due.get_or_insert(obstacle.until, []).push(turn)
}

fn Candidates.reconsider(edit self, mine: Mine, order: [Int], year: Int, spare: Kilograms) {
  var due = @due.swap_remove(year) else []
  while (due.pop() else @waiting.first_at_most(spare)) is some(turn) {
    @waiting.clear(turn)
    @ready.set(turn, mine.blocks[order[turn]].mass)
  }
}

// A plan that's being changed.
type Draft {
  years: List<Int>,
  rooms: Rooms,
  heaviest_waste: Kilograms,
  heaviest_block: Kilograms,
  lightest_ore: Kilograms,
  waste_to_trade: Map<Int, List<Int>> = Map(),  // By year, what `put_off_waste` has yet to try.
  last_short_year: Int,  // No later year but the plan's last has room in the plant for any ore.
  finished_years: Int = 0,
  spare_when_finished: i128 = 0,  // The sum of `usable_digging`.
}

fn Draft.new(mine: Mine, order: [Int], capacities: Capacities, years: [Int]) -> Draft {
  var heaviest_waste = 0, heaviest_block = 0, lightest_ore = heaviest_cut
  for block in order {
    heaviest_waste = max(heaviest_waste, mine.blocks[block].waste_mass())
    heaviest_block = max(heaviest_block, mine.blocks[block].mass)
    if mine.blocks[block].kind is :ore { lightest_ore = min(lightest_ore, mine.blocks[block].mass) }
  }

  rooms = Rooms(mine, order, capacities, years)
  last_short_year = rooms.short_years(lightest_ore).last() else 0
  Draft { years, rooms, heaviest_waste, heaviest_block, lightest_ore, last_short_year }
}

fn Draft.room_for_ore(self, year: Int) -> Kilograms {
  min(@rooms.digging_in(year), @rooms.plant_in(year))
}

// What's unused in this year and the earlier ones, up to the most that any cut can weigh.
fn Draft.spare_digging(self, year: Int) -> Kilograms {
  Int(min(@spare_when_finished + @rooms.digging_in(year), heaviest_cut))
}

// For each year whose plant has room for a block, the spare digging up to then, with each year's
// counted as less by the heaviest block. A year is left out if that wouldn't pay for any ore.
fn Draft.cut_limits(self) -> Map<Int, Kilograms> {
  var by_year = Map<Int, Kilograms>(), spare = 0
  for year in 1..@rooms.last_year() {
    spare = min(spare + max(@rooms.digging_in(year) - @heaviest_block, 0), heaviest_cut)
    if min(spare, @rooms.plant_in(year)) >= @lightest_ore { by_year[year] = spare }
  }

  by_year
}

// A year that's within a block of its capacity counts as full. Such scraps add up over many years,
// and we'd keep trying cuts that can't be packed into them.
fn Draft.usable_digging(self, year: Int) -> Kilograms {
  room = @rooms.digging_in(year)
  if year <= @finished_years and room >= @heaviest_waste { room } else { 0 }
}

fn Draft.finish(edit self, year: Int) {
  @finished_years = year
  @spare_when_finished += @usable_digging(year)
}

fn Draft.move(edit self, mine: Mine, block: Int, year: Int) {
  planned = replace(edit @years[block], year)
  @spare_when_finished -= @usable_digging(planned) + @usable_digging(year)
  @rooms.move(mine.blocks[block], planned, year)
  @spare_when_finished += @usable_digging(planned) + @usable_digging(year)
}

// Where a block was, so that moving it can be undone.
data Booking { block: Int, year: Int }

fn Draft.bookings(self, blocks: [Int]) -> List<Booking> {
  blocks.map(block => Booking { block, year: @years[block] })
}

fn Draft.put_back(edit self, mine: Mine, bookings: [Booking]) {
  for booking in reverse bookings { @move(mine, booking.block, booking.year) }
}

// Moves waste to the earliest year in which it's uncovered and fits, unless that's after `latest`.
fn Draft.strip_early(edit self, mine: Mine, block: Int, latest: Int) {
  mass = mine.blocks[block].mass
  too_late = min(latest + 1, @years[block])
  var year = @rooms.first_year_with(mass, 1) else too_late
  mine.each_above_while(block, above => {
    if @years[above] > year {
      year = @rooms.first_year_with(mass, @years[above]) else too_late
    }

    year < too_late
  })

  if year < too_late { @move(mine, block, year) }
}

// Moves waste to the year `latest` or before, along with the waste that holds it back. Returns
// where those blocks were, which is an empty list if it changes nothing.
fn Draft.strip_with_cover(
  edit self,
  mine: Mine,
  block: Int,
  latest: Int,
  limit: Kilograms,
) -> List<Booking> {
  if @years[block] <= latest { return [] }
  var first = 1
  while @rooms.first_year_with(mine.blocks[block].mass, first) is some(year) and year <= latest {
    blocks = cut.left_after(mine, @years, block, year, limit)
    if blocks.first_where(above => mine.blocks[above].kind is :ore) is some(ore) {
      first = @years[ore]
      continue
    }

    bookings = @bookings(blocks)
    for waste in blocks { @strip_early(mine, waste, latest) }
    if @years[block] <= latest { return bookings }
    @put_back(mine, bookings)
    break
  }

  []
}

// Gives the year each block of later ore that fits, and returns whether there was any. No cut is
// tried that weighs more than `limit`.
fn Draft.take_ore(
  edit self,
  mine: Mine,
  order: [Int],
  edit candidates: Candidates,
  year: Int,
  limit: Kilograms,
) -> Bool {
  var has_gained = false
  candidates.reconsider(mine, order, year, min(@spare_digging(year), limit))
  while candidates.take_next(@room_for_ore(year)) is some(turn) {
    planned = @years[order[turn]]
    if planned <= year { continue }
    if @try_to_take(mine, order[turn], year, min(@spare_digging(year), limit)) is some(obstacle) {
      candidates.set_aside(turn, obstacle)
    } else {
      has_gained = true
      @last_short_year = max(@last_short_year, planned)
      @trade(mine, year, planned)
    }
  }

  has_gained
}

// Passes the room that ore has left in a later year back toward the year that took it.
fn Draft.trade(edit self, mine: Mine, year: Int, vacated: Int) {
  if @waste_to_trade.is_empty() { return }
  for earlier in reverse year..vacated { @put_off_waste(mine, earlier) }
}

// Moves a year's waste to the next while that has room, beginning with the last in the order.
fn Draft.put_off_waste(edit self, mine: Mine, year: Int) {
  while @next_to_trade(mine, year) is some(block) {
    var can_wait = @years[block] == year
    mine.each_below_while(block, below => {
      if @years[below] == year { can_wait = false }
      can_wait
    })

    if can_wait { @move(mine, block, year + 1) }
  }
}

fn Draft.next_to_trade(edit self, mine: Mine, year: Int) -> Int? {
  edit blocks = @waste_to_trade.get(year) else return none
  if mine.blocks[try blocks.last()].mass > @rooms.digging_in(year + 1) {
    none
  } else {
    blocks.pop()
  }
}

// Moves the ore to this year, and its cover to this one or earlier ones. If it can't, it changes
// nothing, and says why.
fn Draft.try_to_take(edit self, mine: Mine, ore: Int, year: Int, spare: Kilograms) -> Obstacle? {
  blocks = cut.left_after(mine, @years, ore, year, spare)
  cover = blocks[..blocks.size - 1]
  if cover.first_where(block => mine.blocks[block].kind is :ore) is some(other_ore) {
    return Obstacle { digging: none, until: @years[other_ore] }
  }

  mass = blocks.sum(block => mine.blocks[block].mass)
  bookings = @bookings(blocks)
  if mass <= spare {
    @move(mine, ore, year)
    for block in cover { @strip_early(mine, block, year) }
    if cover.all(block => @years[block] <= year) { return none }
    @put_back(mine, bookings)
  }

  until = bookings.map(booking => booking.year).min() else panic("a cut has its own ore")
  Obstacle { digging: mass, until }
}
