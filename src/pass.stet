// One pass through a schedule's years, from the first on, with the moves by which the current year
// can get later ore. feed.stet decides which of them to make.
import ./candidates { Candidates, Obstacle }
import ./cut
import ./mine { Mine }
import ./rooms { Rooms }
import ./units { Kilograms }

pub const heaviest_cut = units.max_tonnes * units.kilograms_per_tonne

pub type Pass {
  pub readonly years: List<Int>,  // Each block's year.
  pub readonly rooms: Rooms,
  pub readonly year: Int = 1,  // The year that the pass has reached.
  candidates: Candidates,
  heaviest_waste: Kilograms,
  earlier_spare: i128 = 0,  // The sum of `spare_behind` over all the years.
}

// `rooms` is what these years leave unused.
pub fn Pass.new(mine: Mine, order: [Int], years: [Int], take rooms: Rooms) -> Pass {
  var heaviest_waste = 0
  for block in order {
    heaviest_waste = max(heaviest_waste, mine.blocks[block].waste_mass())
  }

  Pass { years, rooms, candidates: Candidates(mine, order), heaviest_waste }
}

// The schedule's last year has no later ore to take.
pub fn Pass.is_over(self) -> Bool { @year >= @rooms.last_year() }

pub fn Pass.next_year(edit self) {
  @year += 1
  @earlier_spare += @spare_behind(@year - 1)
}

// The most that a cut may weigh now: the digging that's unused in this year and the earlier ones,
// up to `limit`.
fn Pass.budget(self, limit: Kilograms) -> Kilograms {
  Int(min(@earlier_spare + @rooms.digging_in(@year), limit))
}

// What a year adds to the budget once the pass has left it. One that's within a block of its
// capacity adds nothing, since such scraps add up, and we'd keep trying cuts that can't be packed
// into them.
fn Pass.spare_behind(self, year: Int) -> Kilograms {
  room = @rooms.digging_in(year)
  if year < @year and room >= @heaviest_waste { room } else { 0 }
}

fn Pass.move(edit self, mine: Mine, block: Int, year: Int) {
  planned = replace(edit @years[block], year)
  @earlier_spare -= @spare_behind(planned) + @spare_behind(year)
  @rooms.move(mine.blocks[block], planned, year)
  @earlier_spare += @spare_behind(planned) + @spare_behind(year)
}

// Where a block was, so that moving it can be undone.
pub data Booking { block: Int, year: Int }

pub fn Pass.bookings(self, blocks: [Int]) -> List<Booking> {
  blocks.map(block => Booking { block, year: @years[block] })
}

pub fn Pass.put_back(edit self, mine: Mine, bookings: [Booking]) {
  for booking in reverse bookings { @move(mine, booking.block, booking.year) }
}

// Moves waste to the earliest year in which it's uncovered and fits, unless that's after `latest`.
pub fn Pass.strip_early(edit self, mine: Mine, block: Int, latest: Int) {
  mass = mine.blocks[block].mass
  too_late = min(latest + 1, @years[block])
  var year = @rooms.first_year_with(mass, 1) else too_late
  mine.each_above_while(block, above => {
    if @years[above] > year {
      year = @rooms.first_year_with(mass, @years[above]) else too_late
    }

    year < too_late
  })

  if year < too_late { @move(mine, block, year) }
}

// Moves waste to a year before the current one, along with the waste that holds it back. Returns
// where those blocks were, which is an empty list if it changes nothing.
pub fn Pass.strip_with_cover(edit self, mine: Mine, block: Int, limit: Kilograms) -> List<Booking> {
  latest = @year - 1
  if @years[block] <= latest { return [] }
  var first = 1
  while @rooms.first_year_with(mine.blocks[block].mass, first) is some(year) and year <= latest {
    blocks = cut.left_after(mine, @years, block, year, limit)
    if blocks.first_where(above => mine.blocks[above].kind is :ore) is some(ore) {
      first = @years[ore]
      continue
    }

    bookings = @bookings(blocks)
    for waste in blocks { @strip_early(mine, waste, latest) }
    if @years[block] <= latest { return bookings }
    @put_back(mine, bookings)
    break
  }

  []
}

// Moves waste to the year after its own, unless its own year digs a block below it. The caller
// has seen that there's room.
pub fn Pass.put_off(edit self, mine: Mine, block: Int) {
  planned = @years[block]
  var can_wait = true
  mine.each_below_while(block, below => {
    can_wait = @years[below] != planned
    can_wait
  })

  if can_wait { @move(mine, block, planned + 1) }
}

// Gives the current year each block of later ore that fits, and returns whether there was any. No
// cut is tried that weighs more than `limit`.
pub fn Pass.take_ore(edit self, mine: Mine, order: [Int], limit: Kilograms = heaviest_cut) -> Bool {
  var has_gained = false
  @reconsider_ore(mine, order, limit)
  while @take_next_ore(mine, order, limit) is not none { has_gained = true }
  has_gained
}

// Lets the ore that was set aside be tried again, if it may now be in reach.
pub fn Pass.reconsider_ore(edit self, mine: Mine, order: [Int], limit: Kilograms = heaviest_cut) {
  @candidates.reconsider(mine, order, @year, @budget(limit))
}

// Gives the current year one block of later ore, and returns the year that it came from.
pub fn Pass.take_next_ore(
  edit self,
  mine: Mine,
  order: [Int],
  limit: Kilograms = heaviest_cut,
) -> Int? {
  while @candidates.take_next(@room_for_ore()) is some(turn) {
    planned = @years[order[turn]]
    if planned <= @year { continue }
    obstacle = @try_to_take(mine, order[turn], @budget(limit)) else return planned
    @candidates.set_aside(turn, obstacle)
  }

  none
}

fn Pass.room_for_ore(self) -> Kilograms { min(@rooms.digging_in(@year), @rooms.plant_in(@year)) }

// Moves the ore to the current year, and its cover to that one or earlier ones. If it can't, it
// changes nothing, and says why.
fn Pass.try_to_take(edit self, mine: Mine, ore: Int, budget: Kilograms) -> Obstacle? {
  blocks = cut.left_after(mine, @years, ore, @year, budget)
  cover = blocks[..blocks.size - 1]
  if cover.first_where(block => mine.blocks[block].kind is :ore) is some(other_ore) {
    return Obstacle { digging: none, until: @years[other_ore] }
  }

  mass = blocks.sum(block => mine.blocks[block].mass)
  bookings = @bookings(blocks)
  if mass <= budget {
    @move(mine, ore, @year)
    for block in cover { @strip_early(mine, block, @year) }
    if cover.all(block => @years[block] <= @year) { return none }
    @put_back(mine, bookings)
  }

  until = bookings.map(booking => booking.year).min() else panic("a cut has its own ore")
  Obstacle { digging: mass, until }
}
