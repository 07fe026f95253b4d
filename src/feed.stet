// Gives the plant the ore that postponing has made room for. A year that was full of stripping may
// have digging to spare afterward, and that can pay for a cut which didn't fit before.
//
// There are three kinds of pass through the years, and `schedule.refine` chooses among them. Each
// returns the schedule with some ore dug sooner and none later, or none if it finds no such ore.
import ./capacities { Capacities }
import ./mine { Mine }
import ./pass { Pass, heaviest_cut }
import ./rooms { Rooms }
import ./units { Kilograms }

// Each year's waste moves to the earliest years with room for it, which frees all the digging that
// can be freed. The year then takes later ore whose cut fits.
pub fn by_stripping(mine: Mine, order: [Int], capacities: Capacities, years: [Int]) -> List<Int>? {
  waste = waste_by_year(mine, order, years)
  var pass = Pass(mine, order, years, Rooms(mine, order, capacities, years)), has_gained = false
  while not pass.is_over() {
    if waste.get(pass.year) is some(blocks) { clear_year(edit pass, mine, blocks) }
    if pass.take_ore(mine, order) { has_gained = true }
    pass.next_year()
  }

  if has_gained { pass.years } else { none }
}

// The same, but a year also trades waste for ore. Ore that's taken leaves room in a later year, and
// waste is put off into that at once, which frees the same digging again. Postponing would do so
// for the next round, but with little to spare that can go on for hundreds of rounds.
pub fn by_trading(mine: Mine, order: [Int], capacities: Capacities, years: [Int]) -> List<Int>? {
  waste = waste_by_year(mine, order, years)
  var pass = Pass(mine, order, years, Rooms(mine, order, capacities, years)), has_gained = false
  var untraded = copy waste

  // Waste from later years would only be postponed again, and that adds up over many rounds.
  var last_short_year = try pass.rooms.short_years(try lightest_ore(mine, order)).last()
  while pass.year <= last_short_year and not pass.is_over() {
    if waste.get(pass.year) is some(blocks) { clear_year(edit pass, mine, blocks) }
    pass.reconsider_ore(mine, order)
    while pass.take_next_ore(mine, order) is some(vacated) {
      has_gained = true
      last_short_year = max(last_short_year, vacated)
      hand_back_room(edit pass, mine, edit untraded, vacated)
    }

    pass.next_year()
  }

  if has_gained { pass.years } else { none }
}

// Hands the room in a later year back to the current one. Each year on the way puts off its waste
// while the next has room, beginning with the last in the order. A block is only tried once.
fn hand_back_room(edit pass: Pass, mine: Mine, edit untraded: Map<Int, List<Int>>, vacated: Int) {
  for year in reverse pass.year..vacated {
    edit blocks = untraded.get(year) else continue
    while blocks.last() is some(block)
        and mine.blocks[block].mass <= pass.rooms.digging_in(year + 1) {
      if pass.years[block] == year { pass.put_off(mine, block) }
      _ = blocks.pop()
    }
  }
}

// With uneven blocks, the other two passes can scatter the spare digging in scraps that hold no
// cut. Here each year has the first claim on what's spare, since the waste of those before it has
// moved back only where that got them some ore.
pub fn by_first_claim(
  mine: Mine,
  order: [Int],
  capacities: Capacities,
  years: [Int],
) -> List<Int>? {
  rooms = Rooms(mine, order, capacities, years)
  limits = cuts_in_reach(mine, order, rooms)
  if limits.is_empty() { return none }

  // Air that was postponed would hold back the waste below it.
  var pass = Pass(mine, order, years, rooms), has_gained = false
  for block in order {
    if mine.blocks[block].kind is :air { pass.strip_early(mine, block, pass.rooms.last_year()) }
  }

  waste = waste_by_year(mine, order, pass.years)
  while not pass.is_over() {
    limit = limits.get(pass.year) else 0
    own = (waste.get(pass.year) else []).filter(
      block => limit > 0 and pass.years[block] == pass.year
    )
    if claim_spare_digging(edit pass, mine, order, own, limit) { has_gained = true }
    pass.next_year()
  }

  if has_gained { pass.years } else { none }
}

// Strips the current year's waste earlier if that gets the year some ore, and says whether it did.
fn claim_spare_digging(
  edit pass: Pass,
  mine: Mine,
  order: [Int],
  waste: [Int],
  limit: Kilograms,
) -> Bool {
  var bookings = pass.bookings(waste)
  clear_year(edit pass, mine, waste)
  if pass.take_ore(mine, order, limit) { return true }

  // Moving their cover too may use up room that a cut needs, so it's only the second try.
  more = waste.flat_map(block => pass.strip_with_cover(mine, block, limit))
  if not more.is_empty() and pass.take_ore(mine, order, limit) { return true }

  bookings.append(more)
  pass.put_back(mine, bookings)
  false
}

// For each short year, the heaviest cut that rule 6 of NOTES.md counts as in reach, unless no ore
// is that light. A pass's own budget is what may fit. This is what's sure to fit, since packing
// loses less than the heaviest block in each year.
fn cuts_in_reach(mine: Mine, order: [Int], rooms: Rooms) -> Map<Int, Kilograms> {
  var by_year = Map<Int, Kilograms>(), spare = 0, heaviest = 0
  lightest = lightest_ore(mine, order) else return by_year
  for block in order { heaviest = max(heaviest, mine.blocks[block].mass) }
  for year in 1..rooms.last_year() {
    spare = min(spare + max(rooms.digging_in(year) - heaviest, 0), heaviest_cut)
    if min(spare, rooms.plant_in(year)) >= lightest { by_year[year] = spare }
  }

  by_year
}

// Moves as much of this waste as it can out of the current year, and into earlier ones.
fn clear_year(edit pass: Pass, mine: Mine, waste: [Int]) {
  for block in waste { pass.strip_early(mine, block, pass.year - 1) }
}

// This includes the air.
fn waste_by_year(mine: Mine, order: [Int], years: [Int]) -> Map<Int, List<Int>> {
  order.filter(block => mine.blocks[block].kind is not :ore).group_by(block => years[block])
}

fn lightest_ore(mine: Mine, order: [Int]) -> Kilograms? {
  ore = order.filter(block => mine.blocks[block].kind is :ore)
  ore.map(block => mine.blocks[block].mass).min()
}
