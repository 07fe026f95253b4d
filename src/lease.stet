// Finds a schedule for a mine whose digging or plant closes for good, as at the end of a lease.
//
// A draft can take longer than the schedule that comes of it. So if the mine closes too soon for
// the draft, we plan as if it never closed, and keep that schedule if it ends in time.
import ./capacities { Capacities }
import ./mine { Mine }
import ./strategy

// It's none if the mine never closes, or closes too soon for this too.
pub fn finish_in_time(mine: Mine, first_order: [Int], capacities: Capacities) -> List<Int>? {
  last_year = try capacities.last_open_year()
  if not has_room_for_pit(mine, first_order, capacities, last_year) { return none }
  years = strategy.best_fed(mine, first_order, capacities.never_closing()) catch _ { return none }
  if years.all(year => year <= last_year) { years } else { none }
}

// This goes by tonnes alone, so that a lease that's far too short is refused at once.
fn has_room_for_pit(mine: Mine, order: [Int], capacities: Capacities, last_year: Int) -> Bool {
  var rock = order.sum(block => mine.blocks[block].mass)
  var ore = order.sum(block => mine.blocks[block].ore_mass())
  for year in 1..=last_year {
    rock = max(rock - capacities.digging_in(year), 0)
    ore = max(ore - capacities.plant_in(year), 0)
  }

  rock == 0 and ore == 0
}
