// What the tests of several modules ask of the program. The deposits are in worlds.tests.
import ./capacities { Capacities }
import ./mine { Mine }
import ./pit
import ./plan
import ./sequence
import ./worlds { World }

// The pit's blocks, in the order that a plan tries first.
pub fn first_order(mine: Mine) -> List<Int> { sequence.digging_order(mine, pit.find(mine)) }

// The tonnes of ore and of waste in each year of a schedule for this world's mine.
pub fn yearly_tonnes(world: World, mine: Mine, years: [Int]) -> List<(Int, Int)> {
  List.filled_by(years.max() else 0, earlier => {
    rows = world.rows.filter(row => years[row.index(mine)] == earlier + 1)
    ore = rows.filter(row => row.is_ore()).sum(row => row.tonnes)
    (ore, rows.sum(row => row.tonnes) - ore)
  })
}

// The tonnes that the plant gets in each year, in the plan that a user would get.
pub fn plant_feed(world: World, capacities: Capacities) -> List<Int> {
  mine = world.mine()
  yearly_tonnes(world, mine, plan.make(mine, capacities).years).map(((ore, _)) => ore)
}
