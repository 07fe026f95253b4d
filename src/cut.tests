import ./capacities { Capacities }
import ./plan
import ./worlds { random_world }

test "a cut is the model's, or a part of it that's too heavy or has other ore" (
  seed: u64,
  tonnes: u8,
) {
  world = random_world(seed, 5, 4, 4)
  mine = world.mine()
  years = plan.make(mine, Capacities { digging: [20], plant: [8] }).years
  limit = Int(tonnes % 20) * 1000
  for target in world.rock() {
    cone = world.rock().filter(row => row == target or world.is_above(row, target))
    index = target.index(mine)
    for year in 1..years[index] {
      whole = cone.map(row => row.index(mine)).filter(block => years[block] > year).sorted()
      found =
        left_after(mine, years, index, year, limit).filter(block => mine.blocks[block].mass > 0)
      stops_early = found.sum(block => mine.blocks[block].mass) > limit
        or found.any(block => block != index and mine.blocks[block].kind is :ore)
      expect found == if stops_early { whole.filter(block => found.has(block)) } else { whole }
    }
  }
}
