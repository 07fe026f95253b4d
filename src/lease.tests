import random
import ./capacities { Yearly }
import ./economics { Percent }
import ./plan
import ./worlds { World, random_world }

// The same capacities up to the last open year, and then none.
fn closed_after(yearly: Yearly, last_open: Int, zeros: Size) -> Yearly {
  var closed = copy yearly
  closed.grow_to(last_open, yearly[yearly.size - 1])
  closed.grow_by(zeros, 0)
  closed
}

test "closing the mine after its usual plan has finished never costs the plan" (
  seed: u64,
  discount: Percent?,
) {
  (digging_zeros, plant_zeros) = each((1, 0), (0, 1), (1, 2))
  var rng = random.new(seed)
  for _ in 0..10 {
    mine = World { ..random_world(u64(rng.below(1 << 48)), 8, 1, 6), has_open_edges: true }.mine()
    open = Capacities {
      digging: [rng.below(12), 4 + rng.below(12)],
      plant: [rng.below(8), 4 + rng.below(6)],
    }

    last_open = (plan.make(mine, open).years.max() else 0) + [0, 0, 0, 1][rng.below(4)]
    closed = Capacities {
      digging: closed_after(open.digging, last_open, digging_zeros),
      plant: closed_after(open.plant, last_open, plant_zeros),
    }

    expect plan.make(mine, closed, discount) succeeds
  }
}
