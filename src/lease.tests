import random
import server/scenarios { CommandResult, run_command }
import ./capacities { Yearly }
import ./economics { Percent }
import ./main { expect_report, graded, low_costs, upright, with_tool }
import ./plan
import ./worlds { World, random_world }

// The same capacities up to the last open year, and then none.
fn closed_after(yearly: Yearly, last_open: Int, zeros: Size) -> Yearly {
  var closed = copy yearly
  closed.grow_to(last_open, yearly[yearly.size - 1])
  closed.grow_by(zeros, 0)
  closed
}

test "closing the mine after its usual plan has finished never costs the plan" (
  seed: u64,
  discount: Percent?,
) {
  (digging_zeros, plant_zeros) = each((1, 0), (0, 1), (1, 2))
  var rng = random.new(seed)
  for _ in 0..10 {
    mine = World { ..random_world(u64(rng.below(1 << 48)), 8, 1, 6), has_open_edges: true }.mine()
    open = Capacities {
      digging: [rng.below(12), 4 + rng.below(12)],
      plant: [rng.below(8), 4 + rng.below(6)],
    }

    last_open = (plan.make(mine, open).years.max() else 0) + [0, 0, 0, 1][rng.below(4)]
    closed = Capacities {
      digging: closed_after(open.digging, last_open, digging_zeros),
      plant: closed_after(open.plant, last_open, plant_zeros),
    }

    expect plan.make(mine, closed, discount) succeeds
  }
}

// The first order that's tried takes three years to dig this, and the usual one takes two.
fn leased() -> Text { graded(["0 30 0 0", "0 30 20 30"], tonnes: 100) }

test "the digging may end as soon as the usual plan does, but no sooner" with scenarios {
  command = "- {upright} {low_costs} --open-edges --no-maps --plant 200 --dig 300"
  expected = """
    The best pit has 6 blocks, takes 2 years and earns 8,400.00.

    Year   Dug t  Waste t  Ore t  P2O5 %    Profit  Digging used  Plant fed
    1        300      100    200   25.00  3,700.00        100.0%     100.0%
    2        300      100    200   30.00  4,700.00        100.0%     100.0%
    Total    600      200    400   27.50  8,400.00

    No ore is left behind.

    """
  with_tool(() => {
    expect run_command("{command} --dig 300 --dig 0", input: leased())
      == CommandResult { stdout: expected }
    too_soon = run_command("{command} --dig 0", input: leased())
    expect too_soon.exit_code == 1 and too_soon.stdout == ""
    expect too_soon.stderr.starts_with("openpit: no way was found to finish the pit")
  })
}

test "the plant may close as soon as the usual plan ends, also with a discount" with scenarios {
  options = "{upright} {low_costs} --open-edges --no-maps "
    + "--plant 200 --plant 200 --plant 0 --dig 300 --discount 10 --yearly-cost 100"
  expected = """
    The best pit has 6 blocks, takes 2 years and earns 8,400.00.
    After a yearly cost of 100.00 it earns 8,200.00.
    At 10.00% a year it is worth 7,074.38 today. In the usual order it would be worth 7,074.38.

    Year   Dug t  Waste t  Ore t  P2O5 %    Profit  After cost  Worth today  Digging used  Plant fed
    1        300      100    200   25.00  3,700.00    3,600.00     3,272.73        100.0%     100.0%
    2        300      100    200   30.00  4,700.00    4,600.00     3,801.65        100.0%     100.0%
    Total    600      200    400   27.50  8,400.00    8,200.00     7,074.38

    Stage  From price  Blocks  Waste t  Ore t  P2O5 %    Profit  First year  Last year
    1           25.00       6      200    400   27.50  8,400.00           1          2

    No ore is left behind.

    """
  expect_report(leased(), options, expected)
}
