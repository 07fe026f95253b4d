// `--yearly-cost`, through the command.
import server/scenarios { CommandResult, read_file, run_command }
import ./main {
  expect_report, graded, high_costs, low_costs, run_on_bed, saved_blocks, sloping, upright,
  with_tool,
}
import ./units
import ./worlds { random_world }

test "a yearly cost adds a line and a column" with scenarios {
  blocks = graded(["15 0", "0 35"])
  options = "{upright} {high_costs} --open-edges --dig 20 --plant 10 --no-maps --yearly-cost 50"
  expected = """
    The best pit has 3 blocks, takes 2 years and earns 240.00.
    After a yearly cost of 50.00 it earns 140.00.

    Year   Dug t  Waste t  Ore t  P2O5 %  Profit  After cost  Digging used  Plant fed
    1         10        0     10   15.00   30.00      -20.00         50.0%     100.0%
    2         20       10     10   35.00  210.00      160.00        100.0%     100.0%
    Total     30       10     20   25.00  240.00      140.00

    No ore is left behind.

    """
  expect_report(blocks, options, expected)
}

test "with a discount, it's the amount after the cost that's discounted" with scenarios {
  blocks = graded(["15 0", "0 35"])
  options = "{upright} {high_costs} --open-edges "
    + "--dig 20 --plant 10 --no-maps --discount 10 --yearly-cost 50 --out plan.csv"
  expected = """
    The best pit has 3 blocks, takes 2 years and earns 240.00.
    After a yearly cost of 50.00 it earns 140.00.
    At 10.00% a year it is worth 128.92 today. In the usual order it would be worth 114.05.

    Year   Dug t  Waste t  Ore t  P2O5 %  Profit  After cost  Worth today  Digging used  Plant fed
    1         20       10     10   35.00  210.00      160.00       145.45        100.0%     100.0%
    2         10        0     10   15.00   30.00      -20.00       -16.53         50.0%     100.0%
    Total     30       10     20   25.00  240.00      140.00       128.92

    Stage  From price  Blocks  Waste t  Ore t  P2O5 %  Profit  First year  Last year
    1           45.00       2       10     10   35.00  210.00           1          1
    2           85.00       1        0     10   15.00   30.00           2          2

    No ore is left behind.

    """
  with_tool(() => {
    expect run_command("- {options}", input: blocks) == CommandResult { stdout: expected }
    saved = read_file("plan.csv") else panic("it was saved")
    _ = run_command(
      "- {upright} {high_costs} --open-edges --dig 20 --plant 10 --discount 10 --out free.csv",
      input: blocks,
    )
    expect read_file("free.csv") == saved
  })
}

test "idle years are charged too, and a loss still exits with 0" with scenarios {
  blocks = graded(["30 0", "20 0", "0 40"])
  options = "{upright} {high_costs} --open-edges --dig 0 --dig 10 --dig 0 --dig 10 --plant 10 "
    + "--protect 3..3,1..1 --no-maps --yearly-cost 1000.25"
  expected = """
    The best pit has 2 blocks, takes 4 years and earns 260.00.
    After a yearly cost of 1,000.25 it earns -3,741.00.

    Year   Dug t  Waste t  Ore t  P2O5 %  Profit  After cost  Digging used  Plant fed
    1          0        0      0       -    0.00   -1,000.25             -       0.0%
    2         10        0     10   30.00  180.00     -820.25        100.0%     100.0%
    3          0        0      0       -    0.00   -1,000.25             -       0.0%
    4         10        0     10   20.00   80.00     -920.25        100.0%     100.0%
    Total     20        0     20   25.00  260.00   -3,741.00

    Ore left behind         Blocks  Ore t  P2O5 %  Profit if it lay open
    under a protected area       1     10   40.00                 280.00

    """
  expect_report(blocks, options, expected)
}

test "a plan that pays before its yearly cost may not pay after it" with scenarios {
  blocks = graded(["0 30.01"])
  options = "{upright} {high_costs} --open-edges "
    + "--dig 10 --plant 10 --no-maps --discount 100 --yearly-cost 70.01"
  expected = """
    The best pit has 2 blocks, takes 2 years and earns 160.10.
    After a yearly cost of 70.01 it earns 20.08.
    At 100.00% a year it is worth -17.49 today. In the usual order it would be worth -17.49.
    At this rate the plan doesn't pay.

    Year   Dug t  Waste t  Ore t  P2O5 %  Profit  After cost  Worth today  Digging used  Plant fed
    1         10       10      0       -  -20.00      -90.01       -45.01        100.0%       0.0%
    2         10        0     10   30.01  180.10      110.09        27.52        100.0%     100.0%
    Total     20       10     10   30.01  160.10       20.08       -17.49

    Stage  From price  Blocks  Waste t  Ore t  P2O5 %  Profit  First year  Last year
    1           50.00       2       10     10   30.01  160.10           1          2

    No ore is left behind.

    """
  expect_report(blocks, options, expected)
}

test "both worths are after the cost of every year, from the first" with scenarios {
  blocks = graded(["0 26 27", "16 17 0", "0 36 37"])
  options = "{upright} {high_costs} --open-edges "
    + "--dig 0 --dig 30 --plant 20 --no-maps --discount 8 --yearly-cost 99.99"
  expected = """
    The best pit has 8 blocks, takes 4 years and earns 830.00.
    After a yearly cost of 99.99 it earns 430.04.
    At 8.00% a year it is worth 352.26 today. In the usual order it would be worth 317.55.

    Year   Dug t  Waste t  Ore t  P2O5 %  Profit  After cost  Worth today  Digging used  Plant fed
    1          0        0      0       -    0.00      -99.99       -92.58             -       0.0%
    2         30       10     20   36.50  470.00      370.01       317.22        100.0%     100.0%
    3         30       10     20   26.50  270.00      170.01       134.96        100.0%     100.0%
    4         20        0     20   16.50   90.00       -9.99        -7.34         66.7%     100.0%
    Total     80       20     60   26.50  830.00      430.04       352.26

    Stage  From price  Blocks  Waste t  Ore t  P2O5 %  Profit  First year  Last year
    1           40.00       3       10     20   36.50  470.00           2          2
    2           50.00       3       10     20   26.50  270.00           3          3
    3           75.00       2        0     20   16.50   90.00           4          4

    No ore is left behind.

    """
  expect_report(blocks, options, expected)
}

test "a yearly cost of 0 is still shown" with scenarios {
  blocks = graded(["15 0", "0 35"])
  options = "{upright} {high_costs} --open-edges "
    + "--dig 20 --plant 10 --no-maps --discount 10 --yearly-cost 0"
  expected = """
    The best pit has 3 blocks, takes 2 years and earns 240.00.
    After a yearly cost of 0.00 it earns 240.00.
    At 10.00% a year it is worth 215.70 today. In the usual order it would be worth 200.82.

    Year   Dug t  Waste t  Ore t  P2O5 %  Profit  After cost  Worth today  Digging used  Plant fed
    1         20       10     10   35.00  210.00      210.00       190.91        100.0%     100.0%
    2         10        0     10   15.00   30.00       30.00        24.79         50.0%     100.0%
    Total     30       10     20   25.00  240.00      240.00       215.70

    Stage  From price  Blocks  Waste t  Ore t  P2O5 %  Profit  First year  Last year
    1           45.00       2       10     10   35.00  210.00           1          1
    2           85.00       1        0     10   15.00   30.00           2          2

    No ore is left behind.

    """
  expect_report(blocks, options, expected)
}

test "if nothing is dug, nothing is charged" with scenarios {
  blocks = graded(["0 13"])
  options = "{upright} {high_costs} --open-edges "
    + "--dig 20 --plant 10 --no-maps --discount 10 --yearly-cost 1000000000"
  expected = """
    No pit would make a profit, so nothing is dug.

    Ore left behind        Blocks  Ore t  P2O5 %  Profit if it lay open
    too costly to uncover       1     10   13.00                  10.00

    """
  expect_report(blocks, options, expected)
}

test "a yearly cost is from 0 to a billion, with at most two decimal places" with scenarios {
  with_tool(() => {
    for cost in ["1000000000.01", "-0.01", "-5", "7.125", "$5", "ten", "1e-3", "1,000", "nan", ""] {
      result = run_on_bed("--yearly-cost={cost}")
      expect result.exit_code == 2 and result.stdout == ""
      expect result.stderr.contains("--yearly-cost")
    }

    expect run_on_bed("--yearly-cost 5 --yearly-cost 6").exit_code == 2
    expect run_on_bed("--open-edges --yearly-cost 1000000000").stdout
      .contains("After a yearly cost of 1,000,000,000.00 it earns -999,999,780.00.")
  })
}

// Stage by stage, this pit takes four years and not three. After a cost of 50, that would be worth
// only 66.20.
test "the usual order is kept where the cost of an extra year outweighs the gain" with scenarios {
  blocks = graded(["0 0 40", "0 15 15"])
  command = "- {upright} {high_costs} --open-edges --dig 20 --plant 10 --discount 10 --no-maps"
  with_tool(() => {
    expect run_command("{command} --yearly-cost 10", input: blocks).stdout.lines()[..3] == [
      "The best pit has 6 blocks, takes 4 years and earns 280.00.",
      "After a yearly cost of 10.00 it earns 240.00.",
      "At 10.00% a year it is worth 193.00 today. In the usual order it would be worth 187.83.",
    ]

    expect run_command("{command} --yearly-cost 50", input: blocks).stdout.lines()[..3] == [
      "The best pit has 6 blocks, takes 3 years and earns 280.00.",
      "After a yearly cost of 50.00 it earns 130.00.",
      "At 10.00% a year it is worth 88.36 today. In the usual order it would be worth 88.36.",
    ]
  })
}

type SmallCost = Int where 0 <= it <= 100

test "the report charges each year of the saved plan once" (seed: u64, cost: SmallCost)
    with scenarios {
  command = "- {sloping} {low_costs} --open-edges --dig 0 --dig 12 --dig 0 --dig 12 --plant 6 "
    + "--no-maps --yearly-cost {cost} {each("", "--discount 10")} -o plan.csv"
  with_tool(() => {
    report = run_command(command, input: random_world(seed, 6, 3, 4).csv()).stdout
    saved = saved_blocks()
    last_year = saved.last()?.year else return
    var amounts = List.filled(last_year, -100 * cost)
    for block in saved {
      amounts[block.year - 1] += 100 * block.tonnes * (max(block.grade - 5, 0) - 1)
    }

    expected = (amounts + [amounts.sum()]).map(amount => units.money_text(amount))
    lines = report.lines()
    first_row = (lines.find_where(line => line.starts_with("Year")) else panic("it's printed")) + 1
    expect lines[1] == "After a yearly cost of {cost}.00 it earns {expected[last_year]}."
    for at, amount in expected { expect lines[first_row + at].words().list()[6] == amount }
  })
}
