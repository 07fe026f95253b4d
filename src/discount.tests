// `--discount`, through the command.
import csv
import server/scenarios { read_file, run_command }
import ./main {
  expect_report, graded, high_costs, low_costs, run_on_bed, sloping, upright, with_tool,
}
import ./worlds { random_world }

test "the richer stage goes first, and the report says what that gains" with scenarios {
  blocks = graded(["15 0", "0 35"])
  options = "{upright} {high_costs} --open-edges --dig 20 --plant 10 --discount 10"
  expected = """
    The best pit has 3 blocks, takes 2 years and earns 240.00.
    At 10.00% a year it is worth 215.70 today. In the usual order it would be worth 200.82.

    Year   Dug t  Waste t  Ore t  P2O5 %  Profit  Worth today  Digging used  Plant fed
    1         20       10     10   35.00  210.00       190.91        100.0%     100.0%
    2         10        0     10   15.00   30.00        24.79         50.0%     100.0%
    Total     30       10     20   25.00  240.00       215.70

    Stage  From price  Blocks  Waste t  Ore t  P2O5 %  Profit  First year  Last year
    1           45.00       2       10     10   35.00  210.00           1          1
    2           85.00       1        0     10   15.00   30.00           2          2

    No ore is left behind.

    Maps have x across and y up the page. A blank is air.
    3*  ore dug in year 3
    3   waste dug in year 3
    .   waste left
    #   waste left: under a protected area
    $   ore left: too costly to uncover
    -   ore left: too poor to pay for its digging
    P   ore left: under a protected area
    p   ore left: needs protected ground removed
    e   ore left: too near the grid's edge

    Layer 1: 10 t of waste and 10 t of ore dug, 0 t of ore left
    1  2*1
       1

    Layer 2: 0 t of waste and 10 t of ore dug, 0 t of ore left
    1  . 1*
       1

    """
  expect_report(blocks, options, expected)
}

test "at 0% nothing is worth more, so the usual order is kept" with scenarios {
  blocks = graded(["15 0", "0 35"])
  options = "{upright} {high_costs} --open-edges --dig 20 --plant 10 --discount 0 --no-maps"
  expected = """
    The best pit has 3 blocks, takes 2 years and earns 240.00.
    At 0.00% a year it is worth 240.00 today. In the usual order it would be worth 240.00.

    Year   Dug t  Waste t  Ore t  P2O5 %  Profit  Worth today  Digging used  Plant fed
    1         10        0     10   15.00   30.00        30.00         50.0%     100.0%
    2         20       10     10   35.00  210.00       210.00        100.0%     100.0%
    Total     30       10     20   25.00  240.00       240.00

    Stage  From price  Blocks  Waste t  Ore t  P2O5 %  Profit  First year  Last year
    1           45.00       2       10     10   35.00  210.00           2          2
    2           85.00       1        0     10   15.00   30.00           1          1

    No ore is left behind.

    """
  expect_report(blocks, options, expected)
}

test "the usual order is kept where stage by stage would be worth less" with scenarios {
  blocks = graded(["20 0 0 0 0", "0 0 0 0 40"])
  options = "{upright} {high_costs} --open-edges --dig 10 --plant 10 --discount 25 --no-maps"
  expected = """
    The best pit has 6 blocks, takes 6 years and earns 280.00.
    At 25.00% a year it is worth 99.62 today. In the usual order it would be worth 99.62.

    Year   Dug t  Waste t  Ore t  P2O5 %  Profit  Worth today  Digging used  Plant fed
    1         10        0     10   20.00   80.00        64.00        100.0%     100.0%
    2         10       10      0       -  -20.00       -12.80        100.0%       0.0%
    3         10       10      0       -  -20.00       -10.24        100.0%       0.0%
    4         10       10      0       -  -20.00        -8.19        100.0%       0.0%
    5         10       10      0       -  -20.00        -6.55        100.0%       0.0%
    6         10        0     10   40.00  280.00        73.40        100.0%     100.0%
    Total     60       40     20   30.00  280.00        99.62

    Stage  From price  Blocks  Waste t  Ore t  P2O5 %  Profit  First year  Last year
    1           55.00       5       40     10   40.00  200.00           2          6
    2           65.00       1        0     10   20.00   80.00           1          1

    No ore is left behind.

    """
  expect_report(blocks, options, expected)
}

test "a plan can be worth less than nothing today" with scenarios {
  blocks = graded(["0 0 0 20.008"])
  options = "{upright} {high_costs} --open-edges --dig 10 --plant 10 --discount 100 --no-maps"
  expected = """
    The best pit has 4 blocks, takes 4 years and earns 20.08.
    At 100.00% a year it is worth -12.49 today. In the usual order it would be worth -12.49.
    At this rate the plan doesn't pay.

    Year   Dug t  Waste t  Ore t  P2O5 %  Profit  Worth today  Digging used  Plant fed
    1         10       10      0       -  -20.00       -10.00        100.0%       0.0%
    2         10       10      0       -  -20.00        -5.00        100.0%       0.0%
    3         10       10      0       -  -20.00        -2.50        100.0%       0.0%
    4         10        0     10   20.01   80.08         5.01        100.0%     100.0%
    Total     40       30     10   20.01   20.08       -12.49

    Stage  From price  Blocks  Waste t  Ore t  P2O5 %  Profit  First year  Last year
    1           90.00       4       30     10   20.01   20.08           1          4

    No ore is left behind.

    """
  expect_report(blocks, options, expected)
}

test "stages go by all the other options, and an idle year is discounted too" with scenarios {
  blocks = graded(["0 30", "0 30", "14 0", "0 0", "0 0", "0 38", "0 0", "0 0", "19 0"])
  options = "{sloping} --price 133.33 --mining-cost 2 --processing-cost 10 --recovery 80 "
    + "--open-edges --dig 0 --dig 40 --plant 0 --plant 10 --protect 1..1,1..1 --discount 12.5 "
    + "--no-maps"
  expected = """
    The best pit has 6 blocks, takes 4 years and earns 337.31.
    At 12.50% a year it is worth 254.39 today. In the usual order it would be worth 226.58.

    Year   Dug t  Waste t  Ore t  P2O5 %  Profit  Worth today  Digging used  Plant fed
    1          0        0      0       -    0.00         0.00             -          -
    2         40       30     10   38.00  225.32       178.03        100.0%     100.0%
    3         10        0     10   19.00   82.66        58.05         25.0%     100.0%
    4         10        0     10   14.00   29.33        18.31         25.0%     100.0%
    Total     60       30     30   23.67  337.31       254.39

    Stage  From price  Blocks  Waste t  Ore t  P2O5 %  Profit  First year  Last year
    1           59.99       4       30     10   38.00  225.32           2          2
    2           79.99       1        0     10   19.00   82.66           3          3
    3          113.33       1        0     10   14.00   29.33           4          4

    Ore left behind                 Blocks  Ore t  P2O5 %  Profit if it lay open
    under a protected area               1     10   30.00                 199.99
    needs protected ground removed       1     10   30.00                 199.99

    """
  expect_report(blocks, options, expected)
}

test "the plant stays full from one stage to the next" with scenarios {
  blocks = graded(["0 26 27", "16 17 0", "0 36 37"])
  options = "{upright} {high_costs} --open-edges --dig 30 --plant 20 --discount 8 --no-maps"
  expected = """
    The best pit has 8 blocks, takes 3 years and earns 830.00.
    At 8.00% a year it is worth 738.11 today. In the usual order it would be worth 700.61.

    Year   Dug t  Waste t  Ore t  P2O5 %  Profit  Worth today  Digging used  Plant fed
    1         30       10     20   36.50  470.00       435.19        100.0%     100.0%
    2         30       10     20   26.50  270.00       231.48        100.0%     100.0%
    3         20        0     20   16.50   90.00        71.44         66.7%     100.0%
    Total     80       20     60   26.50  830.00       738.11

    Stage  From price  Blocks  Waste t  Ore t  P2O5 %  Profit  First year  Last year
    1           40.00       3       10     20   36.50  470.00           1          1
    2           50.00       3       10     20   26.50  270.00           2          2
    3           75.00       2        0     20   16.50   90.00           3          3

    No ore is left behind.

    """
  expect_report(blocks, options, expected)
}

test "if nothing is dug, a discount doesn't change the report" with scenarios {
  blocks = graded(["0 13"])
  options = "{upright} {high_costs} --open-edges --dig 20 --plant 10 --discount 10 --no-maps"
  expected = """
    No pit would make a profit, so nothing is dug.

    Ore left behind        Blocks  Ore t  P2O5 %  Profit if it lay open
    too costly to uncover       1     10   13.00                  10.00

    """
  expect_report(blocks, options, expected)
}

test "with a discount, the saved order gives each block's stage, also when nothing is dug"
    with scenarios {
  command = "- {upright} {high_costs} --open-edges --dig 20 --plant 10 --discount 10 --out plan.csv"
  columns = "year,x,y,layer,kind,tonnes,grade,profit,stage\n"
  with_tool(() => {
    expect run_command(command, input: graded(["15 0", "0 35"])).exit_code == 0
    expect read_file("plan.csv")
      == columns
        + "1,2,1,1,waste,10,0,-20.00,1\n"
        + "1,2,1,2,ore,10,35,230.00,1\n"
        + "2,1,1,1,ore,10,15,30.00,2\n"

    expect run_command(command, input: graded(["0 13"])).exit_code == 0
    expect read_file("plan.csv") == columns
  })
}

data StagedBlock { year: Int, tonnes: Int, grade: Int, stage: Int }

StagedBlock is csv.Csv

test "the table of stages adds up the saved plan's rows" (seed: u64) with scenarios {
  command = "- {sloping} {low_costs} --open-edges "
    + "--dig 12 --plant 6 --discount 10 --no-maps -o plan.csv"
  with_tool(() => {
    lines = run_command(command, input: random_world(seed, 6, 5, 4).csv()).stdout
      .lines()
      .map(line => "{line}")
    saved = csv.decode<StagedBlock>(read_file("plan.csv") else panic("it was saved"), ',')
    heading = lines.find_where(line => line.starts_with("Stage"))
    expect (heading is none) == saved.is_empty()

    by_stage = saved.group_by(block => block.stage)
    first_row = (heading else return) + 1
    expect lines[first_row + by_stage.size] == ""
    for stage, blocks in by_stage {
      waste = blocks.sum(block => if block.grade > 5 { 0 } else { block.tonnes })
      ore = blocks.sum(block => block.tonnes) - waste
      cells = lines[first_row + stage - 1].words().list()
      expect [0, 2, 3, 4, 7, 8].map(at => cells[at]).join(" ")
        == "{stage} {blocks.size} {waste} {ore} {blocks[0].year} {blocks[blocks.size - 1].year}"
    }
  })
}

test "a discount is from 0 to 100, with at most two decimal places" with scenarios {
  with_tool(() => {
    for rate in ["100.01", "-0.01", "-5", "7.125", "10%", "ten", "1e-3", "1,5", "nan", ""] {
      result = run_on_bed("--discount={rate}")
      expect result.exit_code == 2 and result.stdout == "" and result.stderr.contains("--discount")
    }

    expect run_on_bed("--discount 5 --discount 6").exit_code == 2
    expect run_on_bed("--open-edges --discount 0.01").stdout.contains("At 0.01% a")
  })
}

test "a discount doesn't change how a run fails" with scenarios {
  capacities = each("--dig 30 --plant 9", "--dig 30 --dig 0 --plant 30")
  command = "bed.csv {sloping} {low_costs} --open-edges {capacities}"
  with_tool(() => {
    expect run_command("{command} --discount 10") == run_command(command)
  })
}
