// The report, as the command prints it.
import server/scenarios { CommandResult, run_command, write_file }
import ./main {
  SavedBlock, ample, expect_report, graded, header, low_costs, run_on_bed, saved_blocks, sloping,
  upright, with_tool,
}
import ./worlds { Row, World, random_world }

test "the report has each year's tonnages, and the ore left behind" with scenarios {
  options = "{sloping} {low_costs} --open-edges --dig 30 --plant 0 --plant 20 --no-maps"
  expected = """
    The best pit has 8 blocks, takes 3 years and earns 220.00.

    Year   Dug t  Waste t  Ore t  P2O5 %  Profit  Digging used  Plant fed
    1         30       30      0       -  -30.00        100.0%          -
    2         30       10     20   15.00  170.00        100.0%     100.0%
    3         20       10     10   15.00   80.00         66.7%      50.0%
    Total     80       50     30   15.00  220.00

    Ore left behind        Blocks  Ore t  P2O5 %  Profit if it lay open
    too costly to uncover       1     10    7.00                  10.00

    """
  with_tool(() => {
    expect run_command("bed.csv {options}") == CommandResult { stdout: expected }
  })
}

test "the maps follow the tables" with scenarios {
  with_tool(() => {
    report = run_on_bed("--open-edges").stdout
    expect report.contains("10.00\n\nMaps")
    expect report.ends_with("1  . 1*1*1*. . $\n   1       5\n")
  })
}

test "ore that's too poor to dig is told from ore that's too costly to uncover" with scenarios {
  blocks = graded(["5.5 0", "0 7", "30 0"], tonnes: 100)
  options = "{upright} {low_costs} --open-edges --no-maps --dig 300 --plant 100"
  expected = """
    The best pit has 1 block, takes 1 year and earns 2,400.00.

    Year   Dug t  Waste t  Ore t  P2O5 %    Profit  Digging used  Plant fed
    1        100        0    100   30.00  2,400.00         33.3%     100.0%
    Total    100        0    100   30.00  2,400.00

    Ore left behind                  Blocks  Ore t  P2O5 %  Profit if it lay open
    too costly to uncover                 1    100    7.00                 100.00
    too poor to pay for its digging       1    100    5.50                 -50.00

    """
  expect_report(blocks, options, expected)
}

// The tonnes dug, of waste and of ore, in each line of the report that begins with a year.
fn printed_tonnes(report: Str) -> List<List<Int>> {
  report.lines().filter_map(line => {
    cells = line.words().list()
    _ = try (try cells.first()).to_int()
    cells[1..4].filter_map(cell => cell.to_int())
  })
}

test "wherever the grid begins, the plan is the same, and the table adds up its rows" (
  seed: u64,
  shift: [i16; 3],
) with scenarios {
  world = random_world(seed, 6, 5, 4)
  (dx, dy, down) = (Int(shift[0]), Int(shift[1]), Int(shift[2]))
  shifted = World {
    rows: world.rows.map(row => Row {
      ..row,
      x: row.x + dx,
      y: row.y + dy,
      layer: row.layer + down,
    }),
  }

  top = world.rows.map(row => row.layer).min() else panic("a world has rows")
  edges = if world.has_open_edges { "--open-edges" } else { "" }
  command = "- {sloping} {low_costs} {edges} --dig 12 --plant 0 --plant 6 --no-maps -o plan.csv"
  with_tool(() => {
    report = run_command("{command} --protect=1..2,4", input: world.csv()).stdout
    renumbered = report.replace("layers {top} to 4.", "layers {top + down} to {4 + down}.")
    saved = saved_blocks()
    expect run_command("{command} --protect={1 + dx}..{2 + dx},{4 + dy}", input: shifted.csv())
      == CommandResult { stdout: renumbered }
    expect saved_blocks() == saved.map(block => {
      SavedBlock { ..block, x: block.x + dx, y: block.y + dy, layer: block.layer + down }
    })

    expect printed_tonnes(report) == List.filled_by(saved.last()?.year else 0, earlier => {
      blocks = saved.filter(block => block.year == earlier + 1)
      waste = blocks.sum(block => if block.grade > 5 { 0 } else { block.tonnes })
      dug = blocks.sum(block => block.tonnes)
      copy [dug, waste, dug - waste][..]
    })
  })
}

test "the report says how many missing blocks were taken for air" with scenarios {
  blocks = "{header}1,1,1002,100,30\n2,1,1002,100,0\n3,1,1002,100,0\n"
    + "1,1,1001,100,0\n2,1,1001,0,0\n1,1,1000,100,0\n"
  options = "--dig 300 --plant 100 --discount 10 --yearly-cost 100 --out plan.csv"
  expected = """
    The best pit has 3 blocks, takes 1 year and earns 2,200.00.
    After a yearly cost of 100.00 it earns 2,100.00.
    At 10.00% a year it is worth 1,909.09 today. In the usual order it would be worth 1,909.09.
    Rows read: 6, in layers 1000 to 1002. Missing blocks taken for air: 3.

    Year   Dug t  Waste t  Ore t  P2O5 %    Profit  After cost  Worth today  Digging used  Plant fed
    1        300      200    100   30.00  2,200.00    2,100.00     1,909.09        100.0%     100.0%
    Total    300      200    100   30.00  2,200.00    2,100.00     1,909.09

    Stage  From price  Blocks  Waste t  Ore t  P2O5 %    Profit  First year  Last year
    1           30.00       3      200    100   30.00  2,200.00           1          1

    No ore is left behind.

    """
  with_tool(() => {
    write_file("plan.csv", "year,x,y,layer,kind,tonnes,grade,profit\n1,1,1,1,ore,100,30,2400.00\n")
    expect run_command("- {upright} {low_costs} --open-edges --no-maps {options}", input: blocks)
      == CommandResult { stdout: expected }
  })
}

test "the missing blocks are counted even if nothing is dug" with scenarios {
  blocks = "{header}1,1,-1,100,0\n1,1,0,100,0\n2,1,0,100,0\n"
  options = "{upright} {low_costs} --open-edges --no-maps --dig 200 --plant 200"
  expected = """
    No pit would make a profit, so nothing is dug.
    Rows read: 3, in layers -1 to 0. Missing blocks taken for air: 1.

    No ore is left behind.

    """
  with_tool(() => {
    write_file("plan.csv", "year,x,y,layer,kind,tonnes,grade,profit,stage\n")
    expect run_command("- {options} --out plan.csv", input: blocks)
      == CommandResult { stdout: expected }
  })
}

test "wherever a file is cut, it's refused or the report counts the gaps between its layers" (
  seed: u64,
  lost: u8,
) with scenarios {
  from_bottom = random_world(seed, 4, 3, 4).rows.sorted_by(row => -row.layer)
  rows = copy from_bottom[..from_bottom.size - Int(lost) % from_bottom.size]
  (top, bottom) = (rows[rows.size - 1].layer, rows[0].layer)
  columns = Set.of(rows.map(row => (row.x, row.y)))
  gaps = columns.keys().sum(column => {
    bottom - top + 1 - rows.count(row => (row.x, row.y) == column)
  })

  note =
    "Rows read: {rows.size}, in layers {top} to {bottom}. Missing blocks taken for air: {gaps}."
  options = each("", "--discount 100 --yearly-cost 1000")
  with_tool(() => {
    result = run_command(
      "- {sloping} {low_costs} {ample} --open-edges {options}",
      input: World { rows }.csv(),
    )
    if result.stderr.contains("is missing") { return }
    expect result.exit_code == 0 and result.stdout.count("Rows read") == min(gaps, 1)
    expect result.stdout.cut_text("\n\n").0.ends_with("\n{note}") == (gaps > 0)
  })
}
