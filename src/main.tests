// These tests run the real main on a simulated machine. They're of the options that choose the pit,
// and of how a run fails. The helpers at the top serve all the tests that run the command.
import csv
import server/scenarios { CommandResult, read_file, run_command }
import ./worlds { section }

pub const header = "x,y,layer,tonnes,grade\n"

// Each command names its walls and its costs. The low costs are those that worlds.tests assumes.
pub const sloping = "--block-size 10x10x10 --slope 45"
pub const upright = "--block-size 10x10x10 --slope 90"
pub const low_costs = "--price 100 --mining-cost 1 --processing-cost 5"
pub const high_costs = "--price 100 --mining-cost 2 --processing-cost 10"

// These are capacities that no test's pit fills.
pub const ample = "--dig 1000 --plant 1000"

// A cross-section of equal blocks, from each column's grades.
pub fn graded(columns: [Str], tonnes: Int = 10) -> Text {
  var text: Text = header
  for x, grades in columns {
    for layer, grade in grades.words().list() {
      text.add("{x + 1},1,{layer + 1},{tonnes},{grade}\n")
    }
  }

  text
}

pub fn with_tool(scene: fn()) {
  bed = section([".......", ".999..1"]).csv()
  scenarios.run(main, autostart: false, files: [("bed.csv", bed)], scene)
}

// For a test that needs some plan, and doesn't mind which.
pub fn run_on_bed(options: Str) -> CommandResult {
  run_command("bed.csv {sloping} {low_costs} {ample} {options}")
}

pub fn expect_report(blocks: Str, options: Str, report: Str) {
  with_tool(() => {
    expect run_command("- {options}", input: blocks) == CommandResult { stdout: report }
  })
}

pub fn refusal(message: Str) -> CommandResult {
  CommandResult { exit_code: 2, stderr: "openpit: {message}\n" }
}

pub data SavedBlock { year: Int, x: Int, y: Int, layer: Int, tonnes: Int, grade: Int }

SavedBlock is csv.Csv

pub fn saved_blocks() -> List<SavedBlock> {
  csv.decode<SavedBlock>(read_file("plan.csv") else panic("it was saved"), ',')
}

test "each option that can rule the pit out does" with scenarios {
  option = each(
    "",
    "--open-edges --recovery 40",
    "--open-edges --min-grade 15.01",
    "--open-edges --protect 2..4,1",
  )
  with_tool(() => {
    expect run_on_bed(option).stdout.starts_with("No pit would make a profit")
  })
}

test "without --open-edges, the walls stay inside the grid" with scenarios {
  cells = List.filled_by(18, at => (at % 3 + 1, at / 3 % 3 + 1, at / 9 + 1))
  rows = cells.map(((x, y, layer)) => {
    grade = if layer == 2 and x == y and x < 3 { 30 } else { 0 }
    "{x},{y},{layer},100,{grade}\n"
  })

  blocks = header + rows.join("")
  options = "{sloping} {low_costs} --dig 600 --plant 100"
  expected = """
    The best pit has 6 blocks, takes 1 year and earns 1,900.00.

    Year   Dug t  Waste t  Ore t  P2O5 %    Profit  Digging used  Plant fed
    1        600      500    100   30.00  1,900.00        100.0%     100.0%
    Total    600      500    100   30.00  1,900.00

    Ore left behind           Blocks  Ore t  P2O5 %  Profit if it lay open
    too near the grid's edge       1    100   30.00               2,400.00

    Maps have x across and y up the page. A blank is air.
    3*  ore dug in year 3
    3   waste dug in year 3
    .   waste left
    #   waste left: under a protected area
    $   ore left: too costly to uncover
    -   ore left: too poor to pay for its digging
    P   ore left: under a protected area
    p   ore left: needs protected ground removed
    e   ore left: too near the grid's edge

    Layer 1: 500 t of waste and 0 t of ore dug, 0 t of ore left
    3  . 1 .
    2  1 1 1
    1  . 1 .
       1

    Layer 2: 0 t of waste and 100 t of ore dug, 100 t of ore left
    3  . . .
    2  . 1*.
    1  e . .
       1

    """
  expect_report(blocks, options, expected)
}

test "rock below --min-grade is waste, and rock at that grade is ore" with scenarios {
  blocks = graded(["6 6 30", "6 6 10"], tonnes: 100)
  options = "{upright} {low_costs} --open-edges --no-maps --dig 300 --plant 100 --min-grade 10"
  expected = """
    The best pit has 6 blocks, takes 2 years and earns 2,400.00.

    Year   Dug t  Waste t  Ore t  P2O5 %    Profit  Digging used  Plant fed
    1        300      200    100   30.00  2,200.00        100.0%     100.0%
    2        300      200    100   10.00    200.00        100.0%     100.0%
    Total    600      400    200   20.00  2,400.00

    No ore is left behind.

    """
  expect_report(blocks, options, expected)
}

test "a heavy block, a gap, a stray area and a missing folder each stop the run" with scenarios {
  (whole, with_gap) = ("{header}1,1,1,100,0\n1,1,2,100,30\n", "{header}1,1,1,100,0\n1,1,3,100,30\n")
  (blocks, options, exit_code, words) = each(
    (whole, "--plant 99", 1, "can't be finished"),
    (with_gap, "--plant 100", 2, "layer 2 is missing"),
    (whole, "--plant 100 --protect 250..300,1..1", 2, "covers none"),
    (whole, "--plant 100 --out nowhere/plan.csv", 3, "nowhere"),
  )
  with_tool(() => {
    result = run_command(
      "- {upright} {low_costs} --open-edges --no-maps --dig 300 {options}",
      input: blocks,
    )
    expect Int(result.exit_code) == exit_code and result.stdout == ""
    expect result.stderr.contains(words)
  })
}

test "a pit that can't be scheduled exits with 1" with scenarios {
  message = "openpit: the pit can't be finished: the block at x 2, y 1, layer 2 weighs 10 t, "
    + "which is more than the plant capacity from year 1 on\n"
  with_tool(() => {
    expect run_command("bed.csv {sloping} {low_costs} --open-edges --dig 30 --plant 9")
      == CommandResult { exit_code: 1, stderr: message }
  })
}

test "a pit that might be finished in some other order isn't called impossible" with scenarios {
  message =
    "openpit: no way was found to finish the pit: the block at x 2, y 1, layer 2 weighs 10 t, "
      + "which is more than the digging capacity from year 2 on\n"
  with_tool(() => {
    expect run_command("bed.csv {sloping} {low_costs} --open-edges --dig 30 --dig 0 --plant 30")
      == CommandResult { exit_code: 1, stderr: message }
  })
}

test "a bad block model is refused, with the place of the mistake" with scenarios {
  with_tool(() => {
    expect run_command("none.csv {sloping} {low_costs} {ample}")
      == refusal(`"none.csv": no such file or folder`)
    expect run_command("- {sloping} {low_costs} {ample}", input: "{header}1,1,1,5,0\n1,1,1,5,0")
      == refusal("-: the block at x 1, y 1, layer 1 is listed twice")
    expect run_command("- {sloping} {low_costs} {ample}", input: "{header}1,1,1,5,120")
      == refusal("-: grade: must be from 0 to 100, on line 2")
  })
}

test "a bad option is refused" with scenarios {
  with_tool(() => {
    expect run_command("bed.csv {sloping} {low_costs} --plant 5")
      == refusal("--dig: is required (see --help)")
    expect run_on_bed("--protect 250..300,1")
      == refusal("the protected area 250..300,1..1 covers none of the blocks")
    for option in ["--slope 30", "--dig -1", "--dig 1,000", "--protect 3", "--recovery 101"] {
      expect run_on_bed(option).exit_code == 2
    }
  })
}
