// These tests run the real main on a simulated machine.
import csv
import random
import server/scenarios { CommandResult, check_all_or_nothing, read_file, run_command, write_file }
import ./worlds { Row, random_world, section }
import ./units

const header = "x,y,layer,tonnes,grade\n"

// Each command names its walls and its costs. The low costs are those that worlds.tests assumes.
const sloping = "--block-size 10x10x10 --slope 45"
const upright = "--block-size 10x10x10 --slope 90"
const low_costs = "--price 100 --mining-cost 1 --processing-cost 5"
const high_costs = "--price 100 --mining-cost 2 --processing-cost 10"

// These are capacities that no test's pit fills.
const ample = "--dig 1000 --plant 1000"

fn with_tool(scene: fn()) {
  bed = section([".......", ".999..1"]).csv()
  scenarios.run(main, autostart: false, files: [("bed.csv", bed)], scene)
}

// For a test that needs some plan, and doesn't mind which.
fn run_on_bed(options: Str) -> CommandResult {
  run_command("bed.csv {sloping} {low_costs} {ample} {options}")
}

fn expect_report(blocks: Str, options: Str, report: Str) {
  with_tool(() => {
    expect run_command("- {options}", input: blocks) == CommandResult { stdout: report }
  })
}

fn refusal(message: Str) -> CommandResult {
  CommandResult { exit_code: 2, stderr: "openpit: {message}\n" }
}

test "it prints each year's tonnages, and the ore left behind" with scenarios {
  options = "{sloping} {low_costs} --open-edges --dig 30 --plant 0 --plant 20 --no-maps"
  expected = """
    The best pit has 8 blocks, takes 3 years and earns 220.00.

    Year   Dug t  Waste t  Ore t  P2O5 %  Profit  Digging used  Plant fed
    1         30       30      0       -  -30.00        100.0%          -
    2         30       10     20   15.00  170.00        100.0%     100.0%
    3         20       10     10   15.00   80.00         66.7%      50.0%
    Total     80       50     30   15.00  220.00

    Ore left behind        Blocks  Ore t  P2O5 %  Profit if it lay open
    too costly to uncover       1     10    7.00                  10.00

    """
  with_tool(() => {
    expect run_command("bed.csv {options}") == CommandResult { stdout: expected }
  })
}

test "the plant gets the ore that the first year uncovers" with scenarios {
  grades = [0, 0, 0, 25, 0, 25, 0, 25, 30]
  rows = List.filled_by(9, at => "{at % 3 + 1},1,{at / 3 + 1},10,{grades[at]}\n")
  options = "{sloping} --price 200 --mining-cost 2 --processing-cost 10 "
    + "--dig 30 --plant 30 --open-edges --no-maps"
  expected = """
    The best pit has 8 blocks, takes 3 years and earns 1,540.00.

    Year   Dug t  Waste t  Ore t  P2O5 %    Profit  Digging used  Plant fed
    1         30       20     10   25.00    340.00        100.0%      33.3%
    2         20       10     10   25.00    360.00         66.7%      33.3%
    3         30       10     20   27.50    840.00        100.0%      66.7%
    Total     80       40     40   26.25  1,540.00

    No ore is left behind.

    """
  expect_report(header + rows.join(""), options, expected)
}

test "the maps follow the tables" with scenarios {
  with_tool(() => {
    report = run_on_bed("--open-edges").stdout
    expect report.contains("10.00\n\nMaps")
    expect report.ends_with("1  . 1*1*1*. . $\n   1       5\n")
  })
}

test "each option that can rule the pit out does" with scenarios {
  option = each(
    "",
    "--open-edges --recovery 40",
    "--open-edges --min-grade 15.01",
    "--open-edges --protect 2..4,1",
  )
  with_tool(() => {
    expect run_on_bed("{option}").stdout.starts_with("No pit would make a profit")
  })
}

test "without --open-edges, the walls stay inside the grid" with scenarios {
  cells = List.filled_by(18, at => (at % 3 + 1, at / 3 % 3 + 1, at / 9 + 1))
  rows = cells.map(((x, y, layer)) => {
    grade = if layer == 2 and x == y and x < 3 { 30 } else { 0 }
    "{x},{y},{layer},100,{grade}\n"
  })

  blocks = header + rows.join("")
  options = "{sloping} {low_costs} --dig 600 --plant 100"
  expected = """
    The best pit has 6 blocks, takes 1 year and earns 1,900.00.

    Year   Dug t  Waste t  Ore t  P2O5 %    Profit  Digging used  Plant fed
    1        600      500    100   30.00  1,900.00        100.0%     100.0%
    Total    600      500    100   30.00  1,900.00

    Ore left behind           Blocks  Ore t  P2O5 %  Profit if it lay open
    too near the grid's edge       1    100   30.00               2,400.00

    Maps have x across and y up the page. A blank is air.
    3*  ore dug in year 3
    3   waste dug in year 3
    .   waste left
    #   waste left: under a protected area
    $   ore left: too costly to uncover
    -   ore left: too poor to pay for its digging
    P   ore left: under a protected area
    p   ore left: needs protected ground removed
    e   ore left: too near the grid's edge

    Layer 1: 500 t of waste and 0 t of ore dug, 0 t of ore left
    3  . 1 .
    2  1 1 1
    1  . 1 .
       1

    Layer 2: 0 t of waste and 100 t of ore dug, 100 t of ore left
    3  . . .
    2  . 1*.
    1  e . .
       1

    """
  expect_report(blocks, options, expected)
}

test "rock below --min-grade is waste, and rock at that grade is ore" with scenarios {
  blocks = graded(["6 6 30", "6 6 10"], tonnes: 100)
  options = "{upright} {low_costs} --open-edges --no-maps --dig 300 --plant 100 --min-grade 10"
  expected = """
    The best pit has 6 blocks, takes 2 years and earns 2,400.00.

    Year   Dug t  Waste t  Ore t  P2O5 %    Profit  Digging used  Plant fed
    1        300      200    100   30.00  2,200.00        100.0%     100.0%
    2        300      200    100   10.00    200.00        100.0%     100.0%
    Total    600      400    200   20.00  2,400.00

    No ore is left behind.

    """
  expect_report(blocks, options, expected)
}

test "ore that's too poor to dig is told from ore that's too costly to uncover" with scenarios {
  blocks = graded(["5.5 0", "0 7", "30 0"], tonnes: 100)
  options = "{upright} {low_costs} --open-edges --no-maps --dig 300 --plant 100"
  expected = """
    The best pit has 1 block, takes 1 year and earns 2,400.00.

    Year   Dug t  Waste t  Ore t  P2O5 %    Profit  Digging used  Plant fed
    1        100        0    100   30.00  2,400.00         33.3%     100.0%
    Total    100        0    100   30.00  2,400.00

    Ore left behind                  Blocks  Ore t  P2O5 %  Profit if it lay open
    too costly to uncover                 1    100    7.00                 100.00
    too poor to pay for its digging       1    100    5.50                 -50.00

    """
  expect_report(blocks, options, expected)
}

test "a heavy block, a gap, a stray area and a missing folder each stop the run" with scenarios {
  (whole, with_gap) = ("{header}1,1,1,100,0\n1,1,2,100,30\n", "{header}1,1,1,100,0\n1,1,3,100,30\n")
  (blocks, options, exit_code, words) = each(
    (whole, "--plant 99", 1, "can't be finished"),
    (with_gap, "--plant 100", 2, "layer 2 is missing"),
    (whole, "--plant 100 --protect 250..300,1..1", 2, "covers none"),
    (whole, "--plant 100 --out nowhere/plan.csv", 3, "nowhere"),
  )
  with_tool(() => {
    result = run_command(
      "- {upright} {low_costs} --open-edges --no-maps --dig 300 {options}",
      input: blocks,
    )
    expect Int(result.exit_code) == exit_code and result.stdout == ""
    expect result.stderr.contains(words)
  })
}

test "a pit that can't be scheduled exits with 1" with scenarios {
  message = "openpit: the pit can't be finished: the block at x 2, y 1, layer 2 weighs 10 t, "
    + "which is more than the plant capacity from year 1 on\n"
  with_tool(() => {
    expect run_command("bed.csv {sloping} {low_costs} --open-edges --dig 30 --plant 9")
      == CommandResult { exit_code: 1, stderr: message }
  })
}

test "a pit that might be finished in some other order isn't called impossible" with scenarios {
  message =
    "openpit: no way was found to finish the pit: the block at x 2, y 1, layer 2 weighs 10 t, "
      + "which is more than the digging capacity from year 2 on\n"
  with_tool(() => {
    expect run_command("bed.csv {sloping} {low_costs} --open-edges --dig 30 --dig 0 --plant 30")
      == CommandResult { exit_code: 1, stderr: message }
  })
}

test "a bad block model is refused, with the place of the mistake" with scenarios {
  with_tool(() => {
    expect run_command("none.csv {sloping} {low_costs} {ample}")
      == refusal(`"none.csv": no such file or folder`)
    expect run_command("- {sloping} {low_costs} {ample}", input: "{header}1,1,1,5,0\n1,1,1,5,0")
      == refusal("-: the block at x 1, y 1, layer 1 is listed twice")
    expect run_command("- {sloping} {low_costs} {ample}", input: "{header}1,1,1,5,120")
      == refusal("-: grade: must be from 0 to 100, on line 2")
  })
}

test "a bad option is refused" with scenarios {
  with_tool(() => {
    expect run_command("bed.csv {sloping} {low_costs} --plant 5")
      == refusal("--dig: is required (see --help)")
    expect run_on_bed("--protect 250..300,1")
      == refusal("the protected area 250..300,1..1 covers none of the blocks")
    for option in ["--slope 30", "--dig -1", "--dig 1,000", "--protect 3", "--recovery 101"] {
      expect run_on_bed("{option}").exit_code == 2
    }
  })
}

test "--out saves exact numbers, in the block model's coordinates" with scenarios {
  with_tool(() => {
    blocks = "{header}-4,70,0,10.125,0.5\n-4,70,1,0,0\n-4,70,2,20,30.25\n"
    command = "- {sloping} {low_costs} {ample} --open-edges -o plan.csv"
    expect run_command(command, input: blocks).exit_code == 0
    expect read_file("plan.csv")
      == "year,x,y,layer,kind,tonnes,grade,profit\n"
        + "1,-4,70,0,waste,10.125,0.5,-10.13\n"
        + "1,-4,70,2,ore,20,30.25,485.00\n"
  })
}

test "--out never replaces the block model, and a failure to save exits with 3" with scenarios {
  with_tool(() => {
    expect run_on_bed("-o ./bed.csv") == refusal("--out would overwrite the block model")
    expect run_on_bed("-o nowhere/plan.csv").exit_code == 3
  })
}

test "--out doesn't replace a block model that comes on standard input" with scenarios {
  with_tool(() => {
    bed = read_file("bed.csv") else panic("every test has it")
    expect run_command("- {sloping} {low_costs} {ample} -o bed.csv", input: bed)
      == refusal("--out would overwrite the block model")
    expect read_file("bed.csv") == bed
  })
}

test "however the block model arrives, --out replaces any file but one that holds it" (seed: u64)
    with scenarios {
  blocks = random_world(seed, 3, 2, 3).csv()
  same_size = blocks.upper_ascii()
  (input, out) = (each("-", "model.csv", "copy.csv"), each("model.csv", "./copy.csv", "other.csv"))
  with_tool(() => {
    write_file("model.csv", blocks)
    write_file("copy.csv", blocks)
    write_file("other.csv", same_size)
    result = run_command("{input} {sloping} {low_costs} {ample} -o {out}", input: blocks)
    expect read_file("model.csv") == blocks and read_file("copy.csv") == blocks
    expect result.exit_code == if out == "other.csv" { 0 } else { 2 }
    expect (read_file("other.csv") == same_size) == (out != "other.csv")
  })
}

test "--out doesn't replace a block model that was filtered on its way in" with scenarios {
  model = "\u{feff}grade,\"x\", y ,layer,tonnes,year\n30,1,1,1,100,2019\n20,2,1,1,100,2021\n"
  options = "{upright} {low_costs} --open-edges --no-maps --dig 200 --plant 200"
  expected = """
    The best pit has 2 blocks, takes 1 year and earns 3,800.00.

    Year   Dug t  Waste t  Ore t  P2O5 %    Profit  Digging used  Plant fed
    1        200        0    200   25.00  3,800.00        100.0%     100.0%
    Total    200        0    200   25.00  3,800.00

    No ore is left behind.

    """
  with_tool(() => {
    write_file("model.csv", model)
    expect run_command("- {options} --out model.csv", input: "{header}1,1,1,100,30\n")
      == refusal("--out would overwrite a block model")
    expect read_file("model.csv") == model
    expect run_command("model.csv {options}") == CommandResult { stdout: expected }
  })
}

const model_columns: List<Text> = ["x", "y", "layer", "tonnes", "grade"]

// A file of one block. Its columns come in any order and spelling, and one may be misnamed.
fn odd_model(edit rng: random.Rng) -> Text {
  extras: List<Text> = ["year", "kind", "profit", "", "\"a,\nb\"", "n".repeat(5000)]
  var names = model_columns.map(name => {
    [name, "\"{name}\"", " {name}\t", "\" {name}\""][rng.below(4)]
  })

  if rng.below(4) == 0 { names[rng.below(5)] = ["X", "layers", ""][rng.below(3)] }
  names.append(extras.filter(_ => rng.below(3) == 0))
  rng.shuffle(edit names)
  (start, end) = (["", "\u{feff}", "\n\r\n"][rng.below(3)], ["\n", "\r\n"][rng.below(2)])
  "{start}{names.join(",")}{end}{names.map(_ => "1").join(",")}{end}"
}

test "--out spares a file just when the program could plan from it" (seed: u64) with scenarios {
  var rng = random.new(seed)
  text = odd_model(edit rng)
  input = each("-", "bed.csv")
  with_tool(() => {
    write_file("other.csv", text)
    is_model = run_command("other.csv {sloping} {low_costs} {ample}").exit_code == 0
    result =
      run_command("{input} {sloping} {low_costs} {ample} -o other.csv", input: graded(["0 30"]))
    expect result.exit_code == if is_model { 2 } else { 0 }
    expect (read_file("other.csv") == text) == is_model
  })
}

test "a saved order is replaced, but not one whose header has been changed" with scenarios {
  columns = "year,x,y,layer,kind,tonnes,grade,profit"
  (text, exit_code) = each(
    ("{columns}\n1,1,1,1,ore,100,30,2400.00\n", 0),
    ("{columns},stage\n", 0),
    ("{columns}", 0),
    ("", 0),
    ("{columns},owner\n", 2),
    ("{columns}\r\n", 2),
    ("\u{feff}{columns}\n", 2),
  )
  with_tool(() => {
    write_file("plan.csv", text)
    expect Int(run_on_bed("-o plan.csv").exit_code) == exit_code
    expect (read_file("plan.csv") == text) == (exit_code == 2)
  })
}

test "a saved order that a spreadsheet has saved again counts as a block model" with scenarios {
  resaved = "year,x,y,layer,kind,tonnes,grade,profit\r\n1,1,1,1,ore,100,30,2400.00\r\n"
  command = "- {upright} {low_costs} --open-edges --no-maps --dig 300 --plant 100 --out plan.csv"
  with_tool(() => {
    write_file("plan.csv", resaved)
    expect run_command(command, input: graded(["0 30"], tonnes: 100))
      == refusal("--out would overwrite a block model")
    expect read_file("plan.csv") == resaved
  })
}

test "a block model is spared even if it's damaged, empty or not UTF-8" with scenarios {
  rest = each("", "\n1,\"2\n", ",caf")
  with_tool(() => {
    write_file("old.csv", concat([header.trim(), rest, if rest == "" { [] } else { [0xe9] }]))
    expect run_on_bed("-o old.csv") == refusal("--out would overwrite a block model")
  })
}

test "whatever fails, the saved plan is the old one or the new one" with scenarios {
  with_tool(() => {
    write_file("plan.csv", "an earlier plan")
    check_all_or_nothing("bed.csv {sloping} {low_costs} {ample} --open-edges -o plan.csv")
  })
}

data SavedBlock { year: Int, x: Int, y: Int, layer: Int, tonnes: Int, grade: Int }

SavedBlock is csv.Csv

fn saved_blocks() -> List<SavedBlock> {
  csv.decode<SavedBlock>(read_file("plan.csv") else panic("it was saved"), ',')
}

test "the saved plan can be dug row by row, and digs no block twice" (seed: u64) with scenarios {
  world = worlds.World {
    ..random_world(seed, 6, 5, 4),
    angle: 45,
    block_length: 10,
    protected: [(2, 2)],
  }

  with_tool(() => {
    command = "- {sloping} {low_costs} --open-edges --protect 2,2 --dig 20 --plant 9 -o plan.csv"
    expect run_command(command, input: world.csv()).exit_code == 0
    saved = saved_blocks()
    expect saved.map(block => block.year).is_sorted()

    var left = world.rock()
    for block in saved {
      row = Row {
        x: block.x,
        y: block.y,
        layer: block.layer,
        tonnes: block.tonnes,
        percent: block.grade,
      }

      expect left.has(row) and (row.x, row.y) != (2, 2)
      expect not left.any(upper => world.is_above(upper, row))
      left.retain(other => other != row)
    }

    for _, blocks in saved.group_by(block => block.year) {
      expect blocks.sum(block => block.tonnes) <= 20
    }
  })
}

// The tonnes dug, of waste and of ore, in each line of the report that begins with a year.
fn printed_tonnes(report: Str) -> List<List<Int>> {
  report.lines().filter_map(line => {
    cells = line.words().list()
    _ = try (try cells.first()).to_int()
    cells[1..4].filter_map(cell => cell.to_int())
  })
}

test "wherever the grid begins, the plan is the same, and the table adds up its rows" (
  seed: u64,
  shift: [i16; 3],
) with scenarios {
  world = random_world(seed, 6, 5, 4)
  (dx, dy, down) = (Int(shift[0]), Int(shift[1]), Int(shift[2]))
  shifted = worlds.World {
    rows: world.rows.map(row => Row {
      ..row,
      x: row.x + dx,
      y: row.y + dy,
      layer: row.layer + down,
    }),
  }

  top = world.rows.map(row => row.layer).min() else panic("a world has rows")
  edges = if world.has_open_edges { "--open-edges" } else { "" }
  command = "- {sloping} {low_costs} {edges} --dig 12 --plant 0 --plant 6 --no-maps -o plan.csv"
  with_tool(() => {
    report = run_command("{command} --protect=1..2,4", input: world.csv()).stdout
    renumbered = report.replace("layers {top} to 4.", "layers {top + down} to {4 + down}.")
    saved = saved_blocks()
    expect run_command("{command} --protect={1 + dx}..{2 + dx},{4 + dy}", input: shifted.csv())
      == CommandResult { stdout: renumbered }
    expect saved_blocks() == saved.map(block => {
      SavedBlock { ..block, x: block.x + dx, y: block.y + dy, layer: block.layer + down }
    })

    expect printed_tonnes(report) == List.filled_by(saved.last()?.year else 0, earlier => {
      blocks = saved.filter(block => block.year == earlier + 1)
      waste = blocks.sum(block => if block.grade > 5 { 0 } else { block.tonnes })
      dug = blocks.sum(block => block.tonnes)
      copy [dug, waste, dug - waste][..]
    })
  })
}

// A cross-section of equal blocks, from each column's grades.
fn graded(columns: [Str], tonnes: Int = 10) -> Text {
  var text: Text = header
  for x, grades in columns {
    for layer, grade in grades.words().list() {
      text.add("{x + 1},1,{layer + 1},{tonnes},{grade}\n")
    }
  }

  text
}

test "the richer stage goes first, and the report says what that gains" with scenarios {
  blocks = graded(["15 0", "0 35"])
  options = "{upright} {high_costs} --open-edges --dig 20 --plant 10 --discount 10"
  expected = """
    The best pit has 3 blocks, takes 2 years and earns 240.00.
    At 10.00% a year it is worth 215.70 today. In the usual order it would be worth 200.82.

    Year   Dug t  Waste t  Ore t  P2O5 %  Profit  Worth today  Digging used  Plant fed
    1         20       10     10   35.00  210.00       190.91        100.0%     100.0%
    2         10        0     10   15.00   30.00        24.79         50.0%     100.0%
    Total     30       10     20   25.00  240.00       215.70

    Stage  From price  Blocks  Waste t  Ore t  P2O5 %  Profit  First year  Last year
    1           45.00       2       10     10   35.00  210.00           1          1
    2           85.00       1        0     10   15.00   30.00           2          2

    No ore is left behind.

    Maps have x across and y up the page. A blank is air.
    3*  ore dug in year 3
    3   waste dug in year 3
    .   waste left
    #   waste left: under a protected area
    $   ore left: too costly to uncover
    -   ore left: too poor to pay for its digging
    P   ore left: under a protected area
    p   ore left: needs protected ground removed
    e   ore left: too near the grid's edge

    Layer 1: 10 t of waste and 10 t of ore dug, 0 t of ore left
    1  2*1
       1

    Layer 2: 0 t of waste and 10 t of ore dug, 0 t of ore left
    1  . 1*
       1

    """
  expect_report(blocks, options, expected)
}

test "at 0% nothing is worth more, so the usual order is kept" with scenarios {
  blocks = graded(["15 0", "0 35"])
  options = "{upright} {high_costs} --open-edges --dig 20 --plant 10 --discount 0 --no-maps"
  expected = """
    The best pit has 3 blocks, takes 2 years and earns 240.00.
    At 0.00% a year it is worth 240.00 today. In the usual order it would be worth 240.00.

    Year   Dug t  Waste t  Ore t  P2O5 %  Profit  Worth today  Digging used  Plant fed
    1         10        0     10   15.00   30.00        30.00         50.0%     100.0%
    2         20       10     10   35.00  210.00       210.00        100.0%     100.0%
    Total     30       10     20   25.00  240.00       240.00

    Stage  From price  Blocks  Waste t  Ore t  P2O5 %  Profit  First year  Last year
    1           45.00       2       10     10   35.00  210.00           2          2
    2           85.00       1        0     10   15.00   30.00           1          1

    No ore is left behind.

    """
  expect_report(blocks, options, expected)
}

test "the usual order is kept where stage by stage would be worth less" with scenarios {
  blocks = graded(["20 0 0 0 0", "0 0 0 0 40"])
  options = "{upright} {high_costs} --open-edges --dig 10 --plant 10 --discount 25 --no-maps"
  expected = """
    The best pit has 6 blocks, takes 6 years and earns 280.00.
    At 25.00% a year it is worth 99.62 today. In the usual order it would be worth 99.62.

    Year   Dug t  Waste t  Ore t  P2O5 %  Profit  Worth today  Digging used  Plant fed
    1         10        0     10   20.00   80.00        64.00        100.0%     100.0%
    2         10       10      0       -  -20.00       -12.80        100.0%       0.0%
    3         10       10      0       -  -20.00       -10.24        100.0%       0.0%
    4         10       10      0       -  -20.00        -8.19        100.0%       0.0%
    5         10       10      0       -  -20.00        -6.55        100.0%       0.0%
    6         10        0     10   40.00  280.00        73.40        100.0%     100.0%
    Total     60       40     20   30.00  280.00        99.62

    Stage  From price  Blocks  Waste t  Ore t  P2O5 %  Profit  First year  Last year
    1           55.00       5       40     10   40.00  200.00           2          6
    2           65.00       1        0     10   20.00   80.00           1          1

    No ore is left behind.

    """
  expect_report(blocks, options, expected)
}

test "a plan can be worth less than nothing today" with scenarios {
  blocks = graded(["0 0 0 20.008"])
  options = "{upright} {high_costs} --open-edges --dig 10 --plant 10 --discount 100 --no-maps"
  expected = """
    The best pit has 4 blocks, takes 4 years and earns 20.08.
    At 100.00% a year it is worth -12.49 today. In the usual order it would be worth -12.49.
    At this rate the plan doesn't pay.

    Year   Dug t  Waste t  Ore t  P2O5 %  Profit  Worth today  Digging used  Plant fed
    1         10       10      0       -  -20.00       -10.00        100.0%       0.0%
    2         10       10      0       -  -20.00        -5.00        100.0%       0.0%
    3         10       10      0       -  -20.00        -2.50        100.0%       0.0%
    4         10        0     10   20.01   80.08         5.01        100.0%     100.0%
    Total     40       30     10   20.01   20.08       -12.49

    Stage  From price  Blocks  Waste t  Ore t  P2O5 %  Profit  First year  Last year
    1           90.00       4       30     10   20.01   20.08           1          4

    No ore is left behind.

    """
  expect_report(blocks, options, expected)
}

test "stages go by all the other options, and an idle year is discounted too" with scenarios {
  blocks = graded(["0 30", "0 30", "14 0", "0 0", "0 0", "0 38", "0 0", "0 0", "19 0"])
  options = "{sloping} --price 133.33 --mining-cost 2 --processing-cost 10 --recovery 80 "
    + "--open-edges --dig 0 --dig 40 --plant 0 --plant 10 --protect 1..1,1..1 --discount 12.5 "
    + "--no-maps"
  expected = """
    The best pit has 6 blocks, takes 4 years and earns 337.31.
    At 12.50% a year it is worth 254.39 today. In the usual order it would be worth 226.58.

    Year   Dug t  Waste t  Ore t  P2O5 %  Profit  Worth today  Digging used  Plant fed
    1          0        0      0       -    0.00         0.00             -          -
    2         40       30     10   38.00  225.32       178.03        100.0%     100.0%
    3         10        0     10   19.00   82.66        58.05         25.0%     100.0%
    4         10        0     10   14.00   29.33        18.31         25.0%     100.0%
    Total     60       30     30   23.67  337.31       254.39

    Stage  From price  Blocks  Waste t  Ore t  P2O5 %  Profit  First year  Last year
    1           59.99       4       30     10   38.00  225.32           2          2
    2           79.99       1        0     10   19.00   82.66           3          3
    3          113.33       1        0     10   14.00   29.33           4          4

    Ore left behind                 Blocks  Ore t  P2O5 %  Profit if it lay open
    under a protected area               1     10   30.00                 199.99
    needs protected ground removed       1     10   30.00                 199.99

    """
  expect_report(blocks, options, expected)
}

test "the plant stays full from one stage to the next" with scenarios {
  blocks = graded(["0 26 27", "16 17 0", "0 36 37"])
  options = "{upright} {high_costs} --open-edges --dig 30 --plant 20 --discount 8 --no-maps"
  expected = """
    The best pit has 8 blocks, takes 3 years and earns 830.00.
    At 8.00% a year it is worth 738.11 today. In the usual order it would be worth 700.61.

    Year   Dug t  Waste t  Ore t  P2O5 %  Profit  Worth today  Digging used  Plant fed
    1         30       10     20   36.50  470.00       435.19        100.0%     100.0%
    2         30       10     20   26.50  270.00       231.48        100.0%     100.0%
    3         20        0     20   16.50   90.00        71.44         66.7%     100.0%
    Total     80       20     60   26.50  830.00       738.11

    Stage  From price  Blocks  Waste t  Ore t  P2O5 %  Profit  First year  Last year
    1           40.00       3       10     20   36.50  470.00           1          1
    2           50.00       3       10     20   26.50  270.00           2          2
    3           75.00       2        0     20   16.50   90.00           3          3

    No ore is left behind.

    """
  expect_report(blocks, options, expected)
}

test "if nothing is dug, a discount doesn't change the report" with scenarios {
  blocks = graded(["0 13"])
  options = "{upright} {high_costs} --open-edges --dig 20 --plant 10 --discount 10 --no-maps"
  expected = """
    No pit would make a profit, so nothing is dug.

    Ore left behind        Blocks  Ore t  P2O5 %  Profit if it lay open
    too costly to uncover       1     10   13.00                  10.00

    """
  expect_report(blocks, options, expected)
}

test "with a discount, the saved order gives each block's stage, also when nothing is dug"
    with scenarios {
  command = "- {upright} {high_costs} --open-edges --dig 20 --plant 10 --discount 10 --out plan.csv"
  columns = "year,x,y,layer,kind,tonnes,grade,profit,stage\n"
  with_tool(() => {
    expect run_command(command, input: graded(["15 0", "0 35"])).exit_code == 0
    expect read_file("plan.csv")
      == columns
        + "1,2,1,1,waste,10,0,-20.00,1\n"
        + "1,2,1,2,ore,10,35,230.00,1\n"
        + "2,1,1,1,ore,10,15,30.00,2\n"

    expect run_command(command, input: graded(["0 13"])).exit_code == 0
    expect read_file("plan.csv") == columns
  })
}

data StagedBlock { year: Int, tonnes: Int, grade: Int, stage: Int }

StagedBlock is csv.Csv

test "the table of stages adds up the saved plan's rows" (seed: u64) with scenarios {
  command = "- {sloping} {low_costs} --open-edges "
    + "--dig 12 --plant 6 --discount 10 --no-maps -o plan.csv"
  with_tool(() => {
    lines = run_command(command, input: random_world(seed, 6, 5, 4).csv()).stdout
      .lines()
      .map(line => "{line}")
    saved = csv.decode<StagedBlock>(read_file("plan.csv") else panic("it was saved"), ',')
    heading = lines.find_where(line => line.starts_with("Stage"))
    expect (heading is none) == saved.is_empty()

    by_stage = saved.group_by(block => block.stage)
    first_row = (heading else return) + 1
    expect lines[first_row + by_stage.size] == ""
    for stage, blocks in by_stage {
      waste = blocks.sum(block => if block.grade > 5 { 0 } else { block.tonnes })
      ore = blocks.sum(block => block.tonnes) - waste
      cells = lines[first_row + stage - 1].words().list()
      expect [0, 2, 3, 4, 7, 8].map(at => cells[at]).join(" ")
        == "{stage} {blocks.size} {waste} {ore} {blocks[0].year} {blocks[blocks.size - 1].year}"
    }
  })
}

test "a discount is from 0 to 100, with at most two decimal places" with scenarios {
  with_tool(() => {
    for rate in ["100.01", "-0.01", "-5", "7.125", "10%", "ten", "1e-3", "1,5", "nan", ""] {
      result = run_on_bed("--discount={rate}")
      expect result.exit_code == 2 and result.stdout == "" and result.stderr.contains("--discount")
    }

    expect run_on_bed("--discount 5 --discount 6").exit_code == 2
    expect run_on_bed("--open-edges --discount 0.01").stdout.contains("At 0.01% a")
  })
}

test "a discount doesn't change how a run fails" with scenarios {
  capacities = each("--dig 30 --plant 9", "--dig 30 --dig 0 --plant 30")
  command = "bed.csv {sloping} {low_costs} --open-edges {capacities}"
  with_tool(() => {
    expect run_command("{command} --discount 10") == run_command(command)
  })
}

test "a yearly cost adds a line and a column" with scenarios {
  blocks = graded(["15 0", "0 35"])
  options = "{upright} {high_costs} --open-edges --dig 20 --plant 10 --no-maps --yearly-cost 50"
  expected = """
    The best pit has 3 blocks, takes 2 years and earns 240.00.
    After a yearly cost of 50.00 it earns 140.00.

    Year   Dug t  Waste t  Ore t  P2O5 %  Profit  After cost  Digging used  Plant fed
    1         10        0     10   15.00   30.00      -20.00         50.0%     100.0%
    2         20       10     10   35.00  210.00      160.00        100.0%     100.0%
    Total     30       10     20   25.00  240.00      140.00

    No ore is left behind.

    """
  expect_report(blocks, options, expected)
}

test "with a discount, it's the amount after the cost that's discounted" with scenarios {
  blocks = graded(["15 0", "0 35"])
  options = "{upright} {high_costs} --open-edges "
    + "--dig 20 --plant 10 --no-maps --discount 10 --yearly-cost 50 --out plan.csv"
  expected = """
    The best pit has 3 blocks, takes 2 years and earns 240.00.
    After a yearly cost of 50.00 it earns 140.00.
    At 10.00% a year it is worth 128.92 today. In the usual order it would be worth 114.05.

    Year   Dug t  Waste t  Ore t  P2O5 %  Profit  After cost  Worth today  Digging used  Plant fed
    1         20       10     10   35.00  210.00      160.00       145.45        100.0%     100.0%
    2         10        0     10   15.00   30.00      -20.00       -16.53         50.0%     100.0%
    Total     30       10     20   25.00  240.00      140.00       128.92

    Stage  From price  Blocks  Waste t  Ore t  P2O5 %  Profit  First year  Last year
    1           45.00       2       10     10   35.00  210.00           1          1
    2           85.00       1        0     10   15.00   30.00           2          2

    No ore is left behind.

    """
  with_tool(() => {
    expect run_command("- {options}", input: blocks) == CommandResult { stdout: expected }
    saved = read_file("plan.csv") else panic("it was saved")
    _ = run_command(
      "- {upright} {high_costs} --open-edges --dig 20 --plant 10 --discount 10 --out free.csv",
      input: blocks,
    )
    expect read_file("free.csv") == saved
  })
}

test "idle years are charged too, and a loss still exits with 0" with scenarios {
  blocks = graded(["30 0", "20 0", "0 40"])
  options = "{upright} {high_costs} --open-edges --dig 0 --dig 10 --dig 0 --dig 10 --plant 10 "
    + "--protect 3..3,1..1 --no-maps --yearly-cost 1000.25"
  expected = """
    The best pit has 2 blocks, takes 4 years and earns 260.00.
    After a yearly cost of 1,000.25 it earns -3,741.00.

    Year   Dug t  Waste t  Ore t  P2O5 %  Profit  After cost  Digging used  Plant fed
    1          0        0      0       -    0.00   -1,000.25             -       0.0%
    2         10        0     10   30.00  180.00     -820.25        100.0%     100.0%
    3          0        0      0       -    0.00   -1,000.25             -       0.0%
    4         10        0     10   20.00   80.00     -920.25        100.0%     100.0%
    Total     20        0     20   25.00  260.00   -3,741.00

    Ore left behind         Blocks  Ore t  P2O5 %  Profit if it lay open
    under a protected area       1     10   40.00                 280.00

    """
  expect_report(blocks, options, expected)
}

test "a plan that pays before its yearly cost may not pay after it" with scenarios {
  blocks = graded(["0 30.01"])
  options = "{upright} {high_costs} --open-edges "
    + "--dig 10 --plant 10 --no-maps --discount 100 --yearly-cost 70.01"
  expected = """
    The best pit has 2 blocks, takes 2 years and earns 160.10.
    After a yearly cost of 70.01 it earns 20.08.
    At 100.00% a year it is worth -17.49 today. In the usual order it would be worth -17.49.
    At this rate the plan doesn't pay.

    Year   Dug t  Waste t  Ore t  P2O5 %  Profit  After cost  Worth today  Digging used  Plant fed
    1         10       10      0       -  -20.00      -90.01       -45.01        100.0%       0.0%
    2         10        0     10   30.01  180.10      110.09        27.52        100.0%     100.0%
    Total     20       10     10   30.01  160.10       20.08       -17.49

    Stage  From price  Blocks  Waste t  Ore t  P2O5 %  Profit  First year  Last year
    1           50.00       2       10     10   30.01  160.10           1          2

    No ore is left behind.

    """
  expect_report(blocks, options, expected)
}

test "both worths are after the cost of every year, from the first" with scenarios {
  blocks = graded(["0 26 27", "16 17 0", "0 36 37"])
  options = "{upright} {high_costs} --open-edges "
    + "--dig 0 --dig 30 --plant 20 --no-maps --discount 8 --yearly-cost 99.99"
  expected = """
    The best pit has 8 blocks, takes 4 years and earns 830.00.
    After a yearly cost of 99.99 it earns 430.04.
    At 8.00% a year it is worth 352.26 today. In the usual order it would be worth 317.55.

    Year   Dug t  Waste t  Ore t  P2O5 %  Profit  After cost  Worth today  Digging used  Plant fed
    1          0        0      0       -    0.00      -99.99       -92.58             -       0.0%
    2         30       10     20   36.50  470.00      370.01       317.22        100.0%     100.0%
    3         30       10     20   26.50  270.00      170.01       134.96        100.0%     100.0%
    4         20        0     20   16.50   90.00       -9.99        -7.34         66.7%     100.0%
    Total     80       20     60   26.50  830.00      430.04       352.26

    Stage  From price  Blocks  Waste t  Ore t  P2O5 %  Profit  First year  Last year
    1           40.00       3       10     20   36.50  470.00           2          2
    2           50.00       3       10     20   26.50  270.00           3          3
    3           75.00       2        0     20   16.50   90.00           4          4

    No ore is left behind.

    """
  expect_report(blocks, options, expected)
}

test "a yearly cost of 0 is still shown" with scenarios {
  blocks = graded(["15 0", "0 35"])
  options = "{upright} {high_costs} --open-edges "
    + "--dig 20 --plant 10 --no-maps --discount 10 --yearly-cost 0"
  expected = """
    The best pit has 3 blocks, takes 2 years and earns 240.00.
    After a yearly cost of 0.00 it earns 240.00.
    At 10.00% a year it is worth 215.70 today. In the usual order it would be worth 200.82.

    Year   Dug t  Waste t  Ore t  P2O5 %  Profit  After cost  Worth today  Digging used  Plant fed
    1         20       10     10   35.00  210.00      210.00       190.91        100.0%     100.0%
    2         10        0     10   15.00   30.00       30.00        24.79         50.0%     100.0%
    Total     30       10     20   25.00  240.00      240.00       215.70

    Stage  From price  Blocks  Waste t  Ore t  P2O5 %  Profit  First year  Last year
    1           45.00       2       10     10   35.00  210.00           1          1
    2           85.00       1        0     10   15.00   30.00           2          2

    No ore is left behind.

    """
  expect_report(blocks, options, expected)
}

test "if nothing is dug, nothing is charged" with scenarios {
  blocks = graded(["0 13"])
  options = "{upright} {high_costs} --open-edges "
    + "--dig 20 --plant 10 --no-maps --discount 10 --yearly-cost 1000000000"
  expected = """
    No pit would make a profit, so nothing is dug.

    Ore left behind        Blocks  Ore t  P2O5 %  Profit if it lay open
    too costly to uncover       1     10   13.00                  10.00

    """
  expect_report(blocks, options, expected)
}

test "a yearly cost is from 0 to a billion, with at most two decimal places" with scenarios {
  with_tool(() => {
    for cost in ["1000000000.01", "-0.01", "-5", "7.125", "$5", "ten", "1e-3", "1,000", "nan", ""] {
      result = run_on_bed("--yearly-cost={cost}")
      expect result.exit_code == 2 and result.stdout == ""
      expect result.stderr.contains("--yearly-cost")
    }

    expect run_on_bed("--yearly-cost 5 --yearly-cost 6").exit_code == 2
    expect run_on_bed("--open-edges --yearly-cost 1000000000").stdout
      .contains("After a yearly cost of 1,000,000,000.00 it earns -999,999,780.00.")
  })
}

// Stage by stage, this pit takes four years and not three. After a cost of 50, that would be worth
// only 66.20.
test "the usual order is kept where the cost of an extra year outweighs the gain" with scenarios {
  blocks = graded(["0 0 40", "0 15 15"])
  command = "- {upright} {high_costs} --open-edges --dig 20 --plant 10 --discount 10 --no-maps"
  with_tool(() => {
    expect run_command("{command} --yearly-cost 10", input: blocks).stdout.lines()[..3] == [
      "The best pit has 6 blocks, takes 4 years and earns 280.00.",
      "After a yearly cost of 10.00 it earns 240.00.",
      "At 10.00% a year it is worth 193.00 today. In the usual order it would be worth 187.83.",
    ]

    expect run_command("{command} --yearly-cost 50", input: blocks).stdout.lines()[..3] == [
      "The best pit has 6 blocks, takes 3 years and earns 280.00.",
      "After a yearly cost of 50.00 it earns 130.00.",
      "At 10.00% a year it is worth 88.36 today. In the usual order it would be worth 88.36.",
    ]
  })
}

type SmallCost = Int where 0 <= it <= 100

test "the report charges each year of the saved plan once" (seed: u64, cost: SmallCost)
    with scenarios {
  command = "- {sloping} {low_costs} --open-edges --dig 0 --dig 12 --dig 0 --dig 12 --plant 6 "
    + "--no-maps --yearly-cost {cost} {each("", "--discount 10")} -o plan.csv"
  with_tool(() => {
    report = run_command(command, input: random_world(seed, 6, 3, 4).csv()).stdout
    saved = saved_blocks()
    last_year = saved.last()?.year else return
    var amounts = List.filled(last_year, -100 * cost)
    for block in saved {
      amounts[block.year - 1] += 100 * block.tonnes * (max(block.grade - 5, 0) - 1)
    }

    expected = (amounts + [amounts.sum()]).map(amount => units.money_text(amount))
    lines = report.lines()
    first_row = (lines.find_where(line => line.starts_with("Year")) else panic("it's printed")) + 1
    expect lines[1] == "After a yearly cost of {cost}.00 it earns {expected[last_year]}."
    for at, amount in expected { expect lines[first_row + at].words().list()[6] == amount }
  })
}

test "a barren column doesn't leave the plant short" with scenarios {
  bed = "0 25 25 0 25"
  blocks = graded([bed, bed, bed, "0 0 0 0 25", bed], tonnes: 100)
  options = "{sloping} {low_costs} --open-edges --no-maps --dig 600 --plant 300"
  expected = """
    The best pit has 25 blocks, takes 5 years and earns 23,500.00.

    Year   Dug t  Waste t  Ore t  P2O5 %     Profit  Digging used  Plant fed
    1        600      300    300   25.00   5,400.00        100.0%     100.0%
    2        600      300    300   25.00   5,400.00        100.0%     100.0%
    3        600      300    300   25.00   5,400.00        100.0%     100.0%
    4        600      300    300   25.00   5,400.00        100.0%     100.0%
    5        100        0    100   25.00   1,900.00         16.7%      33.3%
    Total  2,500    1,200  1,300   25.00  23,500.00

    No ore is left behind.

    """
  expect_report(blocks, options, expected)
}

// The first order that's tried takes three years to dig this, and the usual one takes two.
fn leased() -> Text { graded(["0 30 0 0", "0 30 20 30"], tonnes: 100) }

test "the digging may end as soon as the usual plan does, but no sooner" with scenarios {
  command = "- {upright} {low_costs} --open-edges --no-maps --plant 200 --dig 300"
  expected = """
    The best pit has 6 blocks, takes 2 years and earns 8,400.00.

    Year   Dug t  Waste t  Ore t  P2O5 %    Profit  Digging used  Plant fed
    1        300      100    200   25.00  3,700.00        100.0%     100.0%
    2        300      100    200   30.00  4,700.00        100.0%     100.0%
    Total    600      200    400   27.50  8,400.00

    No ore is left behind.

    """
  with_tool(() => {
    expect run_command("{command} --dig 300 --dig 0", input: leased())
      == CommandResult { stdout: expected }
    too_soon = run_command("{command} --dig 0", input: leased())
    expect too_soon.exit_code == 1 and too_soon.stdout == ""
    expect too_soon.stderr.starts_with("openpit: no way was found to finish the pit")
  })
}

test "the plant may close as soon as the usual plan ends, also with a discount" with scenarios {
  options = "{upright} {low_costs} --open-edges --no-maps "
    + "--plant 200 --plant 200 --plant 0 --dig 300 --discount 10 --yearly-cost 100"
  expected = """
    The best pit has 6 blocks, takes 2 years and earns 8,400.00.
    After a yearly cost of 100.00 it earns 8,200.00.
    At 10.00% a year it is worth 7,074.38 today. In the usual order it would be worth 7,074.38.

    Year   Dug t  Waste t  Ore t  P2O5 %    Profit  After cost  Worth today  Digging used  Plant fed
    1        300      100    200   25.00  3,700.00    3,600.00     3,272.73        100.0%     100.0%
    2        300      100    200   30.00  4,700.00    4,600.00     3,801.65        100.0%     100.0%
    Total    600      200    400   27.50  8,400.00    8,200.00     7,074.38

    Stage  From price  Blocks  Waste t  Ore t  P2O5 %    Profit  First year  Last year
    1           25.00       6      200    400   27.50  8,400.00           1          2

    No ore is left behind.

    """
  expect_report(leased(), options, expected)
}

test "the report says how many missing blocks were taken for air" with scenarios {
  blocks = "{header}1,1,1002,100,30\n2,1,1002,100,0\n3,1,1002,100,0\n"
    + "1,1,1001,100,0\n2,1,1001,0,0\n1,1,1000,100,0\n"
  options = "--dig 300 --plant 100 --discount 10 --yearly-cost 100 --out plan.csv"
  expected = """
    The best pit has 3 blocks, takes 1 year and earns 2,200.00.
    After a yearly cost of 100.00 it earns 2,100.00.
    At 10.00% a year it is worth 1,909.09 today. In the usual order it would be worth 1,909.09.
    Rows read: 6, in layers 1000 to 1002. Missing blocks taken for air: 3.

    Year   Dug t  Waste t  Ore t  P2O5 %    Profit  After cost  Worth today  Digging used  Plant fed
    1        300      200    100   30.00  2,200.00    2,100.00     1,909.09        100.0%     100.0%
    Total    300      200    100   30.00  2,200.00    2,100.00     1,909.09

    Stage  From price  Blocks  Waste t  Ore t  P2O5 %    Profit  First year  Last year
    1           30.00       3      200    100   30.00  2,200.00           1          1

    No ore is left behind.

    """
  with_tool(() => {
    write_file("plan.csv", "year,x,y,layer,kind,tonnes,grade,profit\n1,1,1,1,ore,100,30,2400.00\n")
    expect run_command("- {upright} {low_costs} --open-edges --no-maps {options}", input: blocks)
      == CommandResult { stdout: expected }
  })
}

test "it says so even if nothing is dug" with scenarios {
  blocks = "{header}1,1,-1,100,0\n1,1,0,100,0\n2,1,0,100,0\n"
  options = "{upright} {low_costs} --open-edges --no-maps --dig 200 --plant 200"
  expected = """
    No pit would make a profit, so nothing is dug.
    Rows read: 3, in layers -1 to 0. Missing blocks taken for air: 1.

    No ore is left behind.

    """
  with_tool(() => {
    write_file("plan.csv", "year,x,y,layer,kind,tonnes,grade,profit,stage\n")
    expect run_command("- {options} --out plan.csv", input: blocks)
      == CommandResult { stdout: expected }
  })
}

test "wherever a file is cut, it's refused or the report counts the gaps between its layers" (
  seed: u64,
  lost: u8,
) with scenarios {
  from_bottom = random_world(seed, 4, 3, 4).rows.sorted_by(row => -row.layer)
  rows = copy from_bottom[..from_bottom.size - Int(lost) % from_bottom.size]
  (top, bottom) = (rows[rows.size - 1].layer, rows[0].layer)
  columns = Set.of(rows.map(row => (row.x, row.y)))
  gaps = columns.keys().sum(column => {
    bottom - top + 1 - rows.count(row => (row.x, row.y) == column)
  })

  note =
    "Rows read: {rows.size}, in layers {top} to {bottom}. Missing blocks taken for air: {gaps}."
  options = each("", "--discount 100 --yearly-cost 1000")
  with_tool(() => {
    result = run_command(
      "- {sloping} {low_costs} {ample} --open-edges {options}",
      input: worlds.World { rows }.csv(),
    )
    if result.stderr.contains("is missing") { return }
    expect result.exit_code == 0 and result.stdout.count("Rows read") == min(gaps, 1)
    expect result.stdout.cut_text("\n\n").0.ends_with("\n{note}") == (gaps > 0)
  })
}
