// `--out`, through the command: what it saves, and which files it spares.
import random
import server/scenarios { CommandResult, check_all_or_nothing, read_file, run_command, write_file }
import ./main {
  ample, graded, header, low_costs, refusal, run_on_bed, saved_blocks, sloping, upright, with_tool,
}
import ./worlds { Row, World, random_world }

test "--out saves exact numbers, in the block model's coordinates" with scenarios {
  with_tool(() => {
    blocks = "{header}-4,70,0,10.125,0.5\n-4,70,1,0,0\n-4,70,2,20,30.25\n"
    command = "- {sloping} {low_costs} {ample} --open-edges -o plan.csv"
    expect run_command(command, input: blocks).exit_code == 0
    expect read_file("plan.csv")
      == "year,x,y,layer,kind,tonnes,grade,profit\n"
        + "1,-4,70,0,waste,10.125,0.5,-10.13\n"
        + "1,-4,70,2,ore,20,30.25,485.00\n"
  })
}

test "the saved plan can be dug row by row, and digs no block twice" (seed: u64) with scenarios {
  world = World { ..random_world(seed, 6, 5, 4), angle: 45, block_length: 10, protected: [(2, 2)] }

  with_tool(() => {
    command = "- {sloping} {low_costs} --open-edges --protect 2,2 --dig 20 --plant 9 -o plan.csv"
    expect run_command(command, input: world.csv()).exit_code == 0
    saved = saved_blocks()
    expect saved.map(block => block.year).is_sorted()

    var left = world.rock()
    for block in saved {
      row = Row {
        x: block.x,
        y: block.y,
        layer: block.layer,
        tonnes: block.tonnes,
        percent: block.grade,
      }

      expect left.has(row) and (row.x, row.y) != (2, 2)
      expect not left.any(upper => world.is_above(upper, row))
      left.retain(other => other != row)
    }

    for _, blocks in saved.group_by(block => block.year) {
      expect blocks.sum(block => block.tonnes) <= 20
    }
  })
}

test "whatever fails, the saved plan is the old one or the new one" with scenarios {
  with_tool(() => {
    write_file("plan.csv", "an earlier plan")
    check_all_or_nothing("bed.csv {sloping} {low_costs} {ample} --open-edges -o plan.csv")
  })
}

test "--out never replaces the block model, and a failure to save exits with 3" with scenarios {
  with_tool(() => {
    expect run_on_bed("-o ./bed.csv") == refusal("--out would overwrite the block model")
    expect run_on_bed("-o nowhere/plan.csv").exit_code == 3
  })
}

test "--out doesn't replace a block model that comes on standard input" with scenarios {
  with_tool(() => {
    bed = read_file("bed.csv") else panic("every test has it")
    expect run_command("- {sloping} {low_costs} {ample} -o bed.csv", input: bed)
      == refusal("--out would overwrite the block model")
    expect read_file("bed.csv") == bed
  })
}

test "however the input arrives, --out tells a copy of it from other files of its size" (seed: u64)
    with scenarios {
  blocks = random_world(seed, 3, 2, 3).csv()
  other_model = blocks.replace("x,y,", "y,x,")
  not_a_model = blocks.upper_ascii()  // A block model's columns are in lowercase.
  input = each("-", "model.csv", "copy.csv")
  (out, spared) = each(
    ("model.csv", "the block model"),
    ("./copy.csv", "the block model"),
    ("other.csv", "a block model"),
    ("capitals.csv", ""),
  )
  with_tool(() => {
    write_file("model.csv", blocks)
    write_file("copy.csv", blocks)
    write_file("other.csv", other_model)
    write_file("capitals.csv", not_a_model)
    result = run_command("{input} {sloping} {low_costs} {ample} -o {out}", input: blocks)
    expect if spared == "" {
      result.exit_code == 0
    } else {
      result == refusal("--out would overwrite {spared}")
    }

    expect read_file("model.csv") == blocks and read_file("copy.csv") == blocks
    expect read_file("other.csv") == other_model
    expect (read_file("capitals.csv") == not_a_model) == (out != "capitals.csv")
  })
}

test "a saved order is spared if it's this run's input" with scenarios {
  saved = "year,x,y,layer,kind,tonnes,grade,profit\n1,1,1,1,ore,100,30,2400.00\n"
  command = "{each("-", "plan.csv")} {sloping} {low_costs} {ample} -o plan.csv"
  with_tool(() => {
    write_file("plan.csv", saved)
    expect run_command(command, input: saved) == refusal("--out would overwrite the block model")
    expect read_file("plan.csv") == saved
  })
}

test "--out doesn't replace a block model that was filtered on its way in" with scenarios {
  model = "\u{feff}grade,\"x\", y ,layer,tonnes,year\n30,1,1,1,100,2019\n20,2,1,1,100,2021\n"
  options = "{upright} {low_costs} --open-edges --no-maps --dig 200 --plant 200"
  expected = """
    The best pit has 2 blocks, takes 1 year and earns 3,800.00.

    Year   Dug t  Waste t  Ore t  P2O5 %    Profit  Digging used  Plant fed
    1        200        0    200   25.00  3,800.00        100.0%     100.0%
    Total    200        0    200   25.00  3,800.00

    No ore is left behind.

    """
  with_tool(() => {
    write_file("model.csv", model)
    expect run_command("- {options} --out model.csv", input: "{header}1,1,1,100,30\n")
      == refusal("--out would overwrite a block model")
    expect read_file("model.csv") == model
    expect run_command("model.csv {options}") == CommandResult { stdout: expected }
  })
}

const model_columns: List<Text> = ["x", "y", "layer", "tonnes", "grade"]

// A file of one block. Its columns come in any order and spelling, and one may be misnamed.
fn odd_model(edit rng: random.Rng) -> Text {
  extras: List<Text> = ["year", "kind", "profit", "", "\"a,\nb\"", "n".repeat(5000)]
  var names = model_columns.map(name => {
    [name, "\"{name}\"", " {name}\t", "\" {name}\""][rng.below(4)]
  })

  if rng.below(4) == 0 { names[rng.below(5)] = ["X", "layers", ""][rng.below(3)] }
  names.append(extras.filter(_ => rng.below(3) == 0))
  rng.shuffle(edit names)
  (start, end) = (["", "\u{feff}", "\n\r\n"][rng.below(3)], ["\n", "\r\n"][rng.below(2)])
  "{start}{names.join(",")}{end}{names.map(_ => "1").join(",")}{end}"
}

test "--out spares a file just when the program could plan from it" (seed: u64) with scenarios {
  var rng = random.new(seed)
  text = odd_model(edit rng)
  input = each("-", "bed.csv")
  with_tool(() => {
    write_file("other.csv", text)
    is_model = run_command("other.csv {sloping} {low_costs} {ample}").exit_code == 0
    result =
      run_command("{input} {sloping} {low_costs} {ample} -o other.csv", input: graded(["0 30"]))
    expect result.exit_code == if is_model { 2 } else { 0 }
    expect (read_file("other.csv") == text) == is_model
  })
}

test "a saved order is replaced, but not one whose header has been changed" with scenarios {
  columns = "year,x,y,layer,kind,tonnes,grade,profit"
  (text, exit_code) = each(
    ("{columns}\n1,1,1,1,ore,100,30,2400.00\n", 0),
    ("{columns},stage\n", 0),
    ("{columns}", 0),
    ("", 0),
    ("{columns},owner\n", 2),
    ("{columns}\r\n", 2),
    ("\u{feff}{columns}\n", 2),
  )
  with_tool(() => {
    write_file("plan.csv", text)
    expect Int(run_on_bed("-o plan.csv").exit_code) == exit_code
    expect (read_file("plan.csv") == text) == (exit_code == 2)
  })
}

test "a saved order that a spreadsheet has saved again counts as a block model" with scenarios {
  resaved = "year,x,y,layer,kind,tonnes,grade,profit\r\n1,1,1,1,ore,100,30,2400.00\r\n"
  command = "- {upright} {low_costs} --open-edges --no-maps --dig 300 --plant 100 --out plan.csv"
  with_tool(() => {
    write_file("plan.csv", resaved)
    expect run_command(command, input: graded(["0 30"], tonnes: 100))
      == refusal("--out would overwrite a block model")
    expect read_file("plan.csv") == resaved
  })
}

test "a block model is spared even if it's damaged, empty or not UTF-8" with scenarios {
  rest = each("", "\n1,\"2\n", ",caf")
  with_tool(() => {
    write_file("old.csv", concat([header.trim(), rest, if rest == "" { [] } else { [0xe9] }]))
    expect run_on_bed("-o old.csv") == refusal("--out would overwrite a block model")
  })
}
