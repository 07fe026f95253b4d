// These tests run the real main on a simulated machine.
import server/scenarios { CommandResult, run_command }
import ./worlds { section }

const header = "x,y,layer,tonnes,grade\n"

// These are the prices and sizes that `worlds` assumes.
const prices = "--price 100 --mining-cost 1 --processing-cost 5"
const usual = "--block-size 10x10x10 --slope 45 {prices}"
const roomy = "{usual} --dig 1000 --plant 1000"

fn with_tool(scene: fn()) {
  bed = section([".......", ".999..1"]).csv()
  scenarios.run(main, autostart: false, files: [("bed.csv", bed)], scene)
}

fn refusal(message: Str) -> CommandResult {
  CommandResult { exit_code: 2, stderr: "openpit: {message}\n" }
}

test "it prints each year's tonnages, and the ore left behind" with scenarios {
  expected = """
    The best pit has 8 blocks, takes 3 years and earns 220.00.

    Year   Dug t  Waste t  Ore t  P2O5 %  Profit  Digging used  Plant fed
    1         30       30      0       -  -30.00        100.0%          -
    2         30       10     20   15.00  170.00        100.0%     100.0%
    3         20       10     10   15.00   80.00         66.7%      50.0%
    Total     80       50     30   15.00  220.00

    Ore left behind        Blocks  Ore t  P2O5 %  Profit if it lay open
    too costly to uncover       1     10    7.00                  10.00

    """
  with_tool(() => {
    result = run_command("bed.csv {usual} --open-edges --dig 30 --plant 0 --plant 20 --no-maps")
    expect result == CommandResult { stdout: expected }
  })
}

test "the maps follow the tables" with scenarios {
  with_tool(() => {
    report = run_command("bed.csv {roomy} --open-edges").stdout
    expect report.contains("10.00\n\nMaps")
    expect report.ends_with("1  . 1*1*1*. . $\n   1       5\n")
  })
}

test "each option that can rule the pit out does" with scenarios {
  option = each(
    "",
    "--open-edges --recovery 40",
    "--open-edges --min-grade 15.01",
    "--open-edges --protect 2..4,1",
  )
  with_tool(() => {
    expect run_command("bed.csv {roomy} {option}").stdout.starts_with("No pit would make a profit")
  })
}

test "a pit that can't be scheduled exits with 1" with scenarios {
  message = "openpit: the pit can't be finished: the block at x 2, y 1, layer 2 weighs 10 t, "
    + "which is more than the plant capacity from year 1 on\n"
  with_tool(() => {
    expect run_command("bed.csv {usual} --open-edges --dig 30 --plant 9")
      == CommandResult { exit_code: 1, stderr: message }
  })
}

test "a bad block model is refused, with the place of the mistake" with scenarios {
  with_tool(() => {
    expect run_command("none.csv {roomy}") == refusal(`"none.csv": no such file or folder`)
    expect run_command("- {roomy}", input: "{header}1,1,1,5,0\n1,1,1,5,0")
      == refusal("-: the block at x 1, y 1, layer 1 is listed twice")
    expect run_command("- {roomy}", input: "{header}1,1,1,5,120")
      == refusal("-: grade: must be from 0 to 100, on line 2")
  })
}

test "a bad option is refused" with scenarios {
  with_tool(() => {
    expect run_command("bed.csv {usual} --plant 5") == refusal("--dig: is required (see --help)")
    expect run_command("bed.csv {roomy} --protect 250..300,1")
      == refusal("the protected area 250..300,1..1 covers none of the blocks")
    for option in ["--slope 30", "--dig -1", "--dig 1,000", "--protect 3", "--recovery 101"] {
      expect run_command("bed.csv {roomy} {option}").exit_code == 2
    }
  })
}
