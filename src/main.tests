// These tests run the real main on a simulated machine.
import server/scenarios { CommandResult, run_command }

const header = "x,y,layer,tonnes,grade\n"

fn with_tool(scene: fn()) { scenarios.run(main, autostart: false, files: [], scene) }

fn refusal(message: Str) -> CommandResult {
  CommandResult { exit_code: 2, stderr: "openpit: {message}\n" }
}

test "it weighs a deposit" with scenarios {
  with_tool(() => {
    expect run_command("-", input: "{header}1,1,1,1500,0")
      == CommandResult { stdout: "1,500 t of rock\n" }
  })
}

test "a bad block model is refused, with the place of the mistake" with scenarios {
  with_tool(() => {
    expect run_command("none.csv") == refusal(`"none.csv": no such file or folder`)
    expect run_command("-", input: "{header}1,1,1,5,0\n1,1,1,5,0")
      == refusal("-: the block at x 1, y 1, layer 1 is listed twice")
    expect run_command("-", input: "{header}1,1,1,5,120")
      == refusal("-: grade: must be from 0 to 100, on line 2")
  })
}
