// The command: it reads the options and the block model, and prints the report.
import cli
import io
import system
import ./deposit
import ./units

// Finds the most profitable open pit in a phosphate deposit, and the year to dig each block.
data Options {
  blocks: cli.FileOrDash,  // a CSV file with the columns x, y, layer, tonnes and grade
}

Options is cli.Cli { blocks as "BLOCKS" }

// The ways that a run can fail. Each one holds the message for the user.
type Failure = bad_input(Text) | write_failed(Text)

fn read_deposit(file: cli.FileOrDash) -> deposit.Deposit {
  bytes = io.reader_or_stdin(file.path()).read_all() catch e { fail Failure.bad_input("{e}") }
  text = bytes.utf8() else fail Failure.bad_input("{file.text()}: it isn't UTF-8 text")
  deposit.parse(text) catch e { fail Failure.bad_input("{file.text()}: {e}") }
}

fn run(options: Options) {
  rocks = read_deposit(options.blocks).rocks
  report = "{units.tonnes_text(rocks.sum(rock => rock.mass))} t of rock\n"
  io.with_stdout(add => add(report)) catch e {
    fail Failure.write_failed("the output is incomplete: {e}")
  }
}

fn report_error(exit_code: u8, message: Str) -> u8 {
  io.report(exit_code, "openpit: {system.unquoted_line(message)}")
}

fn main() -> u8 {
  options = cli.read<Options>("openpit") catch e { return cli.report(e) }
  run(options) catch failure {
    return match failure {
      :bad_input(message) => report_error(2, message)
      :write_failed(message) => report_error(3, message)
    }
  }

  0
}
