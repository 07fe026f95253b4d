// The command: it reads the options and the block model, and prints the report.
import cli
import csv
import io
import system
import ./area { Area }
import ./capacities { Capacities, Yearly }
import ./deposit { Deposit }
import ./dig_list
import ./economics { Economics, Percent, Price }
import ./mine { Edges, Mine }
import ./plan
import ./report
import ./rules
import ./slope { BlockSize, Degrees, Slope }

// Finds the most profitable open pit in a phosphate deposit, and the year to dig each block.
data Options {
  blocks: cli.FileOrDash,  // a CSV file with the columns x, y, layer, tonnes and grade
  block_size: BlockSize,  // in meters along x, along y and in height, as in 25x25x5
  slope: Degrees,  // the steepest wall, from the horizontal
  price: Price,  // for a tonne of recovered P2O5
  mining_cost: Price,  // for each tonne dug
  processing_cost: Price,  // for each tonne of ore
  yearly_cost: Price?,  // for each year of the plan, whatever it digs
  recovery: Percent = 100,  // how much of the ore's P2O5 the plant recovers
  min_grade: Percent = 0,  // the poorest rock that the plant accepts
  dig: Yearly,  // tonnes dug in year 1, then year 2 and so on; the last holds from then on
  plant: Yearly,  // tonnes of ore that the plant takes, by year like --dig
  discount: Percent?,  // a yearly rate: dig the best ground first, and say what it's worth today
  protect: List<Area>,  // columns that are never dug, as x and y ranges: 3..5,10..12
  open_edges: Bool,  // take what's beyond the grid's sides for air, and not ground
  out: cli.File?,  // also save the blocks in digging order, as CSV
  no_maps: Bool,  // print only the tables
}

Options is cli.Cli {
  blocks as "BLOCKS",
  block_size as "--block-size SIZE",
  slope as "--slope DEGREES",
  price as "--price MONEY",
  mining_cost as "--mining-cost MONEY",
  processing_cost as "--processing-cost MONEY",
  yearly_cost as "--yearly-cost MONEY",
  recovery as "--recovery PERCENT",
  min_grade as "--min-grade PERCENT",
  dig as "--dig TONNES",
  plant as "--plant TONNES",
  discount as "--discount PERCENT",
  protect as "--protect AREA",
  out as "-o --out FILE"
}

// The ways that a run can fail. Each one holds the message for the user.
type Failure = no_schedule(Text) | bad_input(Text) | write_failed(Text)

// All that's ever saved is the digging order of an audited plan, for the mine that was read and the
// capacities, discount rate and yearly cost that were asked for.
claim before save_plan(_, text) {
  any build_mine(_, options) returned mine {
    any plan.make(planned, capacities, discount, yearly_cost) returned chosen {
      identical(planned, mine)
        and capacities.digging == options.dig
        and capacities.plant == options.plant
        and discount == options.discount
        and yearly_cost == options.yearly_cost
        and rules.keeps_slope(mine, chosen.years)
        and text == dig_list.csv_text(mine, chosen)
    }
  }
}

claim before build_mine(input, options) {
  (any read_input(_) returned arrived { identical(input, arrived) })
    and any cli.read<Options>(_, _, _, _, _) returned given { identical(options, given) }
}

claim never uses files except [files.read, save_plan]

// The block model as it arrived, and the ground that it describes.
type Input { bytes: List<u8>, ground: Deposit }

fn read_input(file: cli.FileOrDash) -> Input {
  claim if succeeds {
    any io.Reader.read_all returned bytes {
      bytes.utf8() is some(text) and identical(result.ground.rows, deposit.read_rows(text))
    }
  }

  bytes = io.reader_or_stdin(file.path()).read_all() catch e { fail Failure.bad_input("{e}") }
  text = bytes.utf8() else fail Failure.bad_input("{file.text()}: it isn't UTF-8 text")
  ground = deposit.parse(text) catch e { fail Failure.bad_input("{file.text()}: {e}") }
  Input { bytes, ground }
}

// This takes the input so that its memory is free before the planning begins.
fn build_mine(take input: Input, options: Options) -> Mine {
  claim if succeeds { identical(result.rows, old input.ground.rows) }
  claim if succeeds { result.protected == options.protect }
  claim if succeeds {
    identical(result.slope, Slope(options.slope, options.block_size))
  }

  prices = Economics {
    price: options.price,
    mining_cost: options.mining_cost,
    processing_cost: options.processing_cost,
    recovery: options.recovery,
    min_grade: options.min_grade,
  }

  wall = Slope(options.slope, options.block_size)
  edges: Edges = if options.open_edges { :open } else { :solid }
  Mine(input.ground, prices, wall, options.protect, edges) catch e { fail Failure.bad_input("{e}") }
}

// `--out` never replaces a block model. That's any file whose header has a block model's columns,
// unless the header is exactly that of a saved order. But a saved order has those columns too, and
// can be planned from, so this run's own input is spared whatever its header. A file that can't be
// read may be either.
fn guard_block_models(out: Path, input: Path?, input_bytes: [u8]) {
  {
    if is_input(out, input, input_bytes) {
      fail Failure.bad_input("--out would overwrite the block model")
    }

    header = read_header(out) else return
    if deposit.has_columns(header) and not dig_list.is_header(header) {
      fail Failure.bad_input("--out would overwrite a block model")
    }
  } catch io.Error(e) {
    fail Failure.bad_input("{e}")
  }
}

fn is_input(file: Path, input: Path?, input_bytes: [u8]) -> Bool {
  if input is some(path) and io.is_same_file(path, file) { return true }

  // A pipe doesn't tell which file the input came from, so we also go by what this one holds.
  stat = io.stat(file) else return false
  stat.kind is :file and stat.size == input_bytes.size and io.read(file) == input_bytes
}

// An ordinary file's text up to the end of its first row, if that's CSV. We read no further, and
// the file needn't be UTF-8.
fn read_header(file: Path) -> Text? {
  if io.stat(file)?.kind != :file { return none }

  var lines = io.reader(file), rows = csv.line_reader(','), header = ""
  rows.max_row_bytes = system.no_limit
  while lines.read_until('\n') is some(bytes) {
    line = "{bytes.utf8_lossy()}\n"
    header.add(line)
    match rows.add_line(line) {
      :need_input => {}
      :row => return header
      :invalid(_) => break
    }
  }

  none
}

fn save_plan(path: Path, text: Str) {
  io.save_or_print(path, add => add(text)) catch e { fail Failure.write_failed("{e}") }
}

fn run(options: Options) {
  input = read_input(options.blocks)
  if options.out is some(out) {
    guard_block_models(out.path(), options.blocks.path(), input.bytes)
  }

  mine = build_mine(input, options)
  capacities = Capacities { digging: options.dig, plant: options.plant }
  chosen = plan.make(mine, capacities, options.discount, options.yearly_cost) catch e {
    fail Failure.no_schedule("{e}")
  }

  // The file goes first, so that it's saved even if the report's reader stops early.
  if options.out is some(out) { save_plan(out.path(), dig_list.csv_text(mine, chosen)) }

  io.with_stdout(add => add(report.text(mine, chosen, capacities, not options.no_maps))) catch e {
    fail Failure.write_failed("the output is incomplete: {e}")
  }
}

fn report_error(exit_code: u8, message: Str) -> u8 {
  io.report(exit_code, "openpit: {system.unquoted_line(message)}")
}

fn main() -> u8 {
  options = cli.read<Options>("openpit", reject_repeats: true) catch e { return cli.report(e) }
  run(options) catch failure {
    return match failure {
      :no_schedule(message) => report_error(1, message)
      :bad_input(message) => report_error(2, message)
      :write_failed(message) => report_error(3, message)
    }
  }

  0
}
