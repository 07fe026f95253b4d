// Reads the planner's block model, which is a CSV file with a row for each block.
import csv
import ./grid { Cell, Grid }
import ./units { Grade, Weight }

pub data Rock { mass: Weight, grade: Grade }

pub const air = Rock { mass: 0, grade: 0 }

// `origin` is the file's name for the grid's first cell.
pub data Deposit { grid: Grid, origin: Cell, rocks: List<Rock> }
  where rocks.size == grid.cell_count()

pub type DepositError = no_blocks | repeated(Cell) | missing(Cell) | too_heavy

DepositError is Shown {
  fn text(self) -> LogLine {
    match self {
      :no_blocks => "there are no blocks"
      :repeated(cell) => "the block at {cell} is listed twice"
      :missing(cell) => "the block at {cell} is missing (if it's air, give it 0 tonnes)"
      :too_heavy => "the blocks weigh more than {units.max_tonnes} tonnes in all"
    }
  }
}

pub type Coordinate = Int where -1_000_000 <= it <= 1_000_000

// These are floats because modeling software exports more digits than mean anything.
type Tonnes = F64 where 0.0 <= it <= 1.0e12, "must be from 0 to 1,000,000,000,000"
type Percent = F64 where 0.0 <= it <= 100.0, "must be from 0 to 100"

data Row { x: Coordinate, y: Coordinate, layer: Coordinate, tonnes: Tonnes, grade: Percent }

Row is csv.Csv

fn Row.cell(self) -> Cell { Cell { x: @x, y: @y, layer: @layer } }

fn Row.rock(self) -> Rock {
  Rock {
    mass: count_units(@tonnes, units.kilograms_per_tonne),
    grade: count_units(@grade, units.grade_per_percent),
  }
}

fn count_units(amount: F64, units_in_one: Int) -> Int {
  (amount * F64(units_in_one)).round().to_int() else panic("a row's numbers are in range")
}

// The lowest and highest value of one coordinate.
data Span { first: Int, last: Int }

fn span(rows: [Row], coordinate: fn(Row) -> Int) -> Span {
  values = rows.map(coordinate)
  first = values.min() else fail DepositError.no_blocks
  last = values.max() else fail DepositError.no_blocks
  Span { first, last }
}

fn Span.size(self) -> Int { @last - @first + 1 }

// Only the air above a column may be left out. Any other gap is ground that nobody has described,
// and to take it for air would let the pit undercut it.
fn check_columns(sorted_rows: [Row], xs: Span, ys: Span, bottom: Int) {
  var at = 0
  for y in ys.first..=ys.last {
    for x in xs.first..=xs.last {
      is_listed = sorted_rows.get(at) is some(row) and row.x == x and row.y == y
      top = if is_listed { sorted_rows[at].layer } else { bottom }
      for layer in top..=bottom {
        cell = Cell { x, y, layer }
        if sorted_rows.get(at)?.cell() != cell { fail DepositError.missing(cell) }
        at += 1
        if sorted_rows.get(at)?.cell() == cell { fail DepositError.repeated(cell) }
      }
    }
  }
}

pub fn parse(text: Str) -> Deposit {
  var rows = csv.decode<Row>(text, ',', csv.RecordOptions { trim_cells: true })
  xs = span(rows, row => row.x)
  ys = span(rows, row => row.y)
  layers = span(rows, row => row.layer)
  rows.sort_by(row => (row.y, row.x, row.layer))
  check_columns(rows, xs, ys, layers.last)

  grid = Grid { width: xs.size(), length: ys.size(), layers: layers.size() }
  var rocks = List.filled(grid.cell_count(), air), total_mass = 0
  for row in rows {
    rock = row.rock()
    total_mass += rock.mass
    if total_mass > units.max_tonnes * units.kilograms_per_tonne { fail DepositError.too_heavy }
    cell = Cell { x: row.x - xs.first, y: row.y - ys.first, layer: row.layer - layers.first }
    rocks[grid.index(cell)] = rock
  }

  Deposit { grid, origin: Cell { x: xs.first, y: ys.first, layer: layers.first }, rocks }
}
