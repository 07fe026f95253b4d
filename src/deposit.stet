// Reads the planner's block model, which is a CSV file with a row for each block.
import csv
import system
import ./grid { Cell, Grid }
import ./units { Grade, Weight }

pub data Rock { mass: Weight, grade: Grade }

pub const air = Rock { mass: 0, grade: 0 }

// `origin` is the file's name for the grid's first cell, and `rows` are the file's.
pub type Deposit {
  pub readonly grid: Grid,
  pub readonly origin: Cell,
  pub readonly rocks: List<Rock>,
  pub readonly row_count: Size,
  pub readonly rows: ProofOnly<List<Row>>,
} where rocks.size == grid.cell_count()
  // Each row is the rock at its own coordinates, and there's no other rock.
  claim are_apart(@rows) and is_laid_out(@rows, @grid, @origin, @rocks)

pub spec fn are_apart(rows: [Row]) -> Bool {
  every later in 0..rows.size {
    every at in 0..later { not rows[at].shares_place(rows[later]) }
  }
}

spec fn is_laid_out(rows: [Row], grid: Grid, origin: Cell, rocks: [Rock]) -> Bool {
  rocks.size == grid.cell_count()
    and (every row in rows {
      row.is_inside(grid, origin) and row.describes(rocks[row.index(grid, origin)])
    })
    and every index in 0..rocks.size {
      rocks[index].mass == 0 or any row in rows { row.index(grid, origin) == index }
    }
}

pub type DepositError = no_blocks | repeated(Cell) | missing(Cell) | too_heavy

DepositError is Shown {
  fn text(self) -> LogLine {
    match self {
      :no_blocks => "there are no blocks"
      :repeated(cell) => "the block at {cell} is listed twice"
      :missing(cell) => "the block at {cell} is missing (if it's air, give it 0 tonnes)"
      :too_heavy => "the blocks weigh more than {units.max_tonnes} tonnes in all"
    }
  }
}

pub type Coordinate = Int where -1_000_000 <= it <= 1_000_000

// The numbers as the file gives them, with the grade in percent. They're floats because modeling
// software exports more digits than mean anything, and `Row.rock` rounds them to exact units.
type RowTonnes = F64 where 0.0 <= it <= 1.0e12, "must be from 0 to 1,000,000,000,000"
type RowGrade = F64 where 0.0 <= it <= 100.0, "must be from 0 to 100"

pub data Row { x: Coordinate, y: Coordinate, layer: Coordinate, tonnes: RowTonnes, grade: RowGrade }

Row is csv.Csv

pub spec fn Row.kilograms(self) -> Int { (@tonnes * 1000.0).round().to_int() else 0 }

pub spec fn Row.describes(self, rock: Rock) -> Bool {
  rock.mass == @kilograms() and rock.grade == (@grade * 10_000.0).round().to_int()
}

// Whether the row is in this grid, if the grid's first cell is named `origin`.
pub spec fn Row.is_inside(self, grid: Grid, origin: Cell) -> Bool {
  0 <= @x - origin.x < grid.width
    and 0 <= @y - origin.y < grid.length
    and 0 <= @layer - origin.layer < grid.layers
}

// The index of the row's cell in such a grid.
pub spec fn Row.index(self, grid: Grid, origin: Cell) -> Int {
  if not @is_inside(grid, origin) { return -1 }
  grid.index(Cell { x: @x - origin.x, y: @y - origin.y, layer: @layer - origin.layer })
}

spec fn Row.shares_place(self, other: Row) -> Bool {
  @x == other.x and @y == other.y and @layer == other.layer
}

fn Row.cell(self) -> Cell { Cell { x: @x, y: @y, layer: @layer } }

fn Row.rock(self) -> Rock {
  claim @describes(result)

  Rock {
    mass: count_units(@tonnes, units.kilograms_per_tonne),
    grade: count_units(@grade, units.grade_per_percent),
  }
}

fn count_units(amount: F64, units_in_one: Int) -> Int {
  (amount * F64(units_in_one)).round().to_int() else panic("a row's numbers are in range")
}

// The lowest and highest value of one coordinate.
data Span { first: Int, last: Int }

fn span(rows: [Row], coordinate: fn(Row) -> Int) -> Span {
  values = rows.map(coordinate)
  first = values.min() else fail DepositError.no_blocks
  last = values.max() else fail DepositError.no_blocks
  Span { first, last }
}

fn Span.size(self) -> Int { @last - @first + 1 }

// Only the air above a column may be left out. Any other gap is ground that nobody has described,
// and to take it for air would let the pit undercut it.
fn check_columns(sorted_rows: [Row], xs: Span, ys: Span, bottom: Int) {
  proved require every later in 0..sorted_rows.size {
    every at in 0..later {
      not is_before(sorted_rows[later], sorted_rows[at].y, sorted_rows[at].x, sorted_rows[at].layer)
    }
  }

  proved require every row in sorted_rows {
    xs.first <= row.x <= xs.last and ys.first <= row.y <= ys.last and row.layer <= bottom
  }

  claim if succeeds { are_apart(sorted_rows) }

  var at = 0
  for y in ys.first..ys.last + 1 {
    invariant is_checked(sorted_rows, at)
    invariant at == sorted_rows.size or sorted_rows[at].y >= y

    for x in xs.first..xs.last + 1 {
      invariant is_checked(sorted_rows, at)
      invariant at == sorted_rows.size
        or sorted_rows[at].y > y
        or (sorted_rows[at].y == y and sorted_rows[at].x >= x)

      is_listed = sorted_rows.get(at) is some(row) and row.x == x and row.y == y
      top = if is_listed { sorted_rows[at].layer } else { bottom }
      for layer in top..bottom + 1 {
        invariant is_checked(sorted_rows, at)
        invariant at == sorted_rows.size or not is_before(sorted_rows[at], y, x, layer)

        cell = Cell { x, y, layer }
        if sorted_rows.get(at)?.cell() != cell { fail DepositError.missing(cell) }
        at += 1
        if sorted_rows.get(at)?.cell() == cell { fail DepositError.repeated(cell) }
      }
    }
  }
}

spec fn is_before(row: Row, y: Int, x: Int, layer: Int) -> Bool {
  row.y < y or (row.y == y and (row.x < x or (row.x == x and row.layer < layer)))
}

// Whether each row before `end` differs from the next.
spec fn is_checked(rows: [Row], end: Int) -> Bool {
  0 <= end <= rows.size
    and every at in 0..min(end, rows.size - 1) { not rows[at].shares_place(rows[at + 1]) }
}

pub fn parse(text: Str) -> Deposit {
  claim if succeeds { identical(result.rows, read_rows(text)) }

  lay_out(read_rows(text))
}

const cell_options = csv.RecordOptions { trim_cells: true }

pub fn read_rows(text: Str) -> List<Row> { csv.decode<Row>(text, ',', cell_options) }

// Whether `read_rows` would find all its columns in this header, even if some are there twice.
pub fn has_columns(header: Str) -> Bool {
  // A file that isn't a block model may be one huge line, which would be slow to decode.
  if not csv.column_names<Row>().all(name => header.contains(name)) { return false }

  lenient = csv.Options {
    header_rules: csv.HeaderRules { duplicate_names: :first },
    max_row_bytes: system.no_limit,
  }

  _ = csv.decode_with<Row>(header, lenient, records: cell_options) catch _ { return false }
  true
}

fn lay_out(take rows: List<Row>) -> Deposit {
  claim if succeeds { identical(result.rows, old rows) }

  spec in_file_order = rows
  xs = span(rows, row => row.x)
  ys = span(rows, row => row.y)
  layers = span(rows, row => row.layer)
  rows.sort_by(row => (row.y, row.x, row.layer))
  check_columns(rows, xs, ys, layers.last)

  grid = Grid { width: xs.size(), length: ys.size(), layers: layers.size() }
  origin = Cell { x: xs.first, y: ys.first, layer: layers.first }
  rocks = place_rocks(rows, grid, origin)
  Deposit { grid, origin, rocks, row_count: rows.size, rows: proof_only(in_file_order) }
}

fn place_rocks(rows: [Row], grid: Grid, origin: Cell) -> List<Rock> {
  proved require are_apart(rows)
  claim if succeeds { is_laid_out(rows, grid, origin, result) }

  var rocks = List.filled(grid.cell_count(), air), total_mass = 0
  for at, row in rows {
    invariant is_laid_out(rows[..at], grid, origin, rocks)

    rock = row.rock()
    total_mass += rock.mass
    if total_mass > units.max_tonnes * units.kilograms_per_tonne { fail DepositError.too_heavy }
    cell = Cell { x: row.x - origin.x, y: row.y - origin.y, layer: row.layer - origin.layer }
    rocks[grid.index(cell)] = rock
  }

  rocks
}
