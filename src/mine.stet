// The ground as the planner sees it: each block's value, what lies above it, and what may not be
// touched. Lists that have an item for each block are all indexed by `Grid.index`.
import ./area { Area }
import ./deposit { Deposit, Rock, Row }
import ./economics { Economics, Price, TooValuable, max_cents }
import ./grid { Cell, Grid, Offset }
import ./slope { Slope }
import ./units { Cents, Grade, Kilograms, Weight }

// :outside is the ground just beyond the block model, of which nothing is known.
pub type Kind = air | waste | ore | outside

pub data Block { kind: Kind, mass: Weight = 0, grade: Grade = 0, value: Cents = 0 }

pub fn Block.ore_mass(self) -> Kilograms {
  if @kind is :ore { @mass } else { 0 }
}

pub fn Block.waste_mass(self) -> Kilograms { @mass - @ore_mass() }

// What is taken to lie beyond the block model's sides.
pub type Edges = solid | open

// The mine's grid is the block model's, with a border of this many columns all around. A cone that
// leaves the model has to cross the border, so the slope rule alone keeps the pit's walls inside.
const border = 1

// The top of cone.stet says when to use `cone_floor` and when `steps`.
pub type Mine {
  pub readonly grid: Grid,
  pub readonly origin: Cell,
  pub readonly blocks: List<Block>,
  pub readonly economics: Economics,
  pub readonly slope: Slope,
  pub readonly protected: List<Area>,
  pub readonly cone_floor: List<Offset>,
  pub readonly steps: List<Offset>,
  pub readonly row_count: Size,
  pub readonly missing_count: Int,  // The blocks that the model leaves out, which count as air.
  pub readonly rows: ProofOnly<List<Row>>,  // These are the block model's.
} where blocks.size == grid.cell_count()
  claim @slope.is_floor(@cone_floor, @grid)
  // Each row is the block at its own coordinates, and no other block weighs or earns anything.
  claim deposit.are_apart(@rows) and is_laid_out(@rows, @grid, @origin, @blocks)

spec fn is_laid_out(rows: [Row], grid: Grid, origin: Cell, blocks: [Block]) -> Bool {
  blocks.size == grid.cell_count()
    and (every row in rows {
      row.is_inside(grid, origin)
        and blocks[row.index(grid, origin)].mass == row.kilograms()
        and blocks[row.index(grid, origin)].kind is not :outside
    })
    and every index, block in blocks {
      (block.mass == 0 and block.value == 0) or any row in rows { row.index(grid, origin) == index }
    }
}

pub type AreaOffGrid { area: Area }

AreaOffGrid is Shown {
  fn text(self) -> Text { "the protected area {@area} covers none of the blocks" }
}

pub fn Mine.new(
  deposit: Deposit,
  economics: Economics,
  slope: Slope,
  protected: [Area],
  edges: Edges,
) -> Mine {
  claim if succeeds {
    identical(result.rows, deposit.rows)
      and result.protected == protected
      and identical(result.slope, slope)
  }

  // Such an area is most likely in the wrong units, and the ground that was meant has no
  // protection.
  if protected.first_where(area => not overlaps(area, deposit)) is some(area) {
    fail AreaOffGrid { area }
  }

  grid = Grid {
    ..deposit.grid,
    width: deposit.grid.width + 2 * border,
    length: deposit.grid.length + 2 * border,
  }

  origin = Cell { ..deposit.origin, x: deposit.origin.x - border, y: deposit.origin.y - border }
  var blocks = List<Block>(), turnover = 0
  for index in 0..grid.cell_count() {
    invariant blocks.size == index

    block = block_at(grid.cell(index), deposit, economics, edges)
    turnover += block.value.abs()
    if turnover > max_cents { fail TooValuable {} }
    blocks.push(block)
  }

  proof border_moves_no_row(deposit, grid, origin, blocks)
  cone_floor = slope.cone_floor(grid)
  Mine {
    grid,
    origin,
    blocks,
    economics,
    slope,
    protected,
    cone_floor,
    steps: slope.steps(cone_floor),
    row_count: deposit.row_count,
    missing_count: deposit.grid.cell_count() - deposit.row_count,
    rows: deposit.rows,
  }
}

fn overlaps(area: Area, deposit: Deposit) -> Bool {
  area.xs.first < deposit.origin.x + deposit.grid.width
    and deposit.origin.x <= area.xs.last
    and area.ys.first < deposit.origin.y + deposit.grid.length
    and deposit.origin.y <= area.ys.last
}

// The border has ground wherever the model's nearest column has.
fn block_at(cell: Cell, deposit: Deposit, economics: Economics, edges: Edges) -> Block {
  claim if succeeds { stands_for(result, cell, deposit) }

  own = Cell { ..cell, x: cell.x - border, y: cell.y - border }
  nearest = Cell {
    ..cell,
    x: own.x.clamp(0, deposit.grid.width - 1),
    y: own.y.clamp(0, deposit.grid.length - 1),
  }

  rock = deposit.rocks[deposit.grid.index(nearest)]
  if rock.mass == 0 { return Block { kind: :air } }
  if own != nearest {
    return Block { kind: if edges is :solid { :outside } else { :air } }
  }

  appraisal = economics.appraise(rock)
  kind: Kind = if appraisal.is_ore { :ore } else { :waste }
  Block { kind, mass: rock.mass, grade: rock.grade, value: appraisal.value }
}

// Whether the block is the deposit's rock for this cell of the mine, or else is in the border.
spec fn stands_for(block: Block, cell: Cell, deposit: Deposit) -> Bool {
  is_border = not (border <= cell.x < border + deposit.grid.width
    and border <= cell.y < border + deposit.grid.length
    and 0 <= cell.layer < deposit.grid.layers)
  if is_border { return block.mass == 0 and block.value == 0 }
  own = Cell { ..cell, x: cell.x - border, y: cell.y - border }
  rock = deposit.rocks[deposit.grid.index(own)]
  block.mass == rock.mass and block.kind is not :outside and (block.mass > 0 or block.value == 0)
}

proof fn border_moves_no_row(deposit: Deposit, grid: Grid, origin: Cell, blocks: [Block]) {
  require grid.width == deposit.grid.width + 2 * border,
    grid.length == deposit.grid.length + 2 * border
  require grid.layers == deposit.grid.layers, origin.layer == deposit.origin.layer
  require origin.x == deposit.origin.x - border, origin.y == deposit.origin.y - border
  require blocks.size == grid.cell_count()
  require every index, block in blocks { stands_for(block, grid.cell(index), deposit) }
  claim is_laid_out(deposit.rows, grid, origin, blocks)
}

// What each block would earn at a price that's no higher than the mine's own.
pub fn Mine.values_at(self, price: Price) -> List<Cents> {
  require price <= @economics.price

  cheaper = Economics { ..@economics, price }
  @blocks.map(block => {
    if block.kind is not :ore { return block.value }

    // A loss that's too large to count keeps the block out of the pit, whatever its exact size.
    appraisal = cheaper.appraise(Rock { mass: block.mass, grade: block.grade }) catch _ {
      return economics.ruinous_value
    }

    appraisal.value
  })
}

// A layer's first and last cells that are in the block model, and not in the border.
pub fn Mine.corners(self, layer: Int) -> (Cell, Cell) {
  first = Cell { x: border, y: border, layer }
  (first, Cell { x: @grid.width - 1 - border, y: @grid.length - 1 - border, layer })
}

// The cell in the block model's own coordinates.
pub fn Mine.name_of(self, cell: Cell) -> Cell {
  Cell { x: cell.x + @origin.x, y: cell.y + @origin.y, layer: cell.layer + @origin.layer }
}

pub fn Mine.is_protected(self, cell: Cell) -> Bool {
  name = @name_of(cell)
  @blocks[@grid.index(cell)].mass > 0 and @protected.any(area => area.covers(name.x, name.y))
}

// Whether the block itself may never be dug.
pub fn Mine.is_untouchable(self, cell: Cell) -> Bool {
  @blocks[@grid.index(cell)].kind is :outside or @is_protected(cell)
}

// Visits the blocks that are one of the slope's steps above this one. Together with those above
// them, and so on, they are all that the slope rule puts above it.
pub fn Mine.each_above(self, block: Int, visit: fn(Int)) {
  @each_above_while(block, above => {
    visit(above)
    true
  })
}

pub fn Mine.each_below(self, block: Int, visit: fn(Int)) {
  @each_below_while(block, below => {
    visit(below)
    true
  })
}

// These two go from the nearest layer outward, and stop when `visit` returns false.
pub fn Mine.each_above_while(self, block: Int, visit: fn(Int) -> Bool) {
  cell = @grid.cell(block)
  for step in @steps {
    if step.rise > cell.layer { break }
    if @grid.has(cell.above(step)) and not visit(@grid.index(cell.above(step))) { break }
  }
}

pub fn Mine.each_below_while(self, block: Int, visit: fn(Int) -> Bool) {
  cell = @grid.cell(block)
  for step in @steps {
    if cell.layer + step.rise >= @grid.layers { break }
    if @grid.has(cell.below(step)) and not visit(@grid.index(cell.below(step))) { break }
  }
}

// Flags the cells that pass `test`, and all that can't be dug without one of those.
pub fn Mine.depending_on(self, test: fn(Cell) -> Bool) -> List<Bool> {
  var flags = List<Bool>()
  for block in 0..@blocks.size {
    var depends = test(@grid.cell(block))
    @each_above(block, above => if flags[above] { depends = true })
    flags.push(depends)
  }

  flags
}
