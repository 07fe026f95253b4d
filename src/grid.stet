// Positions in a box of blocks. Layers count downward, so a smaller layer is higher.

pub data Cell { x: Int, y: Int, layer: Int }

Cell is Shown {
  fn text(self) -> LogLine { "x {@x}, y {@y}, layer {@layer}" }
}

// The way from a cell to one that is `rise` layers higher.
pub data Offset { dx: Shift, dy: Shift, rise: Shift }

pub type Shift = Int where -2 * max_extent <= it <= 2 * max_extent

pub fn Cell.above(self, offset: Offset) -> Cell {
  Cell { x: @x + offset.dx, y: @y + offset.dy, layer: @layer - offset.rise }
}

pub fn Cell.below(self, offset: Offset) -> Cell {
  Cell { x: @x - offset.dx, y: @y - offset.dy, layer: @layer + offset.rise }
}

// This is more than the span of a block model's coordinates.
const max_extent = 4_000_000

pub type Extent = Int where 1 <= it <= max_extent

// A box whose cells count from 0 along each axis.
pub data Grid { width: Extent, length: Extent, layers: Extent }
  where i128(width * length) * layers <= 1 << 48  // No list is longer.

pub fn Grid.column_count(self) -> Size { @width * @length }

pub fn Grid.cell_count(self) -> Size { @column_count() * @layers }

pub fn Grid.has(self, cell: Cell) -> Bool {
  0 <= cell.x < @width and 0 <= cell.y < @length and 0 <= cell.layer < @layers
}

// The index of the cell at the top of this one's column.
pub fn Grid.column(self, cell: Cell) -> Int { cell.y * @width + cell.x }

// A cell's place in a list that has an item for each. A higher cell always comes earlier.
pub fn Grid.index(self, cell: Cell) -> Int {
  require @has(cell)
  claim 0 <= result < @cell_count() and @cell(result) == cell

  @index_in(@column(cell), cell.layer)
}

pub fn Grid.index_in(self, column: Int, layer: Int) -> Int { layer * @column_count() + column }

pub fn Grid.cell(self, index: Int) -> Cell {
  require 0 <= index < @cell_count()
  claim @has(result) and @index_in(@column(result), result.layer) == index

  column = index % @column_count()
  Cell { x: column % @width, y: column / @width, layer: index / @column_count() }
}

test "each cell has its own index, from the top down" {
  grid = Grid { width: 3, length: 2, layers: 4 }
  index = each(0..24)
  expect grid.index(grid.cell(index)) == index and grid.cell(index).layer == index / 6
}
