// The slope's cone as rows of columns, which is quick to walk where most of it is off the grid.
//
// A cone is kept in three forms, each for its own job:
// - `Mine.steps`, by `each_above` and `each_below`, is the few offsets from which the whole cone
//   follows. Use it for a rule that passes from block to block, such as which is dug first. It
//   visits only part of a cone, so it can't weigh one.
// - `Mine.cone_floor` is the lowest cell in each column, nearest layer first. Use it to search a
//   cut that may end early. It's proved to cover the cone, which the audit of the slope relies on.
// - `Cone` has the same cells, but visits only those on the grid. Use it to go over whole cones
//   many times, upward or downward, as sequence.stet does.
import ./grid { Cell, Grid }
import ./mine { Mine }

// For each distance along y and then along x, the rise to the cone's lowest cell in that column.
pub type Cone { rises: List<List<Int>> }

pub fn Cone.new(mine: Mine) -> Cone {
  quarter = mine.cone_floor.filter(offset => offset.dx >= 0 and offset.dy >= 0)
  var rises = List<List<Int>>()
  for offset in quarter.sorted_by(each_offset => each_offset.dx) {
    rises.grow_to(offset.dy + 1, [])
    rises[offset.dy].push(offset.rise)
  }

  Cone { rises }
}

// Visits each column that a cone reaches within `height` layers of the cell, and gives its rise.
pub fn Cone.each_column(self, grid: Grid, cell: Cell, height: Int, visit: fn(Int, Int)) {
  rows = @rises.partition_point(row => row[0] <= height)
  for y in max(cell.y - rows + 1, 0)..min(cell.y + rows, grid.length) {
    row = @rises[(y - cell.y).abs()]
    reach = row.partition_point(rise => rise <= height)
    for x in max(cell.x - reach + 1, 0)..min(cell.x + reach, grid.width) {
      visit(y * grid.width + x, row[(x - cell.x).abs()])
    }
  }
}
