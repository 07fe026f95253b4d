// Puts the pit's blocks in an order that reaches ore after little waste.
//
// Each column's target is its highest ore that's still in the ground. A target's cut is the block
// and all that's left above it. We keep taking the cut with the smallest share of waste. A cut
// makes those beside it cheaper, so in a flat bed the pit grows from one opening, as a strip mine
// does.
//
// A cut may hold other ore, which makes a deep one look cheap although most of its waste comes
// first. A barren spot in an upper bed offers such a cut from the start. So a target can be made to
// wait until that ore is gone.
import ./cone { Cone }
import ./grid { Cell }
import ./min_tree { MinTree }
import ./mine { Block, Mine }
import ./stages { Stages }
import ./units { Grade, Kilograms }

data Load { ore: Kilograms = 0, waste: Kilograms = 0 }

fn Load.of(block: Block) -> Load { Load { ore: block.ore_mass(), waste: block.waste_mass() } }

fn Load.plus(self, other: Load) -> Load {
  Load { ore: @ore + other.ore, waste: @waste + other.waste }
}

fn Load.minus(self, other: Load) -> Load {
  Load { ore: @ore - other.ore, waste: @waste - other.waste }
}

// Which of the other ore in its cut a target waits for.
pub type Waiting =
  | for_nothing
  | for_missing_beds  // The ore in the layers where its own column still has only waste.
  | for_all_ore

// `awaited` is that ore's weight. It's all the cut's other ore from the layer `top` down.
data Target { layer: Int, grade: Grade, cut: Load, top: Int, awaited: Kilograms }

const million = 1_000_000

// The lowest goes first. Between cuts with the same share of waste, that's the richer ore.
fn Target.priority(self) -> Int {
  waste_share = (F64(@cut.waste) / F64(@cut.waste + @cut.ore) * F64(million)).to_int(0, million)
    else panic("a cut has its target's ore")
  waste_share * (million + 1) + (million - @grade)
}

data Column { floor: Int = 0, target: Target? = none }  // `floor` is the next layer to be dug.

type Excavation {
  waiting: Waiting,
  cone: Cone,
  columns: List<Column>,
  priorities: MinTree,  // This has a slot for each column, which is empty while its target waits.

  // For each cell, all that was above it in its column at the start. It has an extra layer below.
  overhead: List<Load>,
}

// Each block comes after all those above it. Air is included, since cones pass through it.
pub fn digging_order(mine: Mine, pit: [Bool], waiting: Waiting = :for_nothing) -> List<Int> {
  var excavation = Excavation(mine, waiting)
  excavation.dig_out(mine, pit)
}

// The same, but each stage is finished before the next one begins.
pub fn order_by_stage(mine: Mine, stages: Stages) -> List<Int> {
  var excavation = Excavation(mine, :for_nothing), order = List<Int>()
  for stage in 1..=stages.prices.size {
    order.append(excavation.dig_out(mine, stages.pit_after(stage)))
  }

  order
}

// Digs what's left of this pit, and returns those blocks in order.
fn Excavation.dig_out(edit self, mine: Mine, pit: [Bool]) -> List<Int> {
  for column in 0..mine.grid.column_count() { @choose_target(mine, pit, column) }

  var order = List<Int>()
  while @priorities.least() is some(column) {
    target = @columns[column].target else panic("only a target has a priority")
    cut = @blocks_of_cut(mine, Cell { ..mine.grid.cell(column), layer: target.layer })
    for block in cut { @dig(mine, pit, block) }
    order.append(cut)
  }

  order
}

fn Excavation.new(mine: Mine, waiting: Waiting) -> Excavation {
  column_count = mine.grid.column_count()
  var overhead = List.filled(column_count, Load {})
  for index, block in mine.blocks { overhead.push(overhead[index].plus(Load.of(block))) }
  Excavation {
    waiting,
    cone: Cone(mine),
    columns: List.filled(column_count, Column {}),
    priorities: MinTree(column_count),
    overhead,
  }
}

// Visits the lowest cell of the cut in each column where some of the cut is left.
fn Excavation.each_column_of_cut(self, mine: Mine, target: Cell, visit: fn(Int, Int)) {
  @cone.each_column(mine.grid, target, target.layer, (column, rise) => {
    lowest = target.layer - rise
    if @columns[column].floor <= lowest { visit(column, lowest) }
  })
}

// These are listed from the top down.
fn Excavation.blocks_of_cut(self, mine: Mine, target: Cell) -> List<Int> {
  var blocks: List<Int> = [mine.grid.index(target)]
  @each_column_of_cut(mine, target, (column, lowest) => {
    for layer in @columns[column].floor..=lowest { blocks.push(mine.grid.index_in(column, layer)) }
  })

  blocks.sorted()
}

// What's left of a column between these layers, with both included.
fn Excavation.load_left(self, mine: Mine, column: Int, top: Int, lowest: Int) -> Load {
  higher = @overhead[mine.grid.index_in(column, max(top, @columns[column].floor))]
  @overhead[mine.grid.index_in(column, lowest + 1)].minus(higher)
}

fn Excavation.new_target(self, mine: Mine, block: Int) -> Target {
  cell = mine.grid.cell(block)
  top = match @waiting {
    :for_nothing => cell.layer
    :for_missing_beds => @columns[mine.grid.column(cell)].floor
    :for_all_ore => 0
  }

  var cut = Load.of(mine.blocks[block]), awaited = 0
  @each_column_of_cut(mine, cell, (column, lowest) => {
    cut = cut.plus(@load_left(mine, column, 0, lowest))
    if top <= lowest { awaited += @load_left(mine, column, top, lowest).ore }
  })

  Target { layer: cell.layer, grade: mine.blocks[block].grade, cut, top, awaited }
}

fn Excavation.choose_target(edit self, mine: Mine, pit: [Bool], column: Int) {
  @columns[column].target = none
  @priorities.clear(column)
  for layer in @columns[column].floor..mine.grid.layers {
    block = mine.grid.index_in(column, layer)
    if not pit[block] { break }
    if mine.blocks[block].kind is not :ore { continue }
    target = @new_target(mine, block)
    @columns[column].target = target
    if target.awaited == 0 { @priorities.set(column, target.priority()) }
    return
  }
}

fn Excavation.dig(edit self, mine: Mine, pit: [Bool], block: Int) {
  cell = mine.grid.cell(block)
  column = mine.grid.column(cell)
  @columns[column].floor += 1
  if mine.blocks[block].mass == 0 { return }

  @lighten_cuts_below(mine, cell, Load.of(mine.blocks[block]))
  if @columns[column].target?.layer == cell.layer { @choose_target(mine, pit, column) }
}

fn Excavation.lighten_cuts_below(edit self, mine: Mine, cell: Cell, load: Load) {
  @cone.each_column(mine.grid, cell, mine.grid.layers - 1 - cell.layer, (column, rise) => {
    if edit @columns[column].target is some(target) and target.layer >= cell.layer + rise {
      target.cut = target.cut.minus(load)
      if cell.layer >= target.top { target.awaited -= load.ore }
      if target.awaited == 0 { @priorities.set(column, target.priority()) }
    }
  })
}
