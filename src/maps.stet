// Draws each layer from above, with x growing to the right and y growing up the page.
import unicode
import ./calendar { not_dug }
import ./fate { Fate, Reason }
import ./grid { Cell }
import ./mine { Block, Mine }
import ./totals { Totals }
import ./units { tonnes_text }

const ore_suffix = "*"
const waste_mark = "."
const protected_waste_mark = "#"

// The ruler under a map numbers the columns whose x is a multiple of this.
const ruler_step = 5

// Returns the key, and a map of each layer that has digging or ore. It's empty if none has.
pub fn draw(mine: Mine, fates: [Fate]) -> List<Text> {
  last_year =
    fates.filter_map(fate => if fate is :dug(year) { year } else { none }).max() else not_dug
  cell_width = "{last_year}{ore_suffix}".size

  var maps = List<Text>()
  for layer in 0..mine.grid.layers {
    heading = layer_heading(mine, fates, layer) else continue
    maps.push(heading + layer_map(mine, fates, layer, cell_width))
  }

  if maps.is_empty() { maps } else { [key()] + maps }
}

fn key() -> Text {
  var rows: List<List<Text>> = [
    ["3{ore_suffix}", "ore dug in year 3"],
    ["3", "waste dug in year 3"],
    [waste_mark, "waste left"],
    [protected_waste_mark, "waste left: under a protected area"],
  ]
  for reason in Reason.all { rows.push([reason.mark, "ore left: {reason.label}"]) }
  "Maps have x across and y up the page. A blank is air.\n" + unicode.format_table(rows, [])
}

fn layer_heading(mine: Mine, fates: [Fate], layer: Int) -> Text? {
  var dug = Totals(), left = Totals()
  for column in 0..mine.grid.column_count() {
    index = mine.grid.index_in(column, layer)
    if fates[index] is :dug(_) { dug.add(mine.blocks[index]) }
    if fates[index] is :ore_left(_) { left.add(mine.blocks[index]) }
  }

  if dug.blocks == 0 and left.blocks == 0 { return none }
  "Layer {layer + mine.origin.layer}: {tonnes_text(dug.waste)} t of waste and "
    + "{tonnes_text(dug.ore)} t of ore dug, {tonnes_text(left.ore)} t of ore left\n"
}

fn layer_map(mine: Mine, fates: [Fate], layer: Int, cell_width: Int) -> Text {
  (first, last) = mine.corners(layer)
  (first_name, last_name) = (mine.name_of(first), mine.name_of(last))
  label_width = max("{first_name.y}".size, "{last_name.y}".size)

  var map = ""
  for y in reverse first.y..=last.y {
    var line = "{y + mine.origin.y}".pad_start(label_width) + "  "
    for x in first.x..=last.x {
      index = mine.grid.index(Cell { x, y, layer })
      line.add(cell_text(fates[index], mine.blocks[index]).pad_start(cell_width))
    }

    map.add("{line.trim_end()}\n")
  }

  map.add("{" ".repeat(label_width + 2)}{ruler(first_name.x, last_name.x, cell_width)}\n")
  map
}

fn cell_text(fate: Fate, block: Block) -> Text {
  match fate {
    :air => ""
    :dug(year) => if block.kind is :ore { "{year}{ore_suffix}" } else { "{year} " }
    :ore_left(reason) => "{reason.mark} "
    :waste_left => "{waste_mark} "
    :protected_waste => "{protected_waste_mark} "
  }
}

// Each number begins under its column's mark. One that would run into the last is left out.
fn ruler(first_x: Int, last_x: Int, cell_width: Int) -> Text {
  var line = ""
  for x in first_x..=last_x {
    start = (x - first_x + 1) * cell_width - 2
    if x == first_x or (x % ruler_step == 0 and start > line.size) {
      line = line.pad_end(start) + "{x}"
    }
  }

  line
}
