// The schedule as CSV, which is the order that the mine follows.
import ./mine { Mine }
import ./rules { is_digging_order, keeps_slope }
import ./schedule { not_dug }
import ./units { Hundredths }

type GradeInPercent = Decimal(4)

const header = "year,x,y,layer,kind,tonnes,grade,profit\n"

// Whether the text is the header, and then a line for each of these blocks and nothing else.
pub spec fn lists(text: [u8], mine: Mine, years: [Int], order: [Int]) -> Bool {
  require years.size == mine.blocks.size, every block in order { 0 <= block < years.size }

  text == header.bytes + order.flat_map(block => line(mine, years, block).bytes)
}

pub fn csv_text(mine: Mine, years: [Int]) -> Text {
  require years.size == mine.blocks.size
  proved require keeps_slope(mine, years)
  claim any order: List<Int> {
    is_digging_order(mine, years, order) and lists(result, mine, years, order)
  }

  var text: Text = header
  order = in_digging_order(mine, years)
  for at, block in order {
    invariant lists(text, mine, years, order[..at])

    text.add(line(mine, years, block))
  }

  text
}

// The blocks of rock that are dug, by year and then from the top down. That's an order in which
// they can be dug, since whatever lies above a block is in a higher layer.
fn in_digging_order(mine: Mine, years: [Int]) -> List<Int> {
  require years.size == mine.blocks.size
  proved require keeps_slope(mine, years)
  claim is_digging_order(mine, years, result)

  List
    .filled_by(years.size, block => block)
    .filter(block => years[block] > not_dug and mine.blocks[block].mass > 0)
    .sorted_by(block => years[block])
}

fn line(mine: Mine, years: [Int], index: Int) -> Text {
  require years.size == mine.blocks.size, 0 <= index < years.size

  // It gives the block's year, and its place in the block model's own coordinates.
  spec place = rules.place_of(mine, index)
  claim result.starts_with("{years[index]},{place.x},{place.y},{place.layer},")
  claim result.ends_with("\n")

  block = mine.blocks[index]
  name = mine.name_of(mine.grid.cell(index))
  tonnes = units.exact_tonnes_text(block.mass)
  grade = GradeInPercent.units(block.grade).text().without_trailing_zeros()
  "{years[index]},{name.x},{name.y},{name.layer},{block.kind.name},"
    + "{tonnes},{grade},{Hundredths.units(block.value)}\n"
}
