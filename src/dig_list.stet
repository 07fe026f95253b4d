// The schedule as CSV, which is the order that the mine follows.
import ./calendar { is_dug }
import ./mine { Mine }
import ./plan { Plan }
import ./rules { is_digging_order, keeps_slope }
import ./units { Hundredths }

type GradeInPercent = Decimal(4)

const plain_header = "year,x,y,layer,kind,tonnes,grade,profit\n"
const header_with_stages = "year,x,y,layer,kind,tonnes,grade,profit,stage\n"

fn header(plan: Plan) -> Str {
  if plan.discounting is none { plain_header } else { header_with_stages }
}

pub fn is_header(text: Str) -> Bool { text == plain_header or text == header_with_stages }

// Whether the text is the header, and then a line for each of these blocks and nothing else.
pub spec fn lists(text: [u8], mine: Mine, plan: Plan, order: [Int]) -> Bool {
  require plan.years.size == mine.blocks.size, every block in order { 0 <= block < plan.years.size }

  text == header(plan).bytes + order.flat_map(block => line(mine, plan, block).bytes)
}

pub fn csv_text(mine: Mine, plan: Plan) -> Text {
  require plan.years.size == mine.blocks.size
  proved require keeps_slope(mine, plan.years)
  claim any order: List<Int> {
    is_digging_order(mine, plan.years, order) and lists(result, mine, plan, order)
  }

  var text: Text = header(plan)
  order = in_digging_order(mine, plan.years)
  for at, block in order {
    invariant lists(text, mine, plan, order[..at])

    text.add(line(mine, plan, block))
  }

  text
}

// The blocks of rock that are dug, by year and then from the top down. That's an order in which
// they can be dug, since whatever lies above a block is in a higher layer.
fn in_digging_order(mine: Mine, years: [Int]) -> List<Int> {
  require years.size == mine.blocks.size
  proved require keeps_slope(mine, years)
  claim is_digging_order(mine, years, result)

  List
    .filled_by(years.size, block => block)
    .filter(block => is_dug(years[block]) and mine.blocks[block].mass > 0)
    .sorted_by(block => years[block])
}

fn line(mine: Mine, plan: Plan, index: Int) -> Text {
  require plan.years.size == mine.blocks.size, 0 <= index < plan.years.size

  // It gives the block's year, and its place in the block model's own coordinates.
  spec place = rules.place_of(mine, index)
  claim result.starts_with("{plan.years[index]},{place.x},{place.y},{place.layer},")
  claim result.ends_with("\n")

  block = mine.blocks[index]
  name = mine.name_of(mine.grid.cell(index))
  tonnes = units.exact_tonnes_text(block.mass)
  grade = GradeInPercent.units(block.grade).text().without_trailing_zeros()
  stage: Text = if plan.discounting is some(discounting) {
    ",{discounting.stages.numbers[index]}"
  } else {
    ""
  }

  "{plan.years[index]},{name.x},{name.y},{name.layer},{block.kind.name},"
    + "{tonnes},{grade},{Hundredths.units(block.value)}{stage}\n"
}
