// The schedule as CSV, for other programs.
import ./mine { Mine }
import ./schedule { not_dug }
import ./units { Hundredths }

type GradeInPercent = Decimal(4)

// The blocks of rock that are dug, by year and then from the top down. That's an order in which
// they can be dug, since whatever lies above a block is in a higher layer.
fn in_digging_order(mine: Mine, years: [Int]) -> List<Int> {
  List
    .filled_by(years.size, block => block)
    .filter(block => years[block] != not_dug and mine.blocks[block].mass > 0)
    .sorted_by(block => years[block])
}

pub fn csv_text(mine: Mine, years: [Int]) -> Text {
  var text = "year,x,y,layer,kind,tonnes,grade,profit\n"
  for index in in_digging_order(mine, years) {
    block = mine.blocks[index]
    name = mine.name_of(mine.grid.cell(index))
    tonnes = units.exact_tonnes_text(block.mass)
    grade = GradeInPercent.units(block.grade).text().without_trailing_zeros()
    text.add("{years[index]},{name.x},{name.y},{name.layer},{block.kind.name},")
    text.add("{tonnes},{grade},{Hundredths.units(block.value)}\n")
  }

  text
}
