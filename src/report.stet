// The tables of the report.
import unicode
import ./capacities { Capacities }
import ./fate { Fate, Reason }
import ./mine { Mine }
import ./schedule { not_dug }
import ./totals { Totals }
import ./units { Kilograms, money_text, tonnes_text }

pub fn yearly_table(mine: Mine, years: [Int], capacities: Capacities) -> Text {
  var by_year = List.filled(years.max() else not_dug, Totals()), pit = Totals()
  for index, block in mine.blocks {
    if years[index] == not_dug { continue }
    by_year[years[index] - 1].add(block)
    pit.add(block)
  }

  if by_year.is_empty() { return "No pit would make a profit, so nothing is dug.\n" }

  var rows: List<List<Text>> = [
    ["Year", "Dug t", "Waste t", "Ore t", "P2O5 %", "Profit", "Digging used", "Plant fed"],
  ]
  for earlier, totals in by_year {
    year = earlier + 1
    digging_used = share_text(totals.mass(), capacities.digging_in(year))
    plant_fed = share_text(totals.ore, capacities.plant_in(year))
    rows.push(tonnage_cells("{year}", totals) + [digging_used, plant_fed])
  }

  rows.push(tonnage_cells("Total", pit))
  size = pit.blocks.with_noun("block", "blocks")
  "The best pit has {size}, takes {by_year.size.with_noun("year", "years")} "
    + "and earns {money_text(pit.value)}.\n\n"
    + labeled_table(rows)
}

pub fn ore_left_table(mine: Mine, fates: [Fate]) -> Text {
  var by_reason = List.filled(Reason.all.size, Totals())
  for index, block in mine.blocks {
    if fates[index] is :ore_left(reason) { by_reason[Int(reason)].add(block) }
  }

  if by_reason.all(totals => totals.blocks == 0) { return "No ore is left behind.\n" }

  var rows: List<List<Text>> = [
    ["Ore left behind", "Blocks", "Ore t", "P2O5 %", "Profit if it lay open"],
  ]
  for reason in Reason.all {
    totals = by_reason[Int(reason)]
    if totals.blocks == 0 { continue }
    rows.push([
      reason.label,
      totals.blocks.with_commas(),
      tonnes_text(totals.ore),
      totals.grade_text(),
      money_text(totals.value),
    ])
  }

  labeled_table(rows)
}

fn tonnage_cells(label: Str, totals: Totals) -> List<Text> {
  [
    label,
    tonnes_text(totals.mass()),
    tonnes_text(totals.waste),
    tonnes_text(totals.ore),
    totals.grade_text(),
    money_text(totals.value),
  ]
}

fn share_text(used: Kilograms, capacity: Kilograms) -> Text {
  if capacity == 0 { "-" } else { "{(100.0 * F64(used) / F64(capacity)).to_fixed(1)}%" }
}

// The first column is words, and the rest are numbers.
fn labeled_table(rows: [List<Text>]) -> Text {
  alignments = List.filled_by(rows[0].size, at => if at == 0 { unicode.Align.left } else { :right })
  unicode.format_table(rows, alignments)
}
