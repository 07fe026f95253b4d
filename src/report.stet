// The tables of the report.
import unicode
import ./capacities { Capacities }
import ./fate { Fate, Reason }
import ./mine { Mine }
import ./plan { Discounting, Plan }
import ./schedule { not_dug }
import ./stages { no_stage }
import ./totals { Totals }
import ./units { Cents, Kilograms, money_text, tonnes_text }
import ./worth

pub fn yearly_table(mine: Mine, plan: Plan, capacities: Capacities) -> Text {
  years = plan.years
  var by_year = List.filled(years.max() else not_dug, Totals()), pit = Totals()
  for index, block in mine.blocks {
    if years[index] == not_dug { continue }
    by_year[years[index] - 1].add(block)
    pit.add(block)
  }

  if by_year.is_empty() {
    return "No pit would make a profit, so nothing is dug.\n{missing_note(mine)}"
  }

  var rows: List<List<Text>> = [
    ["Year", "Dug t", "Waste t", "Ore t", "P2O5 %", "Profit", "Digging used", "Plant fed"],
  ]
  for earlier, totals in by_year {
    year = earlier + 1
    digging_used = share_text(totals.mass(), capacities.digging_in(year))
    plant_fed = share_text(totals.ore, capacities.plant_in(year))
    rows.push(tonnage_cells("{year}", totals) + [digging_used, plant_fed])
  }

  rows.push(tonnage_cells("Total", pit))
  size = pit.blocks.with_noun("block", "blocks")
  var summary = "The best pit has {size}, takes {by_year.size.with_noun("year", "years")} "
    + "and earns {money_text(pit.value)}.\n"
  after_cost = worth.after_cost(mine, years, plan.yearly_cost else 0)
  if plan.yearly_cost is some(cost) {
    summary.add("After a yearly cost of {money_text(cost.units)} ")
    summary.add("it earns {money_text(after_cost.sum())}.\n")
    add_money_column(edit rows, "After cost", after_cost)
  }

  if plan.discounting is some(discounting) {
    worths = worth.of_years(after_cost, discounting.rate)
    summary.add(worth_summary(worths.sum(), discounting))
    add_money_column(edit rows, "Worth today", worths)
  }

  "{summary}{missing_note(mine)}\n{labeled_table(rows)}"
}

// Rows that were lost can't be told from air that was left out, so we say what was assumed.
fn missing_note(mine: Mine) -> Text {
  if mine.missing_count == 0 { return "" }
  top = mine.origin.layer
  "Rows read: {mine.row_count.with_commas()}, in layers {top} to {top + mine.grid.layers - 1}. "
    + "Missing blocks taken for air: {mine.missing_count.with_commas()}.\n"
}

// Adds each year's amount and their total to the yearly table, after its other sums of money.
fn add_money_column(edit rows: List<List<Text>>, heading: Str, amounts: List<Cents>) {
  var cells = (amounts + [amounts.sum()]).map(amount => money_text(amount))
  cells.insert(0, heading)
  column = rows[0].find("Digging used") else panic("it's in the header")
  for at, edit row in rows { row.insert(column, cells[at]) }
}

fn worth_summary(total: Cents, discounting: Discounting) -> Text {
  "At {discounting.rate}% a year it is worth {money_text(total)} today. "
    + "In the usual order it would be worth {money_text(discounting.usual_worth)}.\n"
    + if total < 0 { "At this rate the plan doesn't pay.\n" } else { "" }
}

data StageRow { totals: Totals = Totals(), first_year: Int = Int.max_value(), last_year: Int = 0 }

// It's none if there's no discount rate, or nothing is dug.
pub fn stage_table(mine: Mine, plan: Plan) -> Text? {
  some(discounting) = plan.discounting else return none
  prices = discounting.stages.prices
  if prices.is_empty() { return none }

  var by_stage = List.filled(prices.size, StageRow {})
  for index, number in discounting.stages.numbers {
    if number == no_stage or mine.blocks[index].mass == 0 { continue }
    edit stage = by_stage[number - 1]
    stage.totals.add(mine.blocks[index])
    stage.first_year = min(stage.first_year, plan.years[index])
    stage.last_year = max(stage.last_year, plan.years[index])
  }

  var rows: List<List<Text>> = [
    [
      "Stage", "From price", "Blocks", "Waste t", "Ore t", "P2O5 %", "Profit", "First year",
      "Last year",
    ],
  ]
  for earlier, stage in by_stage {
    rows.push([
      "{earlier + 1}",
      money_text(prices[earlier].units),
      stage.totals.blocks.with_commas(),
      tonnes_text(stage.totals.waste),
      tonnes_text(stage.totals.ore),
      stage.totals.grade_text(),
      money_text(stage.totals.value),
      "{stage.first_year}",
      "{stage.last_year}",
    ])
  }

  labeled_table(rows)
}

pub fn ore_left_table(mine: Mine, fates: [Fate]) -> Text {
  var by_reason = List.filled(Reason.all.size, Totals())
  for index, block in mine.blocks {
    if fates[index] is :ore_left(reason) { by_reason[Int(reason)].add(block) }
  }

  if by_reason.all(totals => totals.blocks == 0) { return "No ore is left behind.\n" }

  var rows: List<List<Text>> = [
    ["Ore left behind", "Blocks", "Ore t", "P2O5 %", "Profit if it lay open"],
  ]
  for reason in Reason.all {
    totals = by_reason[Int(reason)]
    if totals.blocks == 0 { continue }
    rows.push([
      reason.label,
      totals.blocks.with_commas(),
      tonnes_text(totals.ore),
      totals.grade_text(),
      money_text(totals.value),
    ])
  }

  labeled_table(rows)
}

fn tonnage_cells(label: Str, totals: Totals) -> List<Text> {
  [
    label,
    tonnes_text(totals.mass()),
    tonnes_text(totals.waste),
    tonnes_text(totals.ore),
    totals.grade_text(),
    money_text(totals.value),
  ]
}

fn share_text(used: Kilograms, capacity: Kilograms) -> Text {
  if capacity == 0 { "-" } else { "{(100.0 * F64(used) / F64(capacity)).to_fixed(1)}%" }
}

// The first column is words, and the rest are numbers.
fn labeled_table(rows: [List<Text>]) -> Text {
  alignments = List.filled_by(rows[0].size, at => if at == 0 { unicode.Align.left } else { :right })
  unicode.format_table(rows, alignments)
}
