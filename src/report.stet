// The report: its opening sentences and its tables, and then the maps.
import unicode
import ./calendar { is_dug }
import ./capacities { Capacities }
import ./fate { Fate, Reason }
import ./maps
import ./mine { Mine }
import ./plan { Plan }
import ./stages { Stages, no_stage }
import ./totals { Totals }
import ./units { Cents, Kilograms, money_text, tonnes_text }
import ./worth

pub fn text(mine: Mine, plan: Plan, capacities: Capacities, with_maps: Bool) -> Text {
  accounts = Accounts(mine, plan)
  fates = fate.fates(mine, plan.years)
  var sections: List<Text> = [summary(plan, accounts) + missing_note(mine)]
  if not accounts.by_year.is_empty() {
    sections.push(yearly_table(plan, accounts, capacities))
    if plan.discounting is some(discounting) {
      sections.push(stage_table(mine, plan.years, discounting.stages))
    }
  }

  sections.push(ore_left_table(mine, fates))
  if with_maps { sections.append(maps.draw(mine, fates)) }
  sections.join("\n")
}

// The figures that the summary and the yearly table share. The lists begin with year 1.
data Accounts {
  pit: Totals,
  by_year: List<Totals>,
  after_cost: List<Cents>,
  worths: List<Cents>,  // It's empty if there's no discount rate.
}

fn Accounts.new(mine: Mine, plan: Plan) -> Accounts {
  years = plan.years
  var by_year = List.filled(calendar.last_year(years), Totals()), pit = Totals()
  for index, block in mine.blocks {
    if not is_dug(years[index]) { continue }
    by_year[years[index] - 1].add(block)
    pit.add(block)
  }

  after_cost = worth.after_cost(mine, years, plan.yearly_cost else 0)
  worths = plan.discounting.map(discounting => worth.of_years(after_cost, discounting.rate)) else []
  Accounts { pit, by_year, after_cost, worths }
}

fn summary(plan: Plan, accounts: Accounts) -> Text {
  if accounts.by_year.is_empty() { return "No pit would make a profit, so nothing is dug.\n" }

  size = accounts.pit.blocks.with_noun("block", "blocks")
  length = accounts.by_year.size.with_noun("year", "years")
  var lines =
    "The best pit has {size}, takes {length} and earns {money_text(accounts.pit.value)}.\n"
  if plan.yearly_cost is some(cost) {
    lines.add("After a yearly cost of {money_text(cost.units)} ")
    lines.add("it earns {money_text(accounts.after_cost.sum())}.\n")
  }

  if plan.discounting is some(discounting) {
    total = accounts.worths.sum()
    lines.add("At {discounting.rate}% a year it is worth {money_text(total)} today. ")
    lines.add("In the usual order it would be worth {money_text(discounting.usual_worth)}.\n")
    if total < 0 { lines.add("At this rate the plan doesn't pay.\n") }
  }

  lines
}

// Rows that were lost can't be told from air that was left out, so we say what was assumed.
fn missing_note(mine: Mine) -> Text {
  if mine.missing_count == 0 { return "" }
  top = mine.origin.layer
  "Rows read: {mine.row_count.with_commas()}, in layers {top} to {top + mine.grid.layers - 1}. "
    + "Missing blocks taken for air: {mine.missing_count.with_commas()}.\n"
}

// A column that an option adds to the yearly table, with an amount for each year.
data MoneyColumn { heading: Text, amounts: List<Cents> }

fn yearly_table(plan: Plan, accounts: Accounts, capacities: Capacities) -> Text {
  var added = List<MoneyColumn>()
  if plan.yearly_cost is not none {
    added.push(MoneyColumn { heading: "After cost", amounts: accounts.after_cost })
  }

  if plan.discounting is not none {
    added.push(MoneyColumn { heading: "Worth today", amounts: accounts.worths })
  }

  headings: List<Text> = ["Year", "Dug t", "Waste t", "Ore t", "P2O5 %", "Profit"]
  var rows: List<List<Text>> = [
    headings + added.map(column => column.heading) + ["Digging used", "Plant fed"],
  ]
  for earlier, totals in accounts.by_year {
    year = earlier + 1
    amounts = added.map(column => money_text(column.amounts[earlier]))
    digging_used = share_text(totals.mass(), capacities.digging_in(year))
    plant_fed = share_text(totals.ore, capacities.plant_in(year))
    rows.push(tonnage_cells("{year}", totals) + amounts + [digging_used, plant_fed])
  }

  sums = added.map(column => money_text(column.amounts.sum()))
  rows.push(tonnage_cells("Total", accounts.pit) + sums)
  labeled_table(rows)
}

fn tonnage_cells(label: Str, totals: Totals) -> List<Text> {
  [
    label,
    tonnes_text(totals.mass()),
    tonnes_text(totals.waste),
    tonnes_text(totals.ore),
    totals.grade_text(),
    money_text(totals.value),
  ]
}

fn share_text(used: Kilograms, capacity: Kilograms) -> Text {
  if capacity == 0 { "-" } else { "{(100.0 * F64(used) / F64(capacity)).to_fixed(1)}%" }
}

data StageRow { totals: Totals = Totals(), first_year: Int = Int.max_value(), last_year: Int = 0 }

fn stage_table(mine: Mine, years: [Int], stages: Stages) -> Text {
  var by_stage = List.filled(stages.prices.size, StageRow {})
  for index, number in stages.numbers {
    if number == no_stage or mine.blocks[index].mass == 0 { continue }
    edit stage = by_stage[number - 1]
    stage.totals.add(mine.blocks[index])
    stage.first_year = min(stage.first_year, years[index])
    stage.last_year = max(stage.last_year, years[index])
  }

  var rows: List<List<Text>> = [
    [
      "Stage", "From price", "Blocks", "Waste t", "Ore t", "P2O5 %", "Profit", "First year",
      "Last year",
    ],
  ]
  for earlier, stage in by_stage {
    rows.push([
      "{earlier + 1}",
      money_text(stages.prices[earlier].units),
      stage.totals.blocks.with_commas(),
      tonnes_text(stage.totals.waste),
      tonnes_text(stage.totals.ore),
      stage.totals.grade_text(),
      money_text(stage.totals.value),
      "{stage.first_year}",
      "{stage.last_year}",
    ])
  }

  labeled_table(rows)
}

fn ore_left_table(mine: Mine, fates: [Fate]) -> Text {
  var by_reason = List.filled(Reason.all.size, Totals())
  for index, block in mine.blocks {
    if fates[index] is :ore_left(reason) { by_reason[Int(reason)].add(block) }
  }

  if by_reason.all(totals => totals.blocks == 0) { return "No ore is left behind.\n" }

  var rows: List<List<Text>> = [
    ["Ore left behind", "Blocks", "Ore t", "P2O5 %", "Profit if it lay open"],
  ]
  for reason in Reason.all {
    totals = by_reason[Int(reason)]
    if totals.blocks == 0 { continue }
    rows.push([
      reason.label,
      totals.blocks.with_commas(),
      tonnes_text(totals.ore),
      totals.grade_text(),
      money_text(totals.value),
    ])
  }

  labeled_table(rows)
}

// The first column is words, and the rest are numbers.
fn labeled_table(rows: [List<Text>]) -> Text {
  alignments = List.filled_by(rows[0].size, at => if at == 0 { unicode.Align.left } else { :right })
  unicode.format_table(rows, alignments)
}
