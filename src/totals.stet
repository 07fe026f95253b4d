// What a group of blocks adds up to.
import ./mine { Block }
import ./units { Cents, Hundredths, Kilograms }

pub type Totals {
  pub readonly blocks: Int = 0,
  pub readonly ore: Kilograms = 0,
  pub readonly waste: Kilograms = 0,
  pub readonly value: Cents = 0,
  ore_times_grade: i128 = 0,
}

pub fn Totals.new() -> Totals { Totals {} }

pub fn Totals.add(edit self, block: Block) {
  if block.mass == 0 { return }
  @blocks += 1
  @ore += block.ore_mass()
  @waste += block.waste_mass()
  @value += block.value
  @ore_times_grade += i128(block.ore_mass()) * block.grade
}

pub fn Totals.mass(self) -> Kilograms { @ore + @waste }

// The ore's grade in percent, weighted by its tonnes.
pub fn Totals.grade_text(self) -> Text {
  if @ore == 0 { return "-" }
  one_hundredth = i128(@ore) * (units.grade_per_percent / 100)
  Hundredths.units(Int((@ore_times_grade + one_hundredth / 2) / one_hundredth)).text()
}

test "the grade is the ore's alone, by weight, and air isn't a block" {
  var totals = Totals()
  expect totals.grade_text() == "-"
  totals.add(Block { kind: :ore, mass: 1000, grade: 300_000, value: 7 })
  totals.add(Block { kind: :ore, mass: 2000, grade: 200_000, value: 5 })
  totals.add(Block { kind: :waste, mass: 9000, grade: 10_000, value: -2 })
  totals.add(Block { kind: :air })
  expect totals.grade_text() == "23.33"
  expect (totals.blocks, totals.ore, totals.mass(), totals.value) == (3, 3000, 12_000, 10)
}
