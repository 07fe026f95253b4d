const prices = Economics { price: 200, mining_cost: 3, processing_cost: 16, recovery: 80 }

fn rock(tonnes: Int, percent: Int) -> Rock { Rock { mass: tonnes * 1000, grade: percent * 10_000 } }

test "ore earns its recovered P2O5, less processing and digging" {
  // 100 t at 25% yields 20 t, which sells for 4,000 and costs 1,600 and 300.
  expect prices.appraise(rock(100, 25)) == Appraisal { is_ore: true, value: 2100_00 }
}

test "rock that wouldn't repay its processing is waste" {
  expect prices.appraise(rock(100, each(0, 9, 10))) == Appraisal { is_ore: false, value: -300_00 }
}

test "poor ore is worth processing once it's dug, though it loses money" {
  expect prices.appraise(rock(100, 11)) == Appraisal { is_ore: true, value: -140_00 }
}

test "the plant refuses rock below its lowest grade" {
  strict = Economics { ..prices, min_grade: 25 }
  expect strict.appraise(rock(100, 25)).is_ore
  expect strict.appraise(rock(100, 24)) == Appraisal { is_ore: false, value: -300_00 }
}

test "air is free, and isn't ore whatever its grade" {
  expect prices.appraise(rock(0, 30)) == Appraisal { is_ore: false, value: 0 }
}

test "a value is rounded to the nearest cent" {
  expect prices.appraise(Rock { mass: 1, grade: 0 }).value == 0
  expect prices.appraise(Rock { mass: 5, grade: 0 }).value == -2
  expect prices.appraise(Rock { mass: 5, grade: 250_000 }).value == 11
}

test "the largest numbers are refused, and don't overflow" {
  dearest = Economics { price: 1_000_000_000, mining_cost: 0, processing_cost: 0 }
  expect dearest.appraise(rock(units.max_tonnes, 100)) fails TooValuable {}
}

test "richer rock is never worth less" (
  economics: Economics,
  mass: u32,
  a: units.Grade,
  b: units.Grade,
) {
  poorer = economics.appraise(Rock { mass, grade: min(a, b) })
  richer = economics.appraise(Rock { mass, grade: max(a, b) })
  expect poorer.value <= richer.value and (richer.is_ore or not poorer.is_ore)
}
