import ./calendar { not_dug }
import ./worlds { section }

test "the first year is discounted too" {
  expect of_years([210_00, 30_00], 10) == [190_91, 24_79]
  expect of_years([0, 225_32], 12.5) == [0, 178_03]
}

test "at 0% each year is worth its profit, however large" {
  expect of_years([economics.max_cents, -1, -economics.max_cents], 0)
    == [economics.max_cents, -1, -economics.max_cents]
}

test "half a cent rounds away from zero" {
  sign = each(1, -1)
  expect of_years([sign, 2 * sign, 3 * sign, 80_08 * sign], 100) == [sign, sign, 0, 5_01 * sign]

  // These factors, 5/6 and 25/36, can't be written in binary.
  expect of_years([3 * sign, 18 * sign], 20) == [3 * sign, 13 * sign]
}

type Profit = Int where -economics.max_cents <= it <= economics.max_cents

test "each year's worth is within half a cent of its profit / (1 + rate / 100) ^ year" (
  profits: List<Profit>,
  rate: Percent,
) {
  var growth = Integer.from_int(1), scale = Integer.from_int(1)
  for at, worth in of_years(profits, rate) {
    (growth, scale) = (growth.mul_int(10_000 + rate.units), scale.mul_int(10_000))
    twice = scale.mul_int(2 * profits[at].abs())
    expect growth.mul_int(2 * worth.abs() - 1).compare(twice) <= 0
    expect twice.compare(growth.mul_int(2 * worth.abs() + 1)) < 0
    expect worth == 0 or worth.sign() == profits[at].sign()
  }
}

test "a very long plan is still exact" {
  worths = of_years(List.filled(20_000, economics.max_cents), 0.01)
  expect worths.last() == exactly(economics.max_cents, 20_000, 0.01)
}

test "a plan is worth the sum of its years, each rounded by itself" {
  world = section(["1111"])
  mine = world.mine()
  var years = List.filled(mine.blocks.size, not_dug)
  for at, year in [1, 1, 3, 3] { years[world.rows[at].index(mine)] = year }

  // These are 16.667 and 11.574, and no block's worth is a whole number of cents either.
  expect of_plan(mine, years, 20, 0) == 16_67 + 11_57
}

test "each year up to the last is charged, even an idle one, before it's discounted and rounded" {
  world = section(["1111"])
  mine = world.mine()
  var years = List.filled(mine.blocks.size, not_dug)
  expect after_cost(mine, years, 10.01) == []

  for at, year in [2, 2, 4] { years[world.rows[at].index(mine)] = year }
  expect after_cost(mine, years, 10.01) == [-10_01, 9_99, -10_01, -1]

  // Year 4's profit and cost, each rounded by itself, would be 4.82 and 4.83.
  expect of_plan(mine, years, 20, 10.01) == -8_34 + 6_94 - 5_79 + 0
}
