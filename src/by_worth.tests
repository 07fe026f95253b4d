import random
import ./helpers { first_order }
import ./plan
import ./stages
import ./worlds { Row, World, section }

// A bed that gets richer as it dips, so that the first order digs the poorest ore first.
fn dipping_bed(edit rng: random.Rng) -> World {
  var world = section(List.filled(9, ".".repeat(60)))
  (dip, thickness) = (10 + rng.below(20), 2 + rng.below(2))
  for edit row in world.rows {
    row.tonnes = 8 + rng.below(5)
    if 0 < row.layer - row.x / dip <= thickness { row.percent = 8 + row.x / 2 + rng.below(4) }
  }

  World { ..world, angle: [45, 60, 90][rng.below(3)] }
}

// What these rows are worth at 10%, if a year ends when the next one doesn't fit.
fn worth_in_turn(rows: [Row], digging: Int, plant: Int) -> Int {
  var profits: List<Int> = [0], dug = 0, fed = 0
  for row in rows {
    ore = if row.is_ore() { row.tonnes } else { 0 }
    if dug + row.tonnes > digging or fed + ore > plant {
      profits.push(0)
      (dug, fed) = (0, 0)
    }

    (dug, fed) = (dug + row.tonnes, fed + ore)
    profits[profits.size - 1] += row.value() * 100
  }

  worth.of_years(profits, 10).sum()
}

test "the plan is worth about as much as digging each stage in turn, by cuts or by layers" (
  seed: u64,
) {
  compare_with_stage_by_stage(seed)
}

test "a large first stage is opened where the first order opens it, if that's worth more" {
  compare_with_stage_by_stage(each(3332261037209152229, 4970, 3402))
}

fn compare_with_stage_by_stage(seed: u64) {
  var rng = random.new(seed)
  world = dipping_bed(edit rng)
  mine = world.mine()
  plant = 80 + rng.below(80)
  digging = plant + rng.below(3 * plant)
  capacities = Capacities { digging: [digging], plant: [plant] }
  order = first_order(mine)
  usual = plan.usual_years(mine, order, capacities)
  found = stages.find(mine)
  best = worth.of_plan(mine, most_valuable(mine, order, usual, found, capacities, 10, 0), 10, 0)

  rock = Map.of(world.rock(), row => (row.index(mine), row))
  for blocks in [copy order, order.sorted()] {
    staged = blocks.sorted_by(block => found.numbers[block])
    rows = staged.filter_map(block => rock.get(block).map(row => row))
    expect 100 * best >= 99 * worth_in_turn(rows, digging, plant)
  }
}

test "open ore waits while a richer stage is stripped, but only if that's worth more" {
  (rate, year_of_open_ore) = each((10, 2), (0, 1))
  var world = World { ..section(["1.", ".9"]), angle: 90 }
  (world.rows[0].percent, world.rows[3].percent) = (8, 40)
  mine = world.mine()
  capacities = Capacities { digging: [20], plant: [10] }
  order = first_order(mine)
  usual = plan.usual_years(mine, order, capacities)
  years = most_valuable(mine, order, usual, stages.find(mine), capacities, Percent(rate), 0)
  expect years[world.rows[0].index(mine)] == year_of_open_ore
}

// Digging stage by stage gets the rich ore a year sooner, but takes four years and not three.
test "a longer plan is only chosen if it pays for its extra year" {
  (yearly_cost, last_year) = each((0, 4), (10, 4), (50, 3))
  var world = World { ..section(["..", ".3", "93"]), angle: 90 }
  world.rows[4].percent = 40
  mine = world.mine()
  capacities = Capacities { digging: [20], plant: [10] }
  order = first_order(mine)
  usual = plan.usual_years(mine, order, capacities)
  years = most_valuable(mine, order, usual, stages.find(mine), capacities, 10, Price(yearly_cost))
  expect years.max() == last_year
}
