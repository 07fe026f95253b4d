// The capacity that a plan leaves unused in each year, and a quick way to find a year with enough.

// A number for each year. `last_larger` lets a search pass over the years that have no more.
type Series { numbers: List<Int>, last_larger: List<Int> } where numbers.size == last_larger.size
  claim every at in 0..@numbers.size {
    -1 <= @last_larger[at] < at
      and every between in @last_larger[at] + 1..at { @numbers[between] <= @numbers[at] }
  }

fn Series.new(numbers: [Int]) -> Series {
  claim result.numbers == numbers

  var last_larger = List<Int>()
  for at, number in numbers {
    var earlier = at - 1
    while earlier >= 0 and numbers[earlier] <= number { earlier = last_larger[earlier] }

    last_larger.push(earlier)
  }

  Series { numbers, last_larger }
}

// The last place up to `end` whose number is `least` or more, or -1 if there's none.
fn Series.last_with(self, least: Int, end: Int) -> Int {
  require -1 <= end < @numbers.size
  claim -1 <= result <= end and (result == -1 or @numbers[result] >= least)
  claim every later in result + 1..end + 1 { @numbers[later] < least }

  var at = end
  while at >= 0 and @numbers[at] < least { at = @last_larger[at] }
  at
}

// The lists begin with year 1.
pub type Spare { digging: Series, for_ore: Series }
  where digging.numbers.size == for_ore.numbers.size

pub fn Spare.new(digging: [Int], plant: [Int]) -> Spare {
  require digging.size == plant.size
  claim result.last_year() == digging.size
  claim every year in 1..digging.size + 1 {
    result.digging_in(year) == digging[year - 1]
      and result.for_ore_in(year) == min(digging[year - 1], plant[year - 1])
  }

  Spare {
    digging: Series(digging),
    for_ore: Series(List.filled_by(digging.size, at => min(digging[at], plant[at]))),
  }
}

pub fn Spare.last_year(self) -> Size { @digging.numbers.size }

pub fn Spare.digging_in(self, year: Int) -> Int {
  require 1 <= year <= @last_year()

  @digging.numbers[year - 1]
}

// How much more ore could be both dug and processed.
pub fn Spare.for_ore_in(self, year: Int) -> Int {
  require 1 <= year <= @last_year()

  @for_ore.numbers[year - 1]
}

// The latest year before `end` with room for this much ore and this much digging in all, or 0.
pub fn Spare.latest_year_with(self, ore: Int, digging: Int, end: Int) -> Int {
  require 1 <= end <= @last_year() + 1
  claim 0 <= result < end
  claim result == 0 or (@for_ore_in(result) >= ore and @digging_in(result) >= digging)
  claim every year in result + 1..end { @for_ore_in(year) < ore or @digging_in(year) < digging }

  var at = end - 2
  loop {
    with_ore_room = @for_ore.last_with(ore, at)
    at = @digging.last_with(digging, with_ore_room)
    if at == with_ore_room { return at + 1 }
  }
}

test "the search passes over years that lack either kind of room" {
  spare = Spare([9, 2, 9, 5, 9], [4, 9, 1, 9, 9])
  expect spare.latest_year_with(ore: 3, digging: 5, end: 5) == 4
  expect spare.latest_year_with(ore: 3, digging: 6, end: 5) == 1
  expect spare.latest_year_with(ore: 5, digging: 6, end: 5) == 0
}
