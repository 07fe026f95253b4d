// How much can be dug, and how much ore the plant can take, in each year. Years count from 1.
import ./units { Kilograms, Tonnes }

// A number for year 1, year 2 and so on. The last one holds for all later years.
pub type Yearly = List<Tonnes> where it.size > 0, "is required"

pub data Capacities { digging: Yearly, plant: Yearly }

fn in_year(tonnes: Yearly, year: Int) -> Kilograms {
  require year >= 1

  tonnes[min(year, tonnes.size) - 1] * units.kilograms_per_tonne
}

pub fn Capacities.digging_in(self, year: Int) -> Kilograms { in_year(@digging, year) }

pub fn Capacities.plant_in(self, year: Int) -> Kilograms { in_year(@plant, year) }

// The year after which nothing changes.
pub fn Capacities.steady_year(self) -> Int { max(@digging.size, @plant.size) }

// How many years come before the zeros that end the list.
fn open_years(tonnes: Yearly) -> Size { (tonnes.find_last_where(amount => amount > 0) else -1) + 1 }

// The year after which the digging or the plant has closed for good, if either ever does.
pub fn Capacities.last_open_year(self) -> Int? {
  [@digging, @plant].filter(tonnes => tonnes.last() == 0).map(tonnes => open_years(tonnes)).min()
}

// The same without the closing zeros. Both have to be open in some year.
pub fn Capacities.never_closing(self) -> Capacities {
  Capacities {
    digging: copy @digging[..open_years(@digging)],
    plant: copy @plant[..open_years(@plant)],
  }
}

test "the mine closes with the first of its closing zeros, and not with a pause" {
  capacities = Capacities { digging: [0, 5, 0, 7, 0], plant: [3, 4, 0, 0] }
  expect capacities.last_open_year() == 2 and capacities.never_closing().last_open_year() is none
  expect capacities.never_closing() == Capacities { digging: [0, 5, 0, 7], plant: [3, 4] }
}

expect [1, 2, 3].map(year => in_year([5, 7], year)) == [5000, 7000, 7000]
