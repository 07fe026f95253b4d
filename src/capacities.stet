// How much can be dug, and how much ore the plant can take, in each year. Years count from 1.
import ./units { Kilograms, Tonnes }

// A number for year 1, year 2 and so on. The last one holds for all later years.
pub type Yearly = List<Tonnes> where it.size > 0, "is required"

pub data Capacities { digging: Yearly, plant: Yearly }

fn in_year(tonnes: Yearly, year: Int) -> Kilograms {
  require year >= 1

  tonnes[min(year, tonnes.size) - 1] * units.kilograms_per_tonne
}

pub fn Capacities.digging_in(self, year: Int) -> Kilograms { in_year(@digging, year) }

pub fn Capacities.plant_in(self, year: Int) -> Kilograms { in_year(@plant, year) }

// The year after which nothing changes.
pub fn Capacities.steady_year(self) -> Int { max(@digging.size, @plant.size) }

expect [1, 2, 3].map(year => in_year([5, 7], year)) == [5000, 7000, 7000]
