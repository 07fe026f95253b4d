// A schedule has a year for each block, which counts from 1.

// The year of a block that stays in the ground.
pub const not_dug = 0

pub fn is_dug(year: Int) -> Bool { year > not_dug }

// The last year in which a block is dug, which is also how many years the schedule takes.
pub fn last_year(years: [Int]) -> Int { years.max() else not_dug }
