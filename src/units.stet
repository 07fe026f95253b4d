// The quantities that a plan is made of. They are exact, so a total never depends on the order in
// which it was added up. Their ranges are far beyond any mine's, and only keep arithmetic in range.

// Whole kilograms, which make tonnes with three decimal places.
pub type Kilograms = Int

// What some rock weighs.
pub type Weight = Kilograms where it >= 0

pub const kilograms_per_tonne = 1000

// The most that one block, one year or a whole deposit may weigh.
pub const max_tonnes = 1_000_000_000_000

pub type Tonnes = Int where 0 <= it <= max_tonnes

// The share of a rock's weight that is P2O5, in parts per million.
pub type Grade = Int where 0 <= it <= 1_000_000

pub const grade_per_percent = 10_000

// Hundredths of whatever currency the prices are in.
pub type Cents = Int

pub type Hundredths = Decimal(2)

// Rounds to whole tonnes, for a person to read.
pub fn tonnes_text(mass: Kilograms) -> Text {
  ((mass + kilograms_per_tonne / 2) / kilograms_per_tonne).with_commas()
}

expect tonnes_text(1_234_499) == "1,234" and tonnes_text(1_234_500) == "1,235"

pub fn exact_tonnes_text(mass: Kilograms) -> Text {
  Thousandths.units(mass).text().without_trailing_zeros()
}

type Thousandths = Decimal(3)

expect exact_tonnes_text(1_200_000) == "1200" and exact_tonnes_text(1_250) == "1.25"

pub fn money_text(amount: Cents) -> Text { Hundredths.units(amount).text().with_commas() }

expect money_text(-123_456) == "-1,234.56"
