// What a block is worth, and whether it goes to the plant or to the dump.
import ./deposit { Rock }
import ./units { Cents, Hundredths }

pub type Price = Hundredths where 0 <= it <= 1_000_000_000
pub type Percent = Hundredths where 0 <= it <= 100

pub data Economics {
  price: Price,            // for a tonne of recovered P2O5
  mining_cost: Price,      // for a tonne of any rock
  processing_cost: Price,  // for a tonne of ore
  recovery: Percent = 100,
  min_grade: Percent = 0,
}

// `value` is what digging the block earns, and is negative if it costs money.
pub data Appraisal { is_ore: Bool, value: Cents }

pub data TooValuable {}

TooValuable is Shown {
  fn text(self) -> LogLine {
    "the sums of money are too large: give prices in a larger unit"
  }
}

// The most that all the blocks' gains and losses may add up to, so that any sum of them fits.
pub const max_cents = 1_000_000_000_000_000_000

// A loss of more than all the ore could ever pay.
pub const ruinous_value = -max_cents - 1

// Money is worked out exactly in these parts of a cent, and then rounded once for each block.
const parts_per_cent = units.kilograms_per_tonne * full_grade * full_recovery
const full_grade = 100 * units.grade_per_percent
const full_recovery = 10_000

// A block is ore if the plant accepts its grade and earns more from it than processing costs.
// Digging doesn't come into that, since it's paid for either way.
pub fn Economics.appraise(self, rock: Rock) -> Appraisal {
  revenue = i128(@price.units) * rock.grade * @recovery.units
  margin = revenue - i128(@processing_cost.units) * full_grade * full_recovery
  digging = i128(@mining_cost.units) * full_grade * full_recovery
  is_accepted = rock.grade * 100 >= @min_grade.units * units.grade_per_percent
  is_ore = rock.mass > 0 and is_accepted and margin > 0
  per_kilogram = if is_ore { margin - digging } else { -digging }
  Appraisal { is_ore, value: round_to_cents(per_kilogram * rock.mass) }
}

// A half rounds away from zero.
fn round_to_cents(parts: i128) -> Cents {
  half = if parts < 0 { -parts_per_cent / 2 } else { parts_per_cent / 2 }
  cents = (parts + half) / parts_per_cent
  if not (-max_cents <= cents <= max_cents) { fail TooValuable {} }
  Int(cents)
}
