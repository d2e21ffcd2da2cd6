// The quantities that people enter. Their limits are far beyond any probe's, and keep sums exact.
import json { Json }
import sql { Row }

// Milligrams, up to 100 tonnes.
pub type Mass = Int where 0 <= it <= 100_000_000_000

// Micrograms a second, up to a kilogram a second.
pub type Flow = Int where 0 <= it <= 1_000_000_000

// Milligrams a day, up to 10 kilograms a day.
pub type DailyUse = Int where 0 <= it <= 10_000_000

// Meters a second.
pub type ExhaustSpeed = Int where 0 <= it <= 1_000_000

// Millimeters a second, up to 100 km/s.
pub type DeltaV = Int where 1 <= it <= 100_000_000

// A time from 1950 to 9999, which is the last year that RFC 3339 can write.
pub type Time = Moment
  where Moment.from_seconds(-631_152_000) <= it < Moment.from_seconds(253_402_300_800)

pub type Name = Text where 1 <= it.char_count() <= 100

// Milliseconds, up to 30 days.
pub type BurnTime = Int where 1 <= it <= 2_592_000_000

// An amount of propellant that's only known to be within bounds.
pub data Amount is Json, Row { low_mg: Int, best_mg: Int, high_mg: Int }
  where low_mg <= best_mg <= high_mg

// Whether it's that figure, and has just the amounts that are within the uncertainty of it.
pub spec fn Amount.is_around(self, mg: Int, uncertainty_mg: Int) -> Bool {
  @best_mg == mg and every truth: Int {
    (@low_mg <= truth <= @high_mg) == ((truth - mg).abs() <= uncertainty_mg)
  }
}

pub fn Amount.around(mg: Mass, uncertainty_mg: Mass) -> Amount {
  Amount { low_mg: mg - uncertainty_mg, best_mg: mg, high_mg: mg + uncertainty_mg }
}

pub fn Amount.plus(self, other: Amount) -> Amount {
  Amount {
    low_mg: @low_mg + other.low_mg,
    best_mg: @best_mg + other.best_mg,
    high_mg: @high_mg + other.high_mg,
  }
}
