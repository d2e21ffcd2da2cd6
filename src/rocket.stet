// The rocket equation. A maneuver burns the same share of the craft's mass, whatever that mass is.
// So floats are only used to find the share, and the rest is exact.
import ./units { DeltaV, ExhaustSpeed }

// A Share counts parts of this. One part of the heaviest craft is under a microgram.
pub const whole = 1 << 50
pub type Share = Int where 0 <= it <= whole

// Floats are off by less than one part, so adding this many keeps a share from being too small.
const margin = 2

// Returns 1 - e^(-delta_v / exhaust), rounded up.
pub fn share_burned(delta_v: DeltaV, exhaust: ExhaustSpeed) -> Share {
  require exhaust > 0

  fraction = -(-F64(delta_v) / F64(exhaust * 1000)).expm1()
  parts = (fraction * F64(whole)).ceil().to_int(0, whole) else panic("a fraction is from 0 to 1")
  min(parts + margin, whole)
}

// A change of speed, and the exhaust speed that it's made at.
pub data Effort { delta_v: DeltaV, exhaust: ExhaustSpeed }

// Whether it burns a larger share than the other. A share rises with delta_v / exhaust, so this
// compares those exactly. The shares themselves look the same once they're nearly the whole.
pub fn Effort.burns_more_than(self, other: Effort) -> Bool {
  // Any growth counts, and so does any weakening, however much it burned already.
  claim if @exhaust == other.exhaust and @exhaust > 0 { result == (@delta_v > other.delta_v) }
  claim if @delta_v == other.delta_v { result == (@exhaust < other.exhaust) }

  @delta_v * other.exhaust > other.delta_v * @exhaust
}

// That share of the mass, rounded up to a whole milligram.
pub fn cost(mass_mg: Int, share: Share) -> Int {
  require mass_mg >= 0
  claim 0 <= result * whole - mass_mg * share < whole
  claim 0 <= result <= mass_mg

  mass_mg.mul_div(share, whole, :ceiling) else panic("a share of a mass is no more than the mass")
}
