// How much propellant a firing used.
import ./units { Amount, BurnTime, Flow }

// Micrograms a second, times milliseconds, is nanograms.
const ng_per_mg = 1_000_000

pub fn used(flow: Flow, uncertainty: Flow, duration: BurnTime) -> Amount {
  require uncertainty <= flow

  // The record is the nearest milligram, and the bounds are the closest ones that hold.
  claim -500_000 < result.best_mg * 1_000_000 - flow * duration <= 500_000
  claim 0 <= (flow - uncertainty) * duration - result.low_mg * 1_000_000 < 1_000_000
  claim 0 <= result.high_mg * 1_000_000 - (flow + uncertainty) * duration < 1_000_000

  // No firing is free in the worst case, however short, and none puts propellant back.
  claim if flow > 0 { result.high_mg >= 1 }
  claim result.low_mg >= 0

  Amount {
    low_mg: (flow - uncertainty) * duration / ng_per_mg,
    best_mg: (flow * duration + ng_per_mg / 2) / ng_per_mg,
    high_mg: ((flow + uncertainty) * duration).ceil_div(ng_per_mg),
  }
}

expect used(2_500_000, 100_000, 1000) == Amount { low_mg: 2400, best_mg: 2500, high_mg: 2600 }
expect used(1500, 0, 1000) == Amount { low_mg: 1, best_mg: 2, high_mg: 2 }
expect used(1, 0, 1) == Amount { low_mg: 0, best_mg: 0, high_mg: 1 }
expect used(1_000_000_000, 1_000_000_000, 2_592_000_000).high_mg == 5_184_000_000_000
