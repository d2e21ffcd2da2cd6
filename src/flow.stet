// How much propellant a firing used, or a part of one.
import sql { Row }
import ./units { Amount, Flow }

// Micrograms a second, times microseconds, is picograms.
const pg_per_mg = 1_000_000_000

// A thruster's flow from a time on, until a later one in its list takes over.
pub data Rate is Row {
  effective_from: Moment,
  flow_ug_per_s: Flow,
  flow_uncertainty_ug_per_s: Flow,
} where flow_uncertainty_ug_per_s <= flow_ug_per_s

type Figure = low | best | high

spec fn Rate.flow(self, figure: Figure) -> Int {
  match figure {
    :low => @flow_ug_per_s - @flow_uncertainty_ug_per_s
    :best => @flow_ug_per_s
    :high => @flow_ug_per_s + @flow_uncertainty_ug_per_s
  }
}

// The flow during one microsecond, which is that of the last rate that had begun.
spec fn flow_at(rates: [Rate], figure: Figure, us: Int) -> Int {
  rate = rates.last() else return 0
  if rate.effective_from.micros() <= us { return rate.flow(figure) }
  flow_at(rates[..rates.size - 1], figure, us)
}

// Adds up the flow a microsecond at a time.
spec fn picograms(rates: [Rate], figure: Figure, from_us: Int, until_us: Int) -> Int {
  decreases until_us - from_us

  if from_us >= until_us { return 0 }
  flow_at(rates, figure, from_us) + picograms(rates, figure, from_us + 1, until_us)
}

// Charges each microsecond between two times at the rate in force during it, and rounds once. The
// rates are in order of time, and of two with the same time the last wins.
pub fn used(rates: [Rate], from: Moment, until: Moment) -> Amount {
  require rates.first() is some(first) and first.effective_from <= from <= until

  // The record is the nearest milligram, and the bounds are the closest ones that hold.
  spec from_us = from.micros()
  spec until_us = until.micros()
  claim -500_000_000
    < result.best_mg * 1_000_000_000 - picograms(rates, :best, from_us, until_us)
    <= 500_000_000
  claim 0
    <= picograms(rates, :low, from_us, until_us) - result.low_mg * 1_000_000_000
    < 1_000_000_000
  claim 0
    <= result.high_mg * 1_000_000_000 - picograms(rates, :high, from_us, until_us)
    < 1_000_000_000

  // No firing is free in the worst case, however short, and none puts propellant back.
  claim if from < until and rates.all(rate => rate.flow_ug_per_s > 0) { result.high_mg >= 1 }
  claim result.low_mg >= 0

  // It goes back from the end, until none of it is left to charge.
  duration_us = until.micros() - from.micros()
  var uncharged_us = duration_us, pg: i128 = 0, uncertainty_pg: i128 = 0
  for at, rate in reverse rates {
    // What's been charged, and what the earlier rates charge for the rest, make up the whole.
    spec rest_us = from_us + uncharged_us

    invariant 0 <= uncharged_us <= duration_us and 0 <= uncertainty_pg <= pg
    invariant if at == 0 { uncharged_us == 0 }
    invariant picograms(rates, :low, from_us, until_us)
      == pg - uncertainty_pg + picograms(rates[..at], :low, from_us, rest_us)
    invariant picograms(rates, :best, from_us, until_us)
      == pg + picograms(rates[..at], :best, from_us, rest_us)
    invariant picograms(rates, :high, from_us, until_us)
      == pg + uncertainty_pg + picograms(rates[..at], :high, from_us, rest_us)
    invariant if rates.all(each => each.flow_ug_per_s > 0) { pg >= duration_us - uncharged_us }

    proof last_rate_takes_over(rates[..at + 1], :low, from_us, from_us + uncharged_us)
    proof last_rate_takes_over(rates[..at + 1], :best, from_us, from_us + uncharged_us)
    proof last_rate_takes_over(rates[..at + 1], :high, from_us, from_us + uncharged_us)

    begins_us = max(rate.effective_from.micros() - from.micros(), 0)
    if begins_us >= uncharged_us { continue }

    part_us = i128(uncharged_us - begins_us)
    pg += part_us * rate.flow_ug_per_s
    uncertainty_pg += part_us * rate.flow_uncertainty_ug_per_s
    uncharged_us = begins_us
    if uncharged_us == 0 { break }
  }

  Amount {
    low_mg: Int((pg - uncertainty_pg) / pg_per_mg),
    best_mg: Int((pg + pg_per_mg / 2) / pg_per_mg),
    high_mg: Int((pg + uncertainty_pg + pg_per_mg - 1) / pg_per_mg),
  }
}

// The last rate is charged from when it begins, and the others up to then.
proof fn last_rate_takes_over(rates: [Rate], figure: Figure, from_us: Int, until_us: Int) {
  require rates.size > 0, from_us <= until_us
  decreases until_us - from_us

  spec last = rates[rates.size - 1]
  spec begins_us = min(max(last.effective_from.micros(), from_us), until_us)
  claim picograms(rates, figure, from_us, until_us)
    == picograms(rates[..rates.size - 1], figure, from_us, begins_us)
      + last.flow(figure) * (until_us - begins_us)

  if from_us < until_us { last_rate_takes_over(rates, figure, from_us + 1, until_us) }
}
