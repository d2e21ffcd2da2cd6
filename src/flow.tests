fn rate(from_us: Int, flow: Flow, uncertainty: Flow = 0) -> Rate {
  Rate {
    effective_from: Moment.epoch() + from_us * 1us,
    flow_ug_per_s: flow,
    flow_uncertainty_ug_per_s: uncertainty,
  }
}

fn mg(rates: [Rate], ms: Int) -> (Int, Int, Int) {
  amount = used(rates, Moment.epoch(), Moment.epoch() + ms * 1ms)
  (amount.low_mg, amount.best_mg, amount.high_mg)
}

expect mg([rate(0, 2_500_000, 100_000)], 1000) == (2400, 2500, 2600)
expect mg([rate(0, 1500)], 1000) == (1, 2, 2)
expect mg([rate(0, 1)], 1) == (0, 0, 1)
expect mg([rate(0, 1_000_000_000, 1_000_000_000)], 2_592_000_000).2 == 5_184_000_000_000

// A firing's last microsecond counts, and the one after it doesn't.
expect mg([rate(-5, 1), rate(999, 1_000_000_000)], 1) == (1, 1, 2)
expect mg([rate(-5, 1), rate(1000, 1_000_000_000)], 1) == (0, 0, 1)

// A correction replaces the rate that has the same time.
expect mg([rate(0, 2_000_000), rate(500, 900_000_000), rate(500, 4_000_000)], 1) == (3, 3, 3)

// A part of a firing may be a microsecond long, or empty.
expect used([rate(0, 1_000_000_000)], Moment.epoch() + 7us, Moment.epoch() + 8us).best_mg == 1
expect mg([rate(0, 1_000_000_000)], 0) == (0, 0, 0)
