// Works out what's left in the tank from what was loaded, used and measured. Every uncertainty is a
// hard bound, so what's left is a range, and its low end is the pessimistic estimate.
import ./units { Amount }

// An independent estimate. It may cut a firing into parts that are each rounded, so the use since
// one reading needn't be quite the sum of the uses before the later ones.
pub data Reading {
  id: Int,
  held: Amount,         // what it says that the tank held
  used_before: Amount,  // since the reading before it, or the load
  used_since: Amount,   // from then until now
}

// `disagreeing` has the ids of the readings that the records before them can't explain.
pub data Ledger { left: Amount, disagreeing: List<Int> }

// Whether the tank could really have held `levels[0]` when it was loaded, `levels[i + 1]` at
// reading i and `now` after all of the use, with every figure inside its uncertainty.
pub spec fn is_possible(
  loaded: Amount,
  used: Amount,
  readings: [Reading],
  levels: [Int],
  now: Int,
) -> Bool {
  levels.size == readings.size + 1
    and is_within(levels[0], loaded)
    and is_within(levels[0] - now, used)
    and every i, reading in readings {
      is_within(levels[i + 1], reading.held)
        and is_within(levels[i] - levels[i + 1], reading.used_before)
        and is_within(levels[i + 1] - now, reading.used_since)
    }
}

spec fn is_within(mg: Int, range: Amount) -> Bool { range.low_mg <= mg <= range.high_mg }

// What one record says is left, going by it alone and the use since.
spec fn least_left(held: Amount, used: Amount) -> Int { held.low_mg - used.high_mg }
spec fn likely_left(held: Amount, used: Amount) -> Int { held.best_mg - used.best_mg }
spec fn most_left(held: Amount, used: Amount) -> Int { held.high_mg - used.low_mg }

// `used` is all of the use since the load, and the readings are in order of time.
pub fn reconstruct(loaded: Amount, used: Amount, readings: [Reading]) -> Ledger {
  // If the figures are honest, the truth is in the range, and no reading is said to disagree.
  claim every levels: [Int], now: Int {
    if is_possible(loaded, used, readings, levels, now) {
      is_within(now, result.left) and result.disagreeing.is_empty()
    }
  }

  // Honest or not, no record says that there's less than the pessimistic estimate.
  claim result.left.low_mg <= most_left(loaded, used)
  claim every each in readings { result.left.low_mg <= most_left(each.held, each.used_since) }

  // Nor is more expected than the load and the use allow.
  claim result.left.best_mg <= most_left(loaded, used)

  // Until there's a reading, every milligram is accounted for.
  claim if readings.is_empty() {
    result.left.low_mg == least_left(loaded, used)
      and result.left.best_mg == likely_left(loaded, used)
      and result.left.high_mg == most_left(loaded, used)
  }

  // While no reading disagrees, the range is inside the one that each record gives alone.
  claim if result.disagreeing.is_empty() { is_inside_each(result.left, loaded, used, readings) }

  // Once one does, each record is taken alone, and the lowest figures count.
  claim if not result.disagreeing.is_empty() { is_lowest(result.left, loaded, used, readings) }

  // Either way, the pessimistic estimate is no lower than some record's.
  claim reaches_a_low_end(result.left, loaded, used, readings)

  // The records so far give a range for the time of the latest reading, and one for now.
  var then = loaded, left = after_use(loaded, used), lowest = left, disagreeing = List<Int>()
  for at, reading in readings {
    // With honest figures, each holds the true level.
    invariant every levels: [Int], now: Int {
      if is_possible(loaded, used, readings, levels, now) {
        is_within(levels[at], then) and is_within(now, left) and disagreeing.is_empty()
      }
    }

    invariant if disagreeing.is_empty() { is_inside_each(left, loaded, used, readings[..at]) }
    invariant is_lowest(lowest, loaded, used, readings[..at])

    // Ranges that overlap at the time still do now, unless that was only by rounding.
    then = after_use(then, reading.used_before)
    alone = after_use(reading.held, reading.used_since)
    agrees = overlap(then, reading.held) and overlap(left, alone)
    if not agrees { disagreeing.push(reading.id) }

    is_in_dispute = not disagreeing.is_empty()
    then = after_reading(then, reading.held, agrees, is_in_dispute)
    range = after_reading(left, alone, agrees, is_in_dispute)
    lowest = lower_of(lowest, alone)
    left = if is_in_dispute {
      Amount { ..lowest, high_mg: range.high_mg }
    } else {
      // The middle of the range at the time, less the use since, may be rounded to just outside.
      best_mg = then.best_mg - reading.used_since.best_mg
      Amount { ..range, best_mg: best_mg.clamp(range.low_mg, range.high_mg) }
    }
  }

  Ledger { left, disagreeing }
}

// The harm that a wrong record could do. With more readings, at any times, the pessimistic estimate
// is no higher if any of them disagrees.
pub proof fn dispute_never_raises(loaded: Amount, used: Amount, fewer: [Reading], more: [Reading]) {
  require every each in fewer {
    any same in more {
      same.held == each.held and same.used_since == each.used_since
    }
  }

  spec before = reconstruct(loaded, used, fewer)
  spec after = reconstruct(loaded, used, more)
  claim if not after.disagreeing.is_empty() { after.left.low_mg <= before.left.low_mg }
}

// Whether its low end is the lowest of the records' own, and so is its best figure.
spec fn is_lowest(left: Amount, loaded: Amount, used: Amount, readings: [Reading]) -> Bool {
  is_no_higher(left, loaded, used)
    and readings.all(each => is_no_higher(left, each.held, each.used_since))
    and reaches_a_low_end(left, loaded, used, readings)
    and (left.best_mg == likely_left(loaded, used)
      or any each in readings { left.best_mg == likely_left(each.held, each.used_since) })
}

spec fn is_no_higher(left: Amount, held: Amount, used: Amount) -> Bool {
  left.low_mg <= least_left(held, used) and left.best_mg <= likely_left(held, used)
}

spec fn reaches_a_low_end(left: Amount, loaded: Amount, used: Amount, readings: [Reading]) -> Bool {
  left.low_mg >= least_left(loaded, used)
    or any each in readings { left.low_mg >= least_left(each.held, each.used_since) }
}

spec fn is_inside_each(left: Amount, loaded: Amount, used: Amount, readings: [Reading]) -> Bool {
  is_inside(left, loaded, used)
    and every each in readings { is_inside(left, each.held, each.used_since) }
}

spec fn is_inside(left: Amount, held: Amount, used: Amount) -> Bool {
  least_left(held, used) <= left.low_mg and left.high_mg <= most_left(held, used)
}

fn after_use(left: Amount, used: Amount) -> Amount {
  Amount {
    low_mg: left.low_mg - used.high_mg,
    best_mg: left.best_mg - used.best_mg,
    high_mg: left.high_mg - used.low_mg,
  }
}

fn lower_of(a: Amount, b: Amount) -> Amount {
  Amount {
    low_mg: min(a.low_mg, b.low_mg),
    best_mg: min(a.best_mg, b.best_mg),
    high_mg: min(a.high_mg, b.high_mg),
  }
}

fn overlap(a: Amount, b: Amount) -> Bool { a.low_mg <= b.high_mg and b.low_mg <= a.high_mg }

// If the two agree, the truth is in both. If not, one is wrong, and it could be either. From then
// on the range is in dispute, and to agree with it doesn't show that its low end was the wrong one.
fn after_reading(range: Amount, held: Amount, agrees: Bool, is_in_dispute: Bool) -> Amount {
  require not agrees or overlap(range, held)

  // A reading that disagrees doesn't itself raise the low end, and is never ignored.
  claim if not agrees { result.low_mg == min(range.low_mg, held.low_mg) }
  claim if is_in_dispute { result.low_mg <= range.low_mg }

  (low_mg, high_mg) = if not agrees {
    (min(range.low_mg, held.low_mg), max(range.high_mg, held.high_mg))
  } else if is_in_dispute {
    (range.low_mg, min(range.high_mg, held.high_mg))
  } else {
    (max(range.low_mg, held.low_mg), min(range.high_mg, held.high_mg))
  }

  Amount { low_mg, best_mg: low_mg + (high_mg - low_mg) / 2, high_mg }
}
