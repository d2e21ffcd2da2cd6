// Works out what's left in the tank from what was loaded, used and measured. Every uncertainty is a
// hard bound, so what's left is a range, and its low end is the pessimistic estimate.
import ./units { Amount }

// An independent estimate. It may cut a firing into parts that are each rounded, so the use since
// one reading needn't be quite the sum of the uses before the later ones.
pub data Reading {
  id: Int,
  held: Amount,         // what it says that the tank held
  used_before: Amount,  // since the reading before it, or the load
  used_since: Amount,   // from then until now
}

// `disagreeing` has the ids of the readings that the records before them can't explain.
pub data Ledger { left: Amount, disagreeing: List<Int> }

// Whether the tank could really have held `levels[0]` when it was loaded, `levels[i + 1]` at
// reading i and `now` after all of the use, with every figure inside its uncertainty.
pub spec fn is_possible(
  loaded: Amount,
  used: Amount,
  readings: [Reading],
  levels: [Int],
  now: Int,
) -> Bool {
  levels.size == readings.size + 1
    and is_within(levels[0], loaded)
    and is_within(levels[0] - now, used)
    and every i, reading in readings {
      is_within(levels[i + 1], reading.held)
        and is_within(levels[i] - levels[i + 1], reading.used_before)
        and is_within(levels[i + 1] - now, reading.used_since)
    }
}

spec fn is_within(mg: Int, range: Amount) -> Bool { range.low_mg <= mg <= range.high_mg }

// What one record says is left, going by it alone and the use since.
spec fn least_left(held: Amount, used: Amount) -> Int { held.low_mg - used.high_mg }
spec fn likely_left(held: Amount, used: Amount) -> Int { held.best_mg - used.best_mg }
spec fn most_left(held: Amount, used: Amount) -> Int { held.high_mg - used.low_mg }

// `used` is all of the use since the load, and the readings are in order of time.
pub fn reconstruct(loaded: Amount, used: Amount, readings: [Reading]) -> Ledger {
  // If the figures are honest, the truth is in the range, and no reading is said to disagree.
  claim every levels: [Int], now: Int {
    if is_possible(loaded, used, readings, levels, now) {
      is_within(now, result.left) and result.disagreeing.is_empty()
    }
  }

  // Honest or not, no record says that there's less than the pessimistic estimate.
  claim result.left.low_mg <= most_left(loaded, used)
  claim every each in readings { result.left.low_mg <= most_left(each.held, each.used_since) }

  // Nor is more expected than the load and the use allow.
  claim result.left.best_mg <= most_left(loaded, used)

  // Until there's a reading, every milligram is accounted for.
  claim if readings.is_empty() {
    result.left.low_mg == least_left(loaded, used)
      and result.left.best_mg == likely_left(loaded, used)
      and result.left.high_mg == most_left(loaded, used)
  }

  // While no reading disagrees, the range is inside the one that each record gives alone.
  claim if result.disagreeing.is_empty() { is_inside_each(result.left, loaded, used, readings) }

  // Once one does, each record is taken alone, and the lowest figures count.
  claim if not result.disagreeing.is_empty() { is_lowest(result.left, loaded, used, readings) }

  // Either way, the pessimistic estimate is no lower than some record's.
  claim reaches_a_low_end(result.left, loaded, used, readings)

  // Each reading narrows the bounds, unless one disagrees.
  var bounds = Bounds(loaded, used)
  for at, reading in readings {
    // With honest figures, they hold the true levels.
    invariant every levels: [Int], now: Int {
      if is_possible(loaded, used, readings, levels, now) {
        bounds.then.low_mg <= levels[at] <= bounds.then.high_mg
          and bounds.now.low_mg <= now <= bounds.now.high_mg
      }
    }

    if not bounds.admits(reading) { return in_dispute(loaded, used, readings, at, bounds) }
    bounds = bounds.narrowed_by(reading)
  }

  latest = readings.last() else return Ledger { left: after_use(loaded, used), disagreeing: [] }

  // The middle of the range at the time, less the use since, may be rounded to just outside.
  Range { low_mg, high_mg } = bounds.now
  best_mg = (bounds.then.middle() - latest.used_since.best_mg).clamp(low_mg, high_mg)
  Ledger { left: Amount { low_mg, best_mg, high_mg }, disagreeing: [] }
}

// Goes on from the first reading that disagrees, given the bounds that those before it agreed on.
// The bounds still decide which readings are listed, but only their high end is reported.
fn in_dispute(
  loaded: Amount,
  used: Amount,
  readings: [Reading],
  first: Size,
  agreed: Bounds,
) -> Ledger {
  require first < readings.size
  claim not result.disagreeing.is_empty() and is_lowest(result.left, loaded, used, readings)

  Lowest { low_mg, best_mg } = lowest_alone(loaded, used, readings)

  // Any of the records so far may be the only right one, so they no longer narrow the low end.
  var bounds = agreed.widened_by(readings[first]), disagreeing: List<Int> = [readings[first].id]
  bounds.now.low_mg = lowest_alone(loaded, used, readings[..first + 1]).low_mg
  for reading in readings[first + 1..] {
    if bounds.admits(reading) {
      bounds = bounds.capped_by(reading)
    } else {
      bounds = bounds.widened_by(reading)
      disagreeing.push(reading.id)
    }
  }

  Ledger { left: Amount { low_mg, best_mg, high_mg: bounds.now.high_mg }, disagreeing }
}

data Lowest { low_mg: Int, best_mg: Int }

// The lowest figures that any record gives alone, less the use since.
fn lowest_alone(loaded: Amount, used: Amount, readings: [Reading]) -> Lowest {
  from_load = after_use(loaded, used)
  var low_mg = from_load.low_mg, best_mg = from_load.best_mg
  for reading in readings {
    alone = after_use(reading.held, reading.used_since)
    low_mg = min(low_mg, alone.low_mg)
    best_mg = min(best_mg, alone.best_mg)
  }

  Lowest { low_mg, best_mg }
}

fn after_use(held: Amount, used: Amount) -> Amount {
  Amount {
    low_mg: held.low_mg - used.high_mg,
    best_mg: held.best_mg - used.best_mg,
    high_mg: held.high_mg - used.low_mg,
  }
}

// ## Comparing a reading with the records before it

// What some records allow the tank to hold, when the latest of them was taken and now.
data Bounds { then: Range, now: Range }

// Those of one record alone.
fn Bounds.new(held: Amount, used_since: Amount) -> Bounds {
  then = Range { low_mg: held.low_mg, high_mg: held.high_mg }
  Bounds { then, now: then.after_use(used_since) }
}

// The same bounds as of the next reading, and that reading's own.
fn Bounds.beside(self, next: Reading) -> (Bounds, Bounds) {
  (Bounds { ..self, then: @then.after_use(next.used_before) }, Bounds(next.held, next.used_since))
}

// Ranges that overlap at the time still do now, unless that was only by rounding.
fn Bounds.admits(self, next: Reading) -> Bool {
  (earlier, own) = @beside(next)
  earlier.then.overlaps(own.then) and earlier.now.overlaps(own.now)
}

// While all of the records agree, the truth is in each of them.
fn Bounds.narrowed_by(self, next: Reading) -> Bounds {
  require @admits(next)

  (earlier, own) = @beside(next)
  Bounds { then: earlier.then.intersection(own.then), now: earlier.now.intersection(own.now) }
}

// If a reading disagrees, either it or the others could be wrong.
fn Bounds.widened_by(self, next: Reading) -> Bounds {
  // It doesn't itself raise a low end, and is never ignored.
  claim result.then.low_mg == min(@then.low_mg - next.used_before.high_mg, next.held.low_mg)
  claim result.now.low_mg == min(@now.low_mg, least_left(next.held, next.used_since))

  (earlier, own) = @beside(next)
  Bounds { then: earlier.then.span(own.then), now: earlier.now.span(own.now) }
}

// To agree with bounds that are in dispute doesn't show that their low end was the wrong one.
fn Bounds.capped_by(self, next: Reading) -> Bounds {
  require @admits(next)
  claim result.then.low_mg <= @then.low_mg - next.used_before.high_mg
  claim result.now.low_mg <= @now.low_mg

  (earlier, own) = @beside(next)
  Bounds {
    then: Range { ..earlier.then, high_mg: min(earlier.then.high_mg, own.then.high_mg) },
    now: Range {
      low_mg: min(earlier.now.low_mg, own.now.low_mg),
      high_mg: min(earlier.now.high_mg, own.now.high_mg),
    },
  }
}

data Range { low_mg: Int, high_mg: Int } where low_mg <= high_mg

fn Range.middle(self) -> Int { @low_mg + (@high_mg - @low_mg) / 2 }

fn Range.after_use(self, used: Amount) -> Range {
  Range { low_mg: @low_mg - used.high_mg, high_mg: @high_mg - used.low_mg }
}

fn Range.overlaps(self, other: Range) -> Bool {
  @low_mg <= other.high_mg and other.low_mg <= @high_mg
}

fn Range.intersection(self, other: Range) -> Range {
  require @overlaps(other)

  Range { low_mg: max(@low_mg, other.low_mg), high_mg: min(@high_mg, other.high_mg) }
}

fn Range.span(self, other: Range) -> Range {
  Range { low_mg: min(@low_mg, other.low_mg), high_mg: max(@high_mg, other.high_mg) }
}

// ## What the claims mean

// Whether its low end is the lowest of the records' own, and so is its best figure.
spec fn is_lowest(left: Amount, loaded: Amount, used: Amount, readings: [Reading]) -> Bool {
  is_no_higher(left, loaded, used)
    and readings.all(each => is_no_higher(left, each.held, each.used_since))
    and reaches_a_low_end(left, loaded, used, readings)
    and (left.best_mg == likely_left(loaded, used)
      or any each in readings { left.best_mg == likely_left(each.held, each.used_since) })
}

spec fn is_no_higher(left: Amount, held: Amount, used: Amount) -> Bool {
  left.low_mg <= least_left(held, used) and left.best_mg <= likely_left(held, used)
}

spec fn reaches_a_low_end(left: Amount, loaded: Amount, used: Amount, readings: [Reading]) -> Bool {
  left.low_mg >= least_left(loaded, used)
    or any each in readings { left.low_mg >= least_left(each.held, each.used_since) }
}

spec fn is_inside_each(left: Amount, loaded: Amount, used: Amount, readings: [Reading]) -> Bool {
  is_inside(left, loaded, used)
    and every each in readings { is_inside(left, each.held, each.used_since) }
}

spec fn is_inside(left: Amount, held: Amount, used: Amount) -> Bool {
  least_left(held, used) <= left.low_mg and left.high_mg <= most_left(held, used)
}

// ## Harms

// With more readings, at any times, the pessimistic estimate is no higher if any of them disagrees.
pub proof fn dispute_never_raises(loaded: Amount, used: Amount, fewer: [Reading], more: [Reading]) {
  require every each in fewer {
    any same in more {
      same.held == each.held and same.used_since == each.used_since
    }
  }

  claim if reconstruct(loaded, used, fewer) returns before
      and reconstruct(loaded, used, more) returns after {
    if not after.disagreeing.is_empty() { after.left.low_mg <= before.left.low_mg }
  }
}
