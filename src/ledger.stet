// Works out what's left in the tank from what was loaded, used and measured. Every uncertainty is a
// hard bound, so what's left is a range, and its low end is the pessimistic estimate.
import ./units { Amount }

// What an independent estimate says that the tank held.
pub data Reading { id: Int, low_mg: Int, high_mg: Int } where low_mg <= high_mg

pub type Event = used(Amount) | measured(Reading)

pub fn Event.use(self) -> Amount {
  match self {
    :used(used) => used
    :measured(_) => Amount { low_mg: 0, best_mg: 0, high_mg: 0 }
  }
}

// `disagreeing` has the ids of the readings that the events before them can't explain.
pub data Ledger { left: Amount, disagreeing: List<Int> }

// Whether the tank could really have held `levels[i]` before event i, and the last level after them
// all, with every figure inside its uncertainty.
pub spec fn is_possible(loaded: Amount, events: [Event], levels: [Int]) -> Bool {
  levels.size == events.size + 1
    and loaded.low_mg <= levels[0] <= loaded.high_mg
    and every i in 0..events.size { explains(events[i], levels[i], levels[i + 1]) }
}

spec fn explains(event: Event, before: Int, after: Int) -> Bool {
  match event {
    :used(used) => used.low_mg <= before - after <= used.high_mg
    :measured(reading) => before == after and reading.low_mg <= after <= reading.high_mg
  }
}

// Whether `left` is exactly the load less all of the use.
pub spec fn is_remainder(left: Amount, loaded: Amount, events: [Event]) -> Bool {
  left.low_mg == least_left(loaded, events)
    and left.best_mg == loaded.best_mg - events.sum(event => event.use().best_mg)
    and left.high_mg == most_left(loaded, events)
}

pub spec fn least_left(loaded: Amount, events: [Event]) -> Int {
  loaded.low_mg - events.sum(event => event.use().high_mg)
}

pub spec fn most_left(loaded: Amount, events: [Event]) -> Int {
  loaded.high_mg - events.sum(event => event.use().low_mg)
}

// Whether any reading, less the use since it was taken, says that there's less than this left.
pub spec fn is_above_a_reading(level: Int, events: [Event]) -> Bool {
  any at, event in events {
    event is :measured(reading)
      and level > reading.high_mg - events[at..].sum(later => later.use().low_mg)
  }
}

pub spec fn count_readings(events: [Event]) -> Int { events.count(event => event is :measured(_)) }

// The events are in order of time.
pub fn reconstruct(loaded: Amount, events: [Event]) -> Ledger {
  // If the figures are honest, the truth is in the range, and no reading is said to disagree.
  claim every levels: [Int] {
    if is_possible(loaded, events, levels) {
      result.left.low_mg <= levels[events.size] <= result.left.high_mg
        and result.disagreeing.is_empty()
    }
  }

  // Honest or not, no record says that there's less than the pessimistic estimate.
  claim result.left.low_mg <= most_left(loaded, events)
  claim not is_above_a_reading(result.left.low_mg, events)

  // Nor is more expected than the load and the use allow.
  claim result.left.best_mg <= most_left(loaded, events)

  // Until there's a reading, every milligram is accounted for.
  claim if events.all(event => event is :used(_)) { is_remainder(result.left, loaded, events) }

  // While no reading disagrees, the range is inside the one that the load and the use give alone.
  claim if result.disagreeing.is_empty() {
    result.left.low_mg >= least_left(loaded, events)
      and result.left.high_mg <= most_left(loaded, events)
  }

  // If they all disagree, they don't raise the pessimistic estimate.
  claim if result.disagreeing.size == count_readings(events) {
    result.left.low_mg <= least_left(loaded, events)
  }

  var left = loaded, disagreeing = List<Int>()
  for at, event in events {
    // With honest figures, the range holds the true level at every step.
    invariant every levels: [Int] {
      if is_possible(loaded, events, levels) {
        left.low_mg <= levels[at] <= left.high_mg and disagreeing.is_empty()
      }
    }

    // Each reading caps the whole range until one disagrees, and from then on just its low end.
    invariant not is_above_a_reading(
      if disagreeing.is_empty() { left.high_mg } else { left.low_mg },
      events[..at],
    )

    invariant disagreeing.size <= count_readings(events[..at])

    match event {
      :used(used) => left = after_use(left, used)
      :measured(reading) => {
        if not agrees(left, reading) { disagreeing.push(reading.id) }
        left = after_reading(left, reading, is_in_dispute: not disagreeing.is_empty())
      }
    }
  }

  Ledger { left, disagreeing }
}

fn after_use(left: Amount, used: Amount) -> Amount {
  Amount {
    low_mg: left.low_mg - used.high_mg,
    best_mg: left.best_mg - used.best_mg,
    high_mg: left.high_mg - used.low_mg,
  }
}

fn agrees(left: Amount, reading: Reading) -> Bool {
  reading.low_mg <= left.high_mg and left.low_mg <= reading.high_mg
}

// If the two agree, the truth is in both. If not, one is wrong, and it could be either. From then
// on the range is in dispute, and to agree with it doesn't show that its low end was the wrong one.
fn after_reading(left: Amount, reading: Reading, is_in_dispute: Bool) -> Amount {
  // A reading that's wholly above the range doesn't itself raise the pessimistic estimate, and one
  // that's wholly below it is never ignored.
  claim if reading.low_mg > left.high_mg { result.low_mg == left.low_mg }
  claim if reading.high_mg < left.low_mg { result.low_mg == reading.low_mg }
  claim if is_in_dispute {
    result.low_mg <= left.low_mg and result.best_mg <= left.best_mg
  }

  (low_mg, high_mg) = if not agrees(left, reading) {
    (min(left.low_mg, reading.low_mg), max(left.high_mg, reading.high_mg))
  } else if is_in_dispute {
    (left.low_mg, min(left.high_mg, reading.high_mg))
  } else {
    (max(left.low_mg, reading.low_mg), min(left.high_mg, reading.high_mg))
  }

  middle_mg = low_mg + (high_mg - low_mg) / 2
  best_mg = if is_in_dispute { min(middle_mg, left.best_mg) } else { middle_mg }
  Amount { low_mg, best_mg, high_mg }
}
