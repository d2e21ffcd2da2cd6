import ./units { Amount }

fn amount(low_mg: Int, best_mg: Int, high_mg: Int) -> Amount { Amount { low_mg, best_mg, high_mg } }

const nothing = amount(0, 0, 0)

fn measured(
  low_mg: Int,
  high_mg: Int,
  before: Amount = nothing,
  since: Amount = nothing,
) -> Reading {
  held = amount(low_mg, (low_mg + high_mg) / 2, high_mg)
  Reading { id: 7, held, used_before: before, used_since: since }
}

const loaded = amount(990, 1000, 1010)

test "use lowers what's left, and adds to its uncertainty" {
  expect reconstruct(loaded, nothing, []).left == loaded
  expect reconstruct(loaded, amount(90, 100, 120), []).left == amount(870, 900, 920)
  expect reconstruct(loaded, amount(2000, 2000, 2000), []).left == amount(-1010, -1000, -990)
}

test "a reading that agrees narrows the range" {
  used = amount(9, 10, 11)
  ledger = reconstruct(loaded, used, [measured(1000, 1100, since: used)])
  expect ledger == Ledger { left: amount(989, 995, 1001), disagreeing: [] }
  expect reconstruct(loaded, nothing, [measured(1010, 1100)]).left == amount(1010, 1010, 1010)
}

// The firing uses exactly 3 mg, and a reading cuts it in half.
test "a loose reading during a firing changes nothing, though its parts are rounded" {
  (exact, half) = (amount(1000, 1000, 1000), amount(1, 2, 2))
  expect reconstruct(exact, amount(3, 3, 3), [measured(0, 2000, half, half)])
    == Ledger { left: amount(997, 997, 997), disagreeing: [] }
}

// The firing uses 2.7 mg, and two readings cut it in three.
test "a reading disagrees if it only fits by the rounding of several parts" {
  (exact, third) = (amount(1000, 1000, 1000), amount(0, 1, 1))
  readings = [measured(0, 2000, third, amount(1, 2, 2)), measured(1000, 1000, third, third)]
  expect reconstruct(exact, amount(2, 3, 3), readings)
    == Ledger { left: amount(-2, 997, 1000), disagreeing: [7] }
}

test "a reading that disagrees widens the range, and is reported" {
  expect reconstruct(loaded, nothing, [measured(1011, 1100)])
    == Ledger { left: amount(990, 1000, 1100), disagreeing: [7] }
  expect reconstruct(loaded, nothing, [measured(500, 600)])
    == Ledger { left: amount(500, 550, 1010), disagreeing: [7] }
}

test "once a reading has disagreed, later ones don't raise the pessimistic estimate" {
  (too_high, too_low) = (measured(1200, 1220), measured(500, 520))
  expect reconstruct(loaded, nothing, [too_high, too_high]).left.low_mg == 990
  expect reconstruct(loaded, nothing, [too_low, too_low]).left == amount(500, 510, 520)

  // These agree with neither the load nor the first reading.
  expect reconstruct(loaded, nothing, [too_high, measured(1100, 1120)]).left.low_mg == 990
  expect reconstruct(loaded, nothing, [too_low, measured(700, 720)]).left.low_mg == 500
}

test "a reading that's too low counts whether it comes before or after one that agrees" {
  (agreeing, too_low) = (measured(1000, 1005), measured(500, 520))
  expect reconstruct(loaded, nothing, [agreeing, too_low]).left == amount(500, 510, 1005)
  expect reconstruct(loaded, nothing, [too_low, agreeing]).left == amount(500, 510, 1005)
}

test "once a reading has disagreed, one that agrees doesn't raise the expected figure" {
  ledger = reconstruct(loaded, nothing, [measured(1200, 1220), measured(1100, 1120)])
  expect ledger == Ledger { left: amount(990, 1000, 1120), disagreeing: [7] }
}

test "a loose reading that isn't listed sets the figures once another disagrees" {
  (loose, too_high) = (measured(0, 1200), measured(1200, 1220))
  expect reconstruct(loaded, nothing, [loose]).left == loaded
  expect reconstruct(loaded, nothing, [loose, too_high])
    == Ledger { left: amount(0, 600, 1220), disagreeing: [7] }
}

// The firing uses 3 mg, and a reading is taken after each of its first three fifths.
test "in a dispute, a reading that only fits by rounding is listed if no record leaves as little" {
  (exact, used, fifth) = (amount(1000, 1000, 1000), amount(3, 3, 3), amount(0, 1, 1))
  after_first = amount(2, 2, 3)
  too_high = measured(3000, 3000, fifth, amount(1, 2, 2))
  just_fitting = measured(997, 997, fifth, amount(1, 1, 2))

  // The first reading agrees either way. The looser one leaves as little as the last can.
  (close, loose) =
    (measured(1000, 1000, fifth, after_first), measured(999, 1001, fifth, after_first))
  expect reconstruct(exact, used, [close, too_high, just_fitting])
    == Ledger { left: amount(995, 996, 2999), disagreeing: [7, 7] }
  expect reconstruct(exact, used, [loose, too_high, just_fitting])
    == Ledger { left: amount(995, 996, 996), disagreeing: [7] }
}
