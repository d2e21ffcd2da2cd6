import ./units { Amount }

fn amount(low_mg: Int, best_mg: Int, high_mg: Int) -> Amount { Amount { low_mg, best_mg, high_mg } }

fn measured(low_mg: Int, high_mg: Int) -> Event { :measured(Reading { id: 7, low_mg, high_mg }) }

const loaded = amount(990, 1000, 1010)

test "use lowers what's left, and adds to its uncertainty" {
  expect reconstruct(loaded, []).left == loaded
  expect reconstruct(loaded, [:used(amount(90, 100, 120))]).left == amount(870, 900, 920)
  expect reconstruct(loaded, [:used(amount(2000, 2000, 2000))]).left == amount(-1010, -1000, -990)
}

test "a reading that agrees narrows the range" {
  ledger = reconstruct(loaded, [measured(1000, 1100), :used(amount(9, 10, 11))])
  expect ledger == Ledger { left: amount(989, 995, 1001), disagreeing: [] }
  expect reconstruct(loaded, [measured(1010, 1100)]).left == amount(1010, 1010, 1010)
}

test "a reading that disagrees widens the range, and is reported" {
  expect reconstruct(loaded, [measured(1011, 1100)])
    == Ledger { left: amount(990, 1000, 1100), disagreeing: [7] }
  expect reconstruct(loaded, [measured(500, 600)])
    == Ledger { left: amount(500, 755, 1010), disagreeing: [7] }
}

test "once a reading has disagreed, later ones don't raise the pessimistic estimate" {
  (too_high, too_low) = (measured(1200, 1220), measured(500, 520))
  expect reconstruct(loaded, [too_high, too_high]).left.low_mg == 990
  expect reconstruct(loaded, [too_low, too_low]).left == amount(500, 510, 520)

  // These agree with neither the load nor the first reading.
  expect reconstruct(loaded, [too_high, measured(1100, 1120)]).left.low_mg == 990
  expect reconstruct(loaded, [too_low, measured(700, 720)]).left.low_mg == 500
}

test "a reading that's too low counts whether it comes before or after one that agrees" {
  (agreeing, too_low) = (measured(1000, 1005), measured(500, 520))
  expect reconstruct(loaded, [agreeing, too_low]).left == amount(500, 752, 1005)
  expect reconstruct(loaded, [too_low, agreeing]).left == amount(500, 752, 1005)
}

test "once a reading has disagreed, one that agrees doesn't raise the expected figure" {
  ledger = reconstruct(loaded, [measured(1200, 1220), measured(1100, 1120)])
  expect ledger == Ledger { left: amount(990, 1000, 1120), disagreeing: [7] }
}
