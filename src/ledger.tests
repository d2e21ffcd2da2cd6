import ./units { Amount }

fn amount(low_mg: Int, best_mg: Int, high_mg: Int) -> Amount { Amount { low_mg, best_mg, high_mg } }

fn measured(low_mg: Int, high_mg: Int) -> Event { :measured(Reading { id: 7, low_mg, high_mg }) }

const loaded = amount(990, 1000, 1010)

test "use lowers what's left, and adds to its uncertainty" {
  expect reconstruct(loaded, []).left == loaded
  expect reconstruct(loaded, [:used(amount(90, 100, 120))]).left == amount(870, 900, 920)
  expect reconstruct(loaded, [:used(amount(2000, 2000, 2000))]).left == amount(-1010, -1000, -990)
}

test "a reading that agrees narrows the range" {
  ledger = reconstruct(loaded, [measured(1000, 1100), :used(amount(9, 10, 11))])
  expect ledger == Ledger { left: amount(989, 995, 1001), disagreeing: [] }
  expect reconstruct(loaded, [measured(1010, 1100)]).left == amount(1010, 1010, 1010)
}

test "a reading that disagrees widens the range, and is reported" {
  expect reconstruct(loaded, [measured(1011, 1100)])
    == Ledger { left: amount(990, 1045, 1100), disagreeing: [7] }
  expect reconstruct(loaded, [measured(500, 600)])
    == Ledger { left: amount(500, 755, 1010), disagreeing: [7] }
}

// This is more than was ever loaded. NOTES.md asks the owner about it, in open question 3.
test "a second reading that agrees with a disagreeing one is believed" {
  too_high = measured(89_000_000, 91_000_000)
  events: List<Event> = [:used(amount(25_200_000, 28_000_000, 30_800_000)), too_high]
  load = amount(77_000_000, 77_000_000, 77_000_000)
  expect reconstruct(load, events).left.low_mg == 46_200_000

  twice = reconstruct(load, events + [too_high])
  expect twice.left.low_mg == 89_000_000 and twice.disagreeing == [7]
}
