import ./rocket { whole }
import ./units { Amount, Mass }

// It's expected to burn an eighth of the craft's mass, and burns a quarter at worst.
fn burn(standing: Standing) -> Burn {
  Burn { standing, expected: whole / 8, worst: whole / 4, set_aside: SetAside {} }
}

fn plan_of(reserve_mg: Mass, standings: [Standing]) -> Plan {
  left = Amount { low_mg: 1200, best_mg: 2800, high_mg: 3000 }
  Plan {
    dry_mg: 400,
    reserve_mg,
    left,
    burns: standings.map(standing => burn(standing)),
    set_aside: SetAside {},
  }
}

test "a burn is priced at the mass that the committed burns before it leave" {
  plan = plan_of(100, [:required, :proposed, :approved, :proposed])
  expected = plan.prices(:expected, plan.committed()).map(each => (each.mass_mg, each.cost_mg))
  expect expected == [(3200, 400), (2800, 350), (2800, 350), (2450, 307)]
  expect plan.prices(:pessimistic, plan.committed()).map(each => each.cost_mg)
    == [400, 300, 300, 225]
  expect plan.margin(:expected, plan.committed()) == 1950
  expect plan.margin(:pessimistic, plan.committed()) == 400
}

test "approval needs the whole reserve, even after a later required burn" {
  expect plan_of(275, [:approved, :proposed, :required]).can_approve(1)
  expect not plan_of(276, [:approved, :proposed, :required]).can_approve(1)
  expect plan_of(276, [:proposed, :proposed, :required]).can_approve(1)
}

test "routine use lightens the burns after it, and all of it has to be covered" {
  var plan = plan_of(100, [:required, :proposed])
  plan.burns[0].set_aside = SetAside { expected_mg: 80, pessimistic_mg: 200 }
  plan.burns[1].set_aside = SetAside { expected_mg: 90, pessimistic_mg: 250 }
  plan.set_aside = SetAside { expected_mg: 300, pessimistic_mg: 500 }
  expect plan.prices(:expected, plan.committed()).map(each => each.mass_mg) == [3120, 2720]
  expect plan.prices(:pessimistic, plan.committed()).map(each => each.mass_mg) == [1400, 1000]
  expect Outlook.all.map(outlook => plan.margin(outlook, plan.committed())) == [2010, 250]
  expect plan.can_approve(1)

  plan.set_aside.pessimistic_mg = 501
  expect not plan.can_approve(1) and plan.fitting([1]) == [true, false]
  plan.set_aside.pessimistic_mg = 751
  expect plan.fitting([1]) == [false, false]
}

test "an overdrawn craft is priced at its dry mass" {
  plan = plan_of(0, [Standing.required; 7])
  expect plan.prices(:pessimistic, plan.committed()).last() == Price { mass_mg: 400, cost_mg: 100 }
}

test "requests fit in priority order, and one that's too costly is skipped" {
  var plan = plan_of(400, [:proposed, :proposed, :required, :proposed])
  plan.burns[3].worst = whole / 16
  expect plan.fitting([0, 1, 3]) == [true, false, true, true]
  expect plan.fitting([1, 0, 3]) == [false, true, true, true]
}

test "when approvals aren't all covered, the last of them is at risk and no proposal fits" {
  var plan = plan_of(400, [:approved, :approved, :required, :proposed])
  plan.burns[3].worst = 1
  expect plan.fitting([3, 1, 0]) == [false, true, true, false]
  expect plan_of(801, [:required, :approved]).fitting([1]) == [false, false]
}

type Sixteenths = Int where 1 <= it <= 6
type Reserve = Int where 0 <= it <= 1300
data Request { standing: Standing, sixteenths: Sixteenths, priority: u8 }
type Requests = List<Request> where it.size <= 8

fn leaves_enough(requests: [Request], flown: [Bool], reserve: Int) -> Bool {
  var left = 1200
  for at, request in requests {
    if flown[at] {
      left -= ((400 + max(left, 0)) * request.sixteenths + 15) / 16
    }
  }

  left >= reserve
}

// Of all the sets that could be flown, the best is the one that the first request to be in only one
// of them prefers.
test "no other choice serves a higher priority" (requests: Requests, reserve: Reserve) {
  positions = List.filled_by(requests.size, at => Size(at))
  by_priority = positions.sorted_by(at => requests[at].priority)
  in_turn = by_priority.sorted_by(at => Int(requests[at].standing))

  var best = List.filled(requests.size, false)
  for bits in 0..(1 << requests.size) {
    flown = positions.map(at => ((bits >> at) & 1) == 1)
    left_out = positions.filter(at => not flown[at]).map(at => requests[at].standing)
    has_proposal = positions.any(at => flown[at] and requests[at].standing == :proposed)
    if left_out.has(:required) or (left_out.has(:approved) and has_proposal) { continue }
    if not leaves_enough(requests, flown, reserve) { continue }
    if in_turn.map(at => flown[at]) > in_turn.map(at => best[at]) { best = flown }
  }

  var plan = plan_of(reserve, requests.map(request => request.standing))
  for at, request in requests { plan.burns[at].worst = whole / 16 * request.sixteenths }
  expect plan.fitting(by_priority) == best
}
