import ./rocket { whole }
import ./units { Amount, Mass }

// It's expected to burn an eighth of the craft's mass, and burns a quarter at worst.
fn burn(standing: Standing) -> Burn { Burn { standing, expected: whole / 8, worst: whole / 4 } }

fn plan_of(reserve_mg: Mass, standings: [Standing]) -> Plan {
  left = Amount { low_mg: 1200, best_mg: 2800, high_mg: 3000 }
  Plan { dry_mg: 400, reserve_mg, left, burns: standings.map(standing => burn(standing)) }
}

test "a burn is priced at the mass that the committed burns before it leave" {
  plan = plan_of(100, [:required, :proposed, :approved, :proposed])
  expected = plan.prices(:expected, plan.committed()).map(each => (each.mass_mg, each.cost_mg))
  expect expected == [(3200, 400), (2800, 350), (2800, 350), (2450, 307)]
  expect plan.prices(:pessimistic, plan.committed()).map(each => each.cost_mg)
    == [400, 300, 300, 225]
  expect plan.margin(:expected, plan.committed()) == 1950
  expect plan.margin(:pessimistic, plan.committed()) == 400
}

test "approval needs the whole reserve, even after a later required burn" {
  expect plan_of(275, [:approved, :proposed, :required]).can_approve(1)
  expect not plan_of(276, [:approved, :proposed, :required]).can_approve(1)
  expect plan_of(276, [:proposed, :proposed, :required]).can_approve(1)
}

test "an overdrawn craft is priced at its dry mass" {
  plan = plan_of(0, [Standing.required; 7])
  expect plan.prices(:pessimistic, plan.committed()).last() == Price { mass_mg: 400, cost_mg: 100 }
}
