// Whether the budget covers an approval, when it's given and when its maneuver is changed.
import ./budget { Budget }

pub fn can_afford(budget: Budget, id: Int) -> Bool {
  claim any at, entry in budget.entries {
    entry.maneuver.id.value == id
      and result == budget.plan.is_covered(budget.plan.committed_and(at))
  }

  budget.plan.can_approve(budget.position(id))
}

// Whether an approval still stands after its maneuver has been changed. If the commitments weren't
// covered before, they needn't be now, but they mustn't be further from it. Nor may the maneuver
// burn more, which the margin doesn't show once the plan takes the whole craft.
pub fn keeps_approval(before: Budget, after: Budget, id: Int) -> Bool {
  spec has_grown = after.entry(id).worst_case().burns_more_than(before.entry(id).worst_case())
  claim result
    == (shortfall_mg(after) == 0 or (shortfall_mg(after) <= shortfall_mg(before) and not has_grown))

  // No change takes the commitments from covered to uncovered.
  claim if before.plan.is_covered(before.plan.committed()) {
    result == after.plan.is_covered(after.plan.committed())
  }

  burns_more = after.entry(id).worst_case().burns_more_than(before.entry(id).worst_case())
  margin_mg = after.margin().pessimistic_mg
  margin_mg >= 0 or (margin_mg >= before.margin().pessimistic_mg and not burns_more)
}

// How much more the pessimistic estimate would have to leave, to cover the commitments.
spec fn shortfall_mg(budget: Budget) -> Int {
  flown = budget.plan.burns.map(burn => burn.standing is :required | :approved)
  left_mg = budget.plan.left_after(:pessimistic, flown, budget.plan.burns.size)
  max(budget.plan.set_aside.pessimistic_mg + budget.plan.reserve_mg - left_mg, 0)
}
