// What a new calibration or allowance does to the budget.
import json { Json }
import sql { Row }
import ./budget { Budget }
import ./ranking

// The margins are the pessimistic ones.
pub data Impact is Json, Row {
  put_at_risk: List<Int>,  // the maneuvers that fitted before it, and didn't after it
  margin_before_mg: Int,
  margin_after_mg: Int,
}

pub fn between(before: Budget, after: Budget) -> Impact {
  still_fitting = Set.of(fitting_ids(after))
  Impact {
    put_at_risk: fitting_ids(before).filter(id => not still_fitting.has(id)),
    margin_before_mg: before.margin().pessimistic_mg,
    margin_after_mg: after.margin().pessimistic_mg,
  }
}

fn fitting_ids(budget: Budget) -> List<Int> {
  var ids = List<Int>()
  for at, fits in budget.plan.fitting(ranking.by_priority(budget)) {
    if fits { ids.push(budget.entries[at].maneuver.id.value) }
  }

  ids
}
