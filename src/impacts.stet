// What a new calibration or allowance does to the budget.
import format { Flat }
import json { Json }
import sql { Row }
import server/db { Tx }
import ./access { Engineer }
import ./budget { Budget }
import ./ranking

// The margins are the pessimistic ones.
pub data Impact is Json, Row {
  put_at_risk: List<Int>,  // the maneuvers that fitted before it, and didn't after it
  margin_before_mg: Int,
  margin_after_mg: Int,
}

// A record, with what it did to the budget when it was entered.
pub data Assessed<T> { record: Flat<T>, impact: Impact }
pub Assessed<T: Json> is Json
pub Assessed<T: Row> is Row

// The id of the record that had an impact.
pub type Cause = calibration(Int) | allowance(Int)

// Compares the budget just before a record is added with the one just after, and saves the impact.
pub fn assess<T: Owned, E>(
  engineer: Engineer,
  edit tx: Tx,
  add: fn(edit Tx) -> (Cause, T) fails E,
) -> Assessed<T> {
  before = budget.load(edit tx)
  (cause, record) = add(edit tx)
  impact = between(before, budget.load(edit tx))
  save(engineer, edit tx, cause, impact)
  Assessed { record: Flat(record), impact }
}

fn between(before: Budget, after: Budget) -> Impact {
  still_fitting = Set.of(fitting_ids(after))
  Impact {
    put_at_risk: fitting_ids(before).filter(id => not still_fitting.has(id)),
    margin_before_mg: before.margin().pessimistic_mg,
    margin_after_mg: after.margin().pessimistic_mg,
  }
}

fn fitting_ids(budget: Budget) -> List<Int> {
  var ids = List<Int>()
  for at, fits in budget.plan.fitting(ranking.by_priority(budget)) {
    if fits { ids.push(budget.entries[at].maneuver.id.value) }
  }

  ids
}

fn save(engineer: Engineer, edit tx: Tx, cause: Cause, impact: Impact) {
  Impact { put_at_risk, margin_before_mg, margin_after_mg } = impact
  match cause {
    :calibration(id) => tx.execute("""
      insert into {access.impacts_for(engineer)}
        (calibration_id, put_at_risk, margin_before_mg, margin_after_mg)
      values ({id}, {put_at_risk}::bigint[], {margin_before_mg}, {margin_after_mg})
      """)
    :allowance(id) => tx.execute("""
      insert into {access.allowance_impacts_for(engineer)}
        (allowance_id, put_at_risk, margin_before_mg, margin_after_mg)
      values ({id}, {put_at_risk}::bigint[], {margin_before_mg}, {margin_after_mg})
      """)
  }
}
