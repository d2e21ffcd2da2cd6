// A calibration says how a thruster performs, from a given time on. None is ever changed or
// deleted. A later one takes its place.
import error
import json { Json }
import sql { Row }
import server/db { Page, Tx }
import server/http { Created, SignedIn }
import server/owned
import server/row
import server/verbs { Verbs }
import ./access { Engineer }
import ./thrusters
import ./units { ExhaustSpeed, Flow, Time }

pub fn add_routes(edit router: http.Router<Text>) {
  router.read("GET /calibrations", list)
  router.change("POST /calibrations", add)
}

data NewCalibration is Json {
  thruster_id: Int,
  effective_from: Time,
  flow_ug_per_s: Flow,
  flow_uncertainty_ug_per_s: Flow,
  exhaust_m_per_s: ExhaustSpeed,
  exhaust_uncertainty_m_per_s: ExhaustSpeed,
}

pub data Calibration is Json, Row {
  id: Int,
  thruster_id: Int,
  effective_from: Moment,
  flow_ug_per_s: Flow,
  flow_uncertainty_ug_per_s: Flow,
  exhaust_m_per_s: ExhaustSpeed,
  exhaust_uncertainty_m_per_s: ExhaustSpeed,
  entered_by: Int,
}

data Filter is http.Query { thruster_id: Int? = none }

fn list(_: SignedIn<Text>, filter: Filter, paging: owned.Wanted<100>) -> Page<Calibration> {
  var rows = access.calibrations()
  if filter.thruster_id is some(id) { rows = rows.where("thruster_id = {id}") }
  db.page<Calibration>(rows, "id desc", paging.page())
}

fn add(engineer: Engineer, edit tx: Tx, new: NewCalibration) -> Created<Calibration> {
  error.check(new.flow_ug_per_s > 0, "flow_ug_per_s has to be more than 0.")
  error.check(
    new.flow_uncertainty_ug_per_s <= new.flow_ug_per_s,
    "The flow's uncertainty can't be more than the flow.",
  )
  error.check(
    new.exhaust_uncertainty_m_per_s < new.exhaust_m_per_s,
    "The exhaust speed's uncertainty has to be less than the speed.",
  )
  thrusters.check_exists(edit tx, new.thruster_id)

  Created(row.required(tx.execute_one<Calibration>("""
    insert into {access.calibrations_for(engineer)} (
      thruster_id, effective_from, flow_ug_per_s, flow_uncertainty_ug_per_s,
      exhaust_m_per_s, exhaust_uncertainty_m_per_s, entered_by)
    values (
      {new.thruster_id}, {new.effective_from}, {new.flow_ug_per_s}, {new.flow_uncertainty_ug_per_s},
      {new.exhaust_m_per_s}, {new.exhaust_uncertainty_m_per_s}, {access.account_id(engineer.caller)})
    returning *
    """)))
}
