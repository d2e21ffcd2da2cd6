// A calibration says how a thruster performs, from a given time on. None is ever changed, and
// only one that's still to come can be taken back. Otherwise a later one takes its place.
import error
import json { Json }
import sql { Row, Rows }
import server/db { Page, Tx }
import server/http { Created, SignedIn }
import server/owned
import server/row
import server/verbs { Verbs }
import ./access { Engineer }
import ./firings
import ./flow { Rate }
import ./impacts { Assessed }
import ./thrusters
import ./units { ExhaustSpeed, Flow, Time }

pub fn add_routes(edit router: http.Router<Text>) {
  router.read("GET /calibrations", list)
  router.change("DELETE /calibrations/:id", void)

  // One that's dated far back reprices all of its thruster's firings since.
  router.with(http.Options { time_limit: 10m, cpu: 30s }, slow => {
    slow.change("POST /calibrations", add)
  })
}

data NewCalibration is Json {
  thruster_id: Int,
  effective_from: Time,
  flow_ug_per_s: Flow,
  flow_uncertainty_ug_per_s: Flow,
  exhaust_m_per_s: ExhaustSpeed,
  exhaust_uncertainty_m_per_s: ExhaustSpeed,
}

pub data Calibration is Json, Row {
  id: Int,
  thruster_id: Int,
  effective_from: Moment,
  flow_ug_per_s: Flow,
  flow_uncertainty_ug_per_s: Flow,
  exhaust_m_per_s: ExhaustSpeed,
  exhaust_uncertainty_m_per_s: ExhaustSpeed,
  entered_by: Int,
}

pub fn Calibration.lowest_exhaust(self) -> ExhaustSpeed {
  @exhaust_m_per_s - @exhaust_uncertainty_m_per_s
}

data Match is Row { position: Int, calibration: Calibration }

// Returns the calibration that's in force for each thruster at its time, or fails if one has none.
pub fn in_force(edit tx: Tx, wanted: [(Int, Time)]) -> List<Calibration> {
  (thruster_ids, times) = (wanted.map(each => each.0), wanted.map(each => each.1))
  matches = tx.all<Match>("""
    select wanted.number - 1 as position, latest.*
    from unnest({thruster_ids}::bigint[], {times}::timestamptz[])
      with ordinality as wanted (thruster_id, at, number),
    lateral (
      select * from {access.calibrations()}
      where calibration.thruster_id = wanted.thruster_id and effective_from <= wanted.at
      order by effective_from desc, id desc limit 1) as latest
    order by wanted.number
    """)

  for position, (thruster_id, at) in wanted {
    if matches.get(position)?.position != position {
      thrusters.check_exists(edit tx, thruster_id)
      fail error.conflict(
        "Thruster {thruster_id} has no calibration in force at {at}.",
        code: "not_calibrated",
      )
    }
  }

  matches.map(each => each.calibration)
}

// Refuses a time at which the thruster has no calibration, and a thruster that doesn't exist.
pub fn check_in_force(edit tx: Tx, thruster_id: Int, at: Time) {
  _ = in_force(edit tx, [(thruster_id, at)])
}

// The flows that a thruster had between two times, beginning with the one in force at the first.
pub fn rates(edit tx: Tx, thruster_id: Int, from: Moment, until: Moment) -> List<Rate> {
  tx.all<Rate>("""
    select effective_from, flow_ug_per_s, flow_uncertainty_ug_per_s from {access.calibrations()}
    where thruster_id = {thruster_id} and effective_from < {until} and effective_from >= (
      select max(effective_from) from {access.calibrations()} as earlier
      where earlier.thruster_id = {thruster_id} and earlier.effective_from <= {from})
    order by effective_from, id
    """)
}

data Filter is http.Query { thruster_id: Int? = none }

fn list(
  _: SignedIn<Text>,
  filter: Filter,
  paging: owned.Wanted<100>,
) -> Page<Assessed<Calibration>> {
  var rows: Rows<Assessed<Calibration>> = """
    select calibration.*, put_at_risk, margin_before_mg, margin_after_mg
    from {access.calibrations()} join {access.impacts()} on calibration_id = calibration.id
    """
  if filter.thruster_id is some(id) { rows = rows.where("thruster_id = {id}") }
  db.page<Assessed<Calibration>>(rows, "id desc", paging.page())
}

fn add(engineer: Engineer, edit tx: Tx, new: NewCalibration) -> Created<Assessed<Calibration>> {
  access.take_turn(edit tx)
  error.check(new.flow_ug_per_s > 0, "flow_ug_per_s has to be more than 0.")
  error.check(
    new.flow_uncertainty_ug_per_s <= new.flow_ug_per_s,
    "The flow's uncertainty can't be more than the flow.",
  )
  error.check(
    new.exhaust_uncertainty_m_per_s < new.exhaust_m_per_s,
    "The exhaust speed's uncertainty has to be less than the speed.",
  )
  thrusters.check_exists(edit tx, new.thruster_id)

  Created(impacts.assess(engineer, edit tx, same => {
    added = save(engineer, edit same, new)
    firings.reprice(engineer, edit same, added, superseded_at(edit same, added))
    (:calibration(added.id), added)
  }))
}

fn save(engineer: Engineer, edit tx: Tx, new: NewCalibration) -> Calibration {
  row.required(tx.execute_one<Calibration>("""
    insert into {access.calibrations_for(engineer)} (
      thruster_id, effective_from, flow_ug_per_s, flow_uncertainty_ug_per_s,
      exhaust_m_per_s, exhaust_uncertainty_m_per_s, entered_by)
    values (
      {new.thruster_id}, {new.effective_from}, {new.flow_ug_per_s}, {new.flow_uncertainty_ug_per_s},
      {new.exhaust_m_per_s}, {new.exhaust_uncertainty_m_per_s}, {access.account_id(engineer.caller)})
    returning *
    """))
}

// When the thruster's next calibration takes over, if it has one.
fn superseded_at(edit tx: Tx, calibration: Calibration) -> Moment? {
  tx.one<Moment>("""
    select effective_from from {access.calibrations()}
    where thruster_id = {calibration.thruster_id} and effective_from > {calibration.effective_from}
    order by effective_from limit 1
    """)
}

// For one that was a mistake. Its row is kept, with who voided it.
fn void(engineer: Engineer, edit tx: Tx, id: Int) {
  access.take_turn(edit tx)
  calibration = error.found(tx.find<Calibration>(access.calibrations(), id))

  // Every firing has ended by now, so one that's still to come has priced none.
  if calibration.effective_from <= Clock.now() {
    fail error.conflict("That calibration's time has come.", code: "in_use")
  }

  stand_in = tx.one<Int>("""
    select id from {access.calibrations()}
    where thruster_id = {calibration.thruster_id} and effective_from <= {calibration.effective_from}
      and id <> {id}
    limit 1
    """)
  if stand_in is none {
    fail error.conflict("Its thruster has no other calibration by that time.", code: "in_use")
  }

  tx.must_change("""
    update {access.calibrations_for(engineer)} set voided_by = {access.account_id(engineer.caller)}
    where id = {id}
    """)
}
