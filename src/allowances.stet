// An allowance sets propellant aside for a thruster's routine use, such as attitude control.
import error
import json { Json }
import sql { Row }
import server/db { Tx }
import server/http { Created, SignedIn }
import server/row_ids { Id }
import server/verbs { Verbs }
import ./access { Allowances, Engineer, Manager }
import ./impacts { Assessed }
import ./quotas
import ./routine { Routine }
import ./thrusters
import ./units { DailyUse, Name, Time }

const max_allowances = 100

pub fn add_routes(edit router: http.Router<Text>) {
  router.read("GET /allowances", list)
  router.change("POST /allowances", add)
  router.change("PUT /allowances/:id/logged", set_logged)
  router.change("DELETE /allowances/:id", void)
}

// Every routine firing that began before `logged_until` is said to have been entered.
pub data Allowance is Json, Row {
  id: Id<Allowances>,
  name: Text,
  thruster_id: Int,
  starts_at: Time,
  ends_at: Time,
  rate_mg_per_day: DailyUse,
  uncertainty_mg_per_day: DailyUse,
  entered_by: Int,
  logged_until: Time,
}

// Each allowance with its routine firings, in the order that they're listed.
pub fn routines(edit tx: Tx) -> List<Routine> {
  tx.all<Routine>("""
    select allowance.*, fired.* from {access.allowances()},
    lateral (
      select coalesce(sum(best_mg), 0)::bigint as used_mg, max(ended_at) as last_ended_at
      from {access.firings()}
      where firing.thruster_id = allowance.thruster_id and maneuver_id is null
        and started_at >= allowance.logged_until and started_at < allowance.ends_at) as fired
    order by starts_at, id
    """)
}

data AllAllowances is Json { items: List<Assessed<Allowance>> }

fn list(_: SignedIn<Text>) -> AllAllowances {
  AllAllowances {
    items: db.all<Assessed<Allowance>>("""
      select allowance.*, put_at_risk, margin_before_mg, margin_after_mg
      from {access.allowances()} join {access.allowance_impacts()} on allowance_id = allowance.id
      order by starts_at, id
      """),
  }
}

data NewAllowance is Json {
  name: Name,
  thruster_id: Int,
  starts_at: Time,
  ends_at: Time,
  rate_mg_per_day: DailyUse,
  uncertainty_mg_per_day: DailyUse,
}

fn add(engineer: Engineer, edit tx: Tx, new: NewAllowance) -> Created<Assessed<Allowance>> {
  access.take_turn(edit tx)
  error.check(new.starts_at < new.ends_at, "ends_at has to be after starts_at.")
  error.check(new.rate_mg_per_day > 0, "rate_mg_per_day has to be more than 0.")
  error.check(
    new.uncertainty_mg_per_day <= new.rate_mg_per_day,
    "The rate's uncertainty can't be more than the rate.",
  )
  thrusters.check_exists(edit tx, new.thruster_id)
  quotas.check_room(
    edit tx,
    access.allowances(),
    max_allowances,
    "There can be {max_allowances} allowances at most.",
  )

  Created(impacts.assess(engineer, edit tx, same => {
    added = save(engineer, edit same, new)
    (:allowance(added.id.value), added)
  }))
}

fn save(engineer: Engineer, edit tx: Tx, new: NewAllowance) -> Allowance {
  tx.execute_one<Allowance>("""
    insert into {access.allowances_for(engineer)} (
      name, thruster_id, starts_at, ends_at, logged_until,
      rate_mg_per_day, uncertainty_mg_per_day, entered_by)
    values (
      {new.name}, {new.thruster_id}, {new.starts_at}, {new.ends_at}, {new.starts_at},
      {new.rate_mg_per_day}, {new.uncertainty_mg_per_day}, {access.account_id(engineer.caller)})
    on conflict do nothing returning *
    """)
    else fail error.conflict(
      "That overlaps another allowance of thruster {new.thruster_id}.",
      code: "overlap",
    )
}

data Logged is Json { until: Moment }

fn set_logged(engineer: Engineer, edit tx: Tx, id: Int, logged: Logged) {
  // No time that's still to come is ever freed.
  claim before access.allowances_for { last Clock.now returned now and logged.until <= now }

  access.take_turn(edit tx)
  allowance = error.found(tx.find<Allowance>(access.allowances(), id))
  error.check(logged.until <= Clock.now(), "until is in the future.", code: "in_future")
  error.check(
    allowance.starts_at <= logged.until <= allowance.ends_at,
    "until has to be from starts_at to ends_at.",
  )

  tx.must_change(
    "update {access.allowances_for(engineer)} set logged_until = {logged.until} where id = {id}"
  )
}

// Its row is kept, with who voided it.
fn void(manager: Manager, edit tx: Tx, id: Int) {
  access.take_turn(edit tx)
  tx.must_change("""
    update {access.allowances_to_void(manager)} set voided_by = {access.manager_id(manager)}
    where id = {id}
    """)
}
