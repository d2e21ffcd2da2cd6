// The record of every firing, each with the propellant that it used.
import error
import json { Json }
import sql { Row }
import server/db { Page, Tx }
import server/http { Created, SignedIn }
import server/owned
import server/verbs { Verbs }
import ./access { Engineer }
import ./budget { Commitment }
import ./calibrations { Calibration }
import ./flow { Rate }
import ./maneuvers
import ./units { Amount, BurnTime, Time }

pub fn add_routes(edit router: http.Router<Text>) {
  router.read("GET /firings", list)
  router.change("DELETE /firings/:id", void)
  router.with(http.Options { max_body: 1_000_000 }, large => {
    large.change("POST /firings", add_all)
  })
}

data Firing is Row {
  id: Int,
  thruster_id: Int,
  started_at: Moment,
  duration_ms: Int,
  maneuver_id: Int?,
  calibration_id: Int,
  used: Amount,
  entered_by: Int,
}

Firing is Json { writes_null = true }

data Filter is http.Query { thruster_id: Int? = none, maneuver_id: Int? = none }

fn list(_: SignedIn<Text>, filter: Filter, paging: owned.Wanted<1000>) -> Page<Firing> {
  var rows = access.firings()
  if filter.thruster_id is some(id) { rows = rows.where("thruster_id = {id}") }
  if filter.maneuver_id is some(id) { rows = rows.where("maneuver_id = {id}") }
  db.page<Firing>(rows, "started_at, id", paging.page())
}

// `maneuver_id` names the maneuver that the firing carried out, whose planned cost it replaces.
data NewFiring is Json {
  thruster_id: Int,
  started_at: Time,
  duration_ms: BurnTime,
  maneuver_id: Int? = none,
}

fn NewFiring.ended_at(self) -> Moment { @started_at + Duration.from_ms(@duration_ms) }

type Batch = List<NewFiring> where 1 <= it.size <= 1000
data NewFirings is Json { firings: Batch }
data Recorded is Json { firings: List<Firing> }

// Records all of them or none.
fn add_all(engineer: Engineer, edit tx: Tx, new: NewFirings) -> Created<Recorded> {
  // No commitment is completed by a short burn, going by the budget as it was before the request.
  claim before budget.load { not access.firings_for called }
  claim if succeeds {
    (last maneuvers.any_committed(_, ids) returned false
        and ids == new.firings.filter_map(firing => firing.maneuver_id))
      or (last budget.load returned loaded and every commitment in loaded.commitments() {
        not is_short(result.value.firings, commitment)
      })
  }

  access.take_turn(edit tx)
  starts = new.firings.map(firing => (firing.thruster_id, firing.started_at))
  in_force = calibrations.in_force(edit tx, starts)
  rates = rates_by_thruster(edit tx, new.firings)

  // The budget is slow to load in a long mission, and few requests name a commitment.
  named = new.firings.filter_map(firing => firing.maneuver_id)
  commitments: List<Commitment> = if maneuvers.any_committed(edit tx, named) {
    budget.load(edit tx).commitments()
  } else {
    []
  }

  var firings = List<Firing>()
  for at, firing in new.firings {
    used = flow.used(rates[firing.thruster_id], firing.started_at, firing.ended_at())
    firings.push(add(engineer, edit tx, firing, in_force[at], used))
  }

  // This comes last, so that any other reason to refuse the request is the one that's given.
  for commitment in commitments { check_not_short(firings, commitment) }
  Created(Recorded { firings })
}

// Each thruster's flows, from the start of its first firing to the end of its last.
fn rates_by_thruster(edit tx: Tx, firings: [NewFiring]) -> Map<Int, List<Rate>> {
  var spans = Map<Int, (Moment, Moment)>()
  for firing in firings {
    edit span = spans.get_or_insert(firing.thruster_id, (firing.started_at, firing.ended_at()))
    span = (min(span.0, firing.started_at), max(span.1, firing.ended_at()))
  }

  var rates = Map<Int, List<Rate>>()
  for id, (from, until) in spans { rates[id] = calibrations.rates(edit tx, id, from, until) }
  rates
}

// Firings that name a maneuver free all that was set aside for it, so they have to have used 90% of
// that.
spec fn is_short(firings: [Firing], commitment: Commitment) -> Bool {
  own = firings.filter(firing => firing.maneuver_id == commitment.maneuver_id)
  own.size > 0 and 100 * own.sum(firing => firing.used.best_mg) < 90 * commitment.cost_mg
}

fn check_not_short(firings: [Firing], commitment: Commitment) {
  claim fails == is_short(firings, commitment)

  Commitment { maneuver_id: id, cost_mg } = commitment
  own = firings.filter(firing => firing.maneuver_id == id)
  (used_mg, least_mg) = (own.sum(firing => firing.used.best_mg), (9 * cost_mg).ceil_div(10))
  if not own.is_empty() and used_mg < least_mg {
    fail error.conflict(
      "The firings for maneuver {id} used {used_mg} mg, but it takes {least_mg} mg to complete it.",
      code: "short_burn",
    )
  }
}

fn add(
  engineer: Engineer,
  edit tx: Tx,
  new: NewFiring,
  calibration: Calibration,
  used: Amount,
) -> Firing {
  ended_at = new.ended_at()
  if ended_at > Clock.now() {
    fail error.bad_request("The firing at {new.started_at} hasn't ended yet.", code: "in_future")
  }

  if new.maneuver_id is some(id) and maneuvers.find(edit tx, id) is none {
    fail error.bad_request("There is no maneuver {id}.", code: "unknown_maneuver")
  }

  tx.execute_one<Firing>("""
    insert into {access.firings_for(engineer)} (
      thruster_id, started_at, ended_at, duration_ms, maneuver_id,
      calibration_id, low_mg, best_mg, high_mg, entered_by)
    values (
      {new.thruster_id}, {new.started_at}, {ended_at}, {new.duration_ms}, {new.maneuver_id},
      {calibration.id}, {used.low_mg}, {used.best_mg}, {used.high_mg},
      {access.account_id(engineer.caller)})
    on conflict do nothing returning *
    """)
    else fail error.conflict(
      "The firing at {new.started_at} overlaps another of thruster {new.thruster_id}.",
      code: "overlap",
    )
}

// For a firing that was entered by mistake. Its row is kept, with who voided it.
fn void(engineer: Engineer, edit tx: Tx, id: Int) {
  access.take_turn(edit tx)
  tx.must_change("""
    update {access.firings_for(engineer)} set voided_by = {access.account_id(engineer.caller)}
    where id = {id}
    """)
}

data Timed is Row { id: Int, started_at: Moment, ended_at: Moment }

// Reprices the firings that a new calibration covers any part of, a few thousand at a time.
pub fn reprice(engineer: Engineer, edit tx: Tx, calibration: Calibration, until: Moment?) {
  // The last one that began before it may still have been under way.
  var from = tx.one<Moment>("""
    select started_at from {access.firings()}
    where thruster_id = {calibration.thruster_id} and started_at < {calibration.effective_from}
    order by started_at desc limit 1
    """)
    else calibration.effective_from

  loop {
    covered = tx.all<Timed>("""
      select id, started_at, ended_at from {access.firings()}
      where thruster_id = {calibration.thruster_id} and ended_at > {calibration.effective_from}
        and started_at >= {from} and started_at < coalesce({until}::timestamptz, 'infinity')
      order by started_at limit 2000
      """)
    last = covered.last() else return
    rates =
      calibrations.rates(edit tx, calibration.thruster_id, covered[0].started_at, last.ended_at)

    // A thruster's firings never overlap, so no two begin at the same time.
    from = last.started_at + 1us
    save_prices(engineer, edit tx, calibration, rates, covered.sorted_by(firing => firing.id))
  }
}

// `width_bucket` finds each row's place among the ids, by a binary search.
fn save_prices(
  engineer: Engineer,
  edit tx: Tx,
  calibration: Calibration,
  rates: [Rate],
  sorted_by_id: [Timed],
) {
  ids = sorted_by_id.map(firing => firing.id)
  used = sorted_by_id.map(firing => flow.used(rates, firing.started_at, firing.ended_at))
  tx.execute("""
    update {access.firings_for(engineer)} set
      calibration_id = case when started_at < {calibration.effective_from}
        then calibration_id else {calibration.id} end,
      low_mg = ({used.map(each => each.low_mg)}::bigint[])[width_bucket(id, {ids}::bigint[])],
      best_mg = ({used.map(each => each.best_mg)}::bigint[])[width_bucket(id, {ids}::bigint[])],
      high_mg = ({used.map(each => each.high_mg)}::bigint[])[width_bucket(id, {ids}::bigint[])]
    where id = any({ids})
    """)
}
