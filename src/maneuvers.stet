// Maneuvers that the mission requires, and optional ones that scientists request.
import error
import json { Json }
import sql { Row, Rows }
import server/db { Page, Tx }
import server/http { Created, MaybeStaff, SignedIn }
import server/owned
import server/row
import server/row_ids { Id }
import server/verbs { Verbs }
import ./access { Maneuvers, Manager }
import ./calibrations
import ./quotas
import ./units { DeltaV, Name, Time }

// For each kind, so that requests can't crowd out a required maneuver.
const max_open = 1000

pub fn add_routes(edit router: http.Router<Text>) {
  router.read("GET /maneuvers", list)
  router.query("GET /maneuvers/:id", show)
  router.change("POST /maneuvers", add)
  router.change("PUT /maneuvers/:id/priority", set_priority)
  router.change("DELETE /maneuvers/:id", cancel)
}

pub type Kind = required | optional
pub Kind is Json
pub Kind is Row

// A required maneuver is approved from the start.
pub type Status = proposed | approved | canceled | flown
pub Status is Json
pub Status is Row

pub type Priority = Int where it >= 1

pub data Maneuver is Row {
  id: Id<Maneuvers>,
  name: Text,
  kind: Kind,
  status: Status,
  priority: Priority?,
  thruster_id: Int,
  planned_at: Time,
  delta_v_mm_per_s: DeltaV,
  proposed_by: Int,
}

pub Maneuver is Json { writes_null = true }

// A maneuver's time and size, as a change of plan or an approval gives them.
pub data Figures is Json { planned_at: Time, delta_v_mm_per_s: DeltaV }

// That a maneuver was flown is never stored. It's read from the firings, so there's no moment at
// which both a firing and its planned cost are charged, or neither is.
fn all() -> Rows<Maneuver> {
  """
    select id, name, kind, priority, thruster_id, planned_at, delta_v_mm_per_s, proposed_by,
      case when exists (select 1 from {access.firings()} where maneuver_id = maneuver.id)
        then 'flown' else decision end as status
    from {access.maneuvers()}
    """
}

// Those that may still be flown.
pub fn open() -> Rows<Maneuver> { all().where("status in ('proposed', 'approved')") }

pub fn find(edit tx: Tx, id: Int) -> Maneuver? { tx.find<Maneuver>(all(), id) }

// Whether any of them is required or approved, and is still to be flown.
pub fn any_committed(edit tx: Tx, ids: [Int]) -> Bool {
  tx.one<Int>("select id from {open()} where status = 'approved' and id = any({ids}) limit 1")
    is not none
}

data Filter is http.Query { status: Status? = none }

fn list(_: SignedIn<Text>, filter: Filter, paging: owned.Wanted<100>) -> Page<Maneuver> {
  var rows = all()
  if filter.status is some(status) { rows = rows.where("status = {status}") }
  db.page<Maneuver>(rows, "planned_at, id", paging.page())
}

fn show(_: SignedIn<Text>, edit tx: Tx, id: Int) -> Maneuver { error.found(find(edit tx, id)) }

data NewManeuver is Json {
  name: Name,
  kind: Kind = :optional,
  thruster_id: Int,
  planned_at: Time,
  delta_v_mm_per_s: DeltaV,
}

fn add(user: MaybeStaff<Text>, edit tx: Tx, new: NewManeuver) -> Created<Maneuver> {
  access.take_turn(edit tx)
  if new.kind is :required and user.staff is none {
    fail error.forbidden("Only the manager adds a required maneuver.")
  }

  // A calibration is only deleted if another is as early, so this can always be priced from now on.
  calibrations.check_in_force(edit tx, new.thruster_id, new.planned_at)

  quotas.check_room(
    edit tx,
    open().where("kind = {new.kind}"),
    max_open,
    "{max_open} maneuvers of this kind are open already.",
  )

  decision: Status = if new.kind is :required { :approved } else { :proposed }
  id = row.required(tx.execute_one<Int>("""
    insert into {access.maneuvers_for(user)}
      (name, kind, decision, thruster_id, planned_at, delta_v_mm_per_s, proposed_by)
    values (
      {new.name}, {new.kind}, {decision}, {new.thruster_id}, {new.planned_at},
      {new.delta_v_mm_per_s}, {access.account_id(user.caller)})
    returning id
    """))
  Created(row.required(find(edit tx, id)))
}

// Finds an optional maneuver that can still be decided on.
pub fn open_request(edit tx: Tx, id: Int) -> Maneuver {
  maneuver = error.found(find(edit tx, id))
  if maneuver.kind is :required {
    fail error.conflict("That maneuver is required.", code: "required")
  }

  if maneuver.status is :flown | :canceled { fail closed(maneuver) }
  maneuver
}

pub fn closed(maneuver: Maneuver) -> error.Error {
  error.conflict("That maneuver has been {maneuver.status}.", code: "closed")
}

data NewPriority is Json { priority: Priority }

fn set_priority(manager: Manager, edit tx: Tx, id: Int, new: NewPriority) {
  access.take_turn(edit tx)
  _ = open_request(edit tx, id)
  tx.must_change(
    "update {access.all_maneuvers_for(manager)} set priority = {new.priority} where id = {id}"
  )
}

// Whether the caller may change or cancel it, for as long as it's open.
pub fn may_alter(user: MaybeStaff<Text>, maneuver: Maneuver) -> Bool {
  is_own_proposal =
    maneuver.proposed_by == access.account_id(user.caller) and maneuver.status is not :approved
  user.staff is not none or is_own_proposal
}

fn cancel(user: MaybeStaff<Text>, edit tx: Tx, id: Int) {
  access.take_turn(edit tx)
  maneuver = error.found(find(edit tx, id))
  if not may_alter(user, maneuver) {
    fail error.forbidden("Only the manager cancels an approved maneuver, or another person's.")
  }

  if maneuver.status is :flown { fail closed(maneuver) }
  tx.must_change("update {access.maneuvers_for(user)} set decision = 'canceled' where id = {id}")
}
