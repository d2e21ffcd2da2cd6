// Who is calling, and which tables they may change. The whole team may read everything. A statement
// takes each table from one of these functions, and those that allow a write ask for the role.

import json { Json }
import keys
import sql { Everyone, Row, Rows, Writable }
import server/auth
import server/db { Tx }
import server/http { MaybeStaff, SignedIn, Staff }
import server/row_ids
import server/tables
import server/verbs

// ## Callers

// In order of rank, since the library knows a role by its number. Each may do all that those before
// it may.
pub type Role = scientist | engineer | manager
pub Role is Json
pub Role is Row

pub type Engineer = verbs.HasRole<Text, 1>
pub type Manager = Staff<Text>

pub fn account_id(caller: SignedIn<Text>) -> Int { parse_id(caller.id) }
pub fn manager_id(manager: Manager) -> Int { parse_id(manager.id) }

fn parse_id(id: Str) -> Int {
  id.to_int() else panic("sign_in only gives out the ids of accounts")
}

// The first migration adds this account, which is a manager's.
pub const admin_id = 1

data TokenOwner is Row { id: Int, role: Role }

// The admin's token is a setting. Every other is stored, as its hash.
pub fn sign_in(request: http.SignInRequest, admin_token: keys.Key) -> auth.SignIn<Text> {
  proof = auth.verify_key("ADMIN_TOKEN", request.bearer(), admin_token) catch e {
    return auth.key_unavailable(e)
  }

  if proof is not none {
    return auth.by_proof_lookup(proof, _ => :found("{admin_id}", Int(Role.manager)))
  }

  auth.by_hash(request.bearer(), hash => {
    owner = Accounts.whole().find_by_token<TokenOwner>("token_hash", hash) else return :unknown
    :found("{owner.id}", Int(owner.role))
  })
}

// ## Turns

// Waits for the changes ahead of this one, on any copy of the server, and makes later ones wait
// until it ends. So what it reads from here on is still true when it commits.
pub fn take_turn(edit tx: Tx) {
  tx.execute("select pg_advisory_xact_lock(hashtextextended(current_schema() || ' turn', 0))")
}

// ## Tables

pub type Accounts {}

Accounts is tables.OfMember {
  name = "account"
  member_column = "id"
}

pub fn accounts_for(manager: Manager) -> Writable<Accounts, Everyone> {
  Accounts.whole().for_staff(manager)
}

pub type Crafts {}
Crafts is tables.Shared { name = "craft" }

pub fn craft() -> Rows<Crafts> { Crafts.rows().read_only() }
pub fn craft_for(_: Manager) -> Writable<Crafts, Everyone> { Crafts.rows() }

pub type Thrusters {}
Thrusters is tables.Shared { name = "thruster" }

pub Thrusters is row_ids.Table {
  Key = Int
  fn column() -> row_ids.Column { Thrusters.whole().ids_in("id") }
}

pub fn thrusters() -> Rows<Thrusters> { Thrusters.rows().read_only() }
pub fn thrusters_for(_: Engineer) -> Writable<Thrusters, Everyone> { Thrusters.rows() }

// No statement reaches a calibration that has been voided.
pub type Calibrations {}
Calibrations is tables.Shared { name = "calibration" }

fn live_calibrations() -> Writable<Calibrations, Everyone> {
  Calibrations.rows().where("voided_by is null")
}

pub fn calibrations() -> Rows<Calibrations> { live_calibrations().read_only() }
pub fn calibrations_for(_: Engineer) -> Writable<Calibrations, Everyone> { live_calibrations() }

// No statement reaches a firing that has been voided.
pub type Firings {}
Firings is tables.Shared { name = "firing" }

// `voided_by is null` would match the index that stops overlaps. Until it has analyzed the table,
// Postgres would then read all of that index for each tank estimate.
fn live_firings() -> Writable<Firings, Everyone> {
  Firings.rows().where("num_nulls(voided_by) <> 0")
}

pub fn firings() -> Rows<Firings> { live_firings().read_only() }
pub fn firings_for(_: Engineer) -> Writable<Firings, Everyone> { live_firings() }

// Nor does any reach a tank estimate that has been voided.
pub type Estimates {}
Estimates is tables.Shared { name = "estimate" }

pub Estimates is row_ids.Table {
  Key = Int
  fn column() -> row_ids.Column { Estimates.whole().ids_in("id") }
}

fn live_estimates() -> Writable<Estimates, Everyone> { Estimates.rows().where("voided_by is null") }
pub fn estimates() -> Rows<Estimates> { live_estimates().read_only() }
pub fn estimates_for(_: Engineer) -> Writable<Estimates, Everyone> { live_estimates() }

pub type Maneuvers {}

Maneuvers is tables.Shared {
  name = "maneuver"
  fixed = ["kind", "thruster_id", "proposed_by"]
}

pub Maneuvers is row_ids.Table {
  Key = Int
  fn column() -> row_ids.Column { Maneuvers.whole().ids_in("id") }
}

pub fn maneuvers() -> Rows<Maneuvers> { Maneuvers.rows().read_only() }

// A write through these rows can't change a maneuver's time or size.
fn maneuvers_as_planned() -> Writable<Maneuvers, Everyone> {
  Maneuvers.rows().restrict_to("true", after_write: """
    not exists (
      select 1 from {maneuvers()} as earlier
      where earlier.id = maneuver.id and (earlier.planned_at, earlier.delta_v_mm_per_s)
        <> (maneuver.planned_at, maneuver.delta_v_mm_per_s))
    """)
}

// The manager may write any maneuver, and others only their own proposals. Nobody can approve an
// optional one through these rows, though one that's approved already may stay so.
pub fn maneuvers_for(user: MaybeStaff<Text>) -> Writable<Maneuvers, Everyone> {
  if user.staff is some(manager) { return all_maneuvers_for(manager) }
  maneuvers_as_planned().restrict_to(
    "proposed_by = {account_id(user.caller)} and kind = 'optional' and decision <> 'approved'"
  )
}

// The subquery sees the table as it was before the write.
pub fn all_maneuvers_for(_: Manager) -> Writable<Maneuvers, Everyone> {
  maneuvers_as_planned().restrict_to("true", after_write: """
    kind = 'required' or decision <> 'approved' or exists (
      select 1 from {maneuvers()} as earlier
      where earlier.id = maneuver.id and earlier.decision = 'approved')
    """)
}

// The only way to approve an optional maneuver. A claim in main.stet says when it may be called.
pub fn maneuver_to_approve(_: Manager, id: Int) -> Writable<Maneuvers, Everyone> {
  maneuvers_as_planned().restrict_to("id = {id}")
}

// The only way to change a maneuver's time and size, and it can change nothing else. It reaches
// one that's still to be flown, if the caller is the manager or it's their own proposal.
pub fn maneuver_to_replan(user: MaybeStaff<Text>, id: Int) -> Writable<Maneuvers, Everyone> {
  open = Maneuvers.rows()
    .restrict_to(
      """
        id = {id} and decision <> 'canceled'
          and not exists (select 1 from {firings()} where firing.maneuver_id = maneuver.id)
        """,
      after_write: """
        exists (
          select 1 from {maneuvers()} as earlier
          where earlier.id = {id} and (earlier.id, earlier.name, earlier.decision, earlier.priority)
            is not distinct from (maneuver.id, maneuver.name, maneuver.decision, maneuver.priority))
        """,
    )
  if user.staff is not none { return open }
  open.where("proposed_by = {account_id(user.caller)} and decision = 'proposed'")
}

pub type Impacts {}
Impacts is tables.Shared { name = "impact" }

pub fn impacts() -> Rows<Impacts> { Impacts.rows().read_only() }
pub fn impacts_for(_: Engineer) -> Writable<Impacts, Everyone> { Impacts.rows() }

// No statement reaches an allowance that has been voided, and only the manager's can void one.
pub type Allowances {}

Allowances is tables.Shared {
  name = "allowance"
  fixed = ["thruster_id", "starts_at", "ends_at", "rate_mg_per_day", "uncertainty_mg_per_day"]
}

pub Allowances is row_ids.Table {
  Key = Int
  fn column() -> row_ids.Column { Allowances.whole().ids_in("id") }
}

fn live_allowances() -> Writable<Allowances, Everyone> {
  Allowances.rows().where("voided_by is null")
}

pub fn allowances() -> Rows<Allowances> { live_allowances().read_only() }
pub fn allowances_to_void(_: Manager) -> Writable<Allowances, Everyone> { live_allowances() }

pub fn allowances_for(_: Engineer) -> Writable<Allowances, Everyone> {
  Allowances.rows().restrict_to("voided_by is null")
}

pub type AllowanceImpacts {}
AllowanceImpacts is tables.Shared { name = "allowance_impact" }

pub fn allowance_impacts() -> Rows<AllowanceImpacts> { AllowanceImpacts.rows().read_only() }

pub fn allowance_impacts_for(_: Engineer) -> Writable<AllowanceImpacts, Everyone> {
  AllowanceImpacts.rows()
}
