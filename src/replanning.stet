// A maneuver is moved or resized where it stands, so it keeps its id and its place in the queue.
import error
import server/db { Tx }
import server/http { MaybeStaff }
import server/verbs { Verbs }
import ./access
import ./budget
import ./calibrations
import ./cover
import ./maneuvers { Figures }

pub fn add_routes(edit router: http.Router<Text>) {
  router.change("PUT /maneuvers/:id/plan", change_plan)
}

fn change_plan(user: MaybeStaff<Text>, edit tx: Tx, id: Int, new: Figures) {
  // An approved request is only changed if it passes the check, and no other maneuver is put to it.
  claim if succeeds {
    last maneuvers.find(_, id) returned some(found)
      and (not is_approved_request(found) or save_approved(_, _, id, new) returned _)
  }

  claim before save_approved {
    last maneuvers.find(_, id) returned some(found) and is_approved_request(found)
  }

  access.take_turn(edit tx)
  maneuver = error.found(maneuvers.find(edit tx, id))
  if not maneuvers.may_alter(user, maneuver) {
    fail error.forbidden("Only the manager changes an approved maneuver, or another person's.")
  }

  if maneuver.status is :flown | :canceled { fail maneuvers.closed(maneuver) }
  calibrations.check_in_force(edit tx, maneuver.thruster_id, new.planned_at)

  if maneuver.kind is :optional and maneuver.status is :approved {
    save_approved(user, edit tx, id, new)
  } else {
    save(user, edit tx, id, new)
  }
}

spec fn is_approved_request(maneuver: maneuvers.Maneuver) -> Bool {
  maneuver.kind is :optional and maneuver.status is :approved
}

// Without this check, a small maneuver could be approved and then made any size.
fn save_approved(user: MaybeStaff<Text>, edit tx: Tx, id: Int, new: Figures) {
  // The check compares a budget from before the write with one from after it.
  claim before save { budget.load_at returned _ }
  claim before cover.keeps_approval(earlier, later, changed) {
    changed == id
      and budget.load_at.calls.size == 2
      and budget.load_at returned earlier
      and last budget.load_at returned later
      and save returned _
      and after save returned _ { budget.load_at returned later }
  }

  claim if succeeds { last cover.keeps_approval returned true }

  now = Clock.now()  // Both budgets are for this moment, so that only the change sets them apart.
  before = budget.load_at(edit tx, now)
  save(user, edit tx, id, new)
  if not cover.keeps_approval(before, budget.load_at(edit tx, now), id) {
    fail error.conflict(
      "The pessimistic estimate wouldn't cover that change. Withdraw the approval to make it.",
      code: "unaffordable",
    )
  }
}

fn save(user: MaybeStaff<Text>, edit tx: Tx, id: Int, new: Figures) {
  tx.must_change("""
    update {access.maneuver_to_replan(user, id)}
    set planned_at = {new.planned_at}, delta_v_mm_per_s = {new.delta_v_mm_per_s}
    """)
}
