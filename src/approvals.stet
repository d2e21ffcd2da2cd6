// The manager approves an optional maneuver, or withdraws its approval.
import error
import server/db { Tx }
import server/http
import server/verbs { Verbs }
import ./access { Manager }
import ./budget
import ./cover
import ./maneuvers { Figures, Maneuver }

pub fn add_routes(edit router: http.Router<Text>) {
  router.change("PUT /maneuvers/:id/approval", approve)
  router.change("DELETE /maneuvers/:id/approval", withdraw)
}

// The body is empty, or has the figures that the manager means to approve.
fn approve(manager: Manager, edit tx: Tx, id: Int, body: http.Body, sent: http.Later<Figures>) {
  // One that's found affordable is never turned down, and no other is said to be approved.
  claim after cover.can_afford returned true { access.maneuver_to_approve(_, id) called }
  claim if succeeds { last cover.can_afford(_, id) returned true }

  // An approval that names figures never commits others.
  claim before access.maneuver_to_approve(_, approved) {
    body.bytes.is_empty()
      or (last http.Later<Figures>.read returned named
        and last maneuvers.open_request(_, approved) returned found
        and found.planned_at == named.planned_at
        and found.delta_v_mm_per_s == named.delta_v_mm_per_s)
  }

  seen = if body.bytes.is_empty() { none } else { some(sent.read()) }
  access.take_turn(edit tx)
  Maneuver { planned_at, delta_v_mm_per_s, .. } = maneuvers.open_request(edit tx, id)
  if seen is some(figures) and figures != (Figures { planned_at, delta_v_mm_per_s }) {
    fail error.conflict("Those aren't that maneuver's time and size.", code: "changed")
  }

  if not cover.can_afford(budget.load(edit tx), id) {
    fail error.conflict(
      "The pessimistic estimate wouldn't cover this, the other commitments and the reserve.",
      code: "unaffordable",
    )
  }

  tx.must_change("update {access.maneuver_to_approve(manager, id)} set decision = 'approved'")
}

fn withdraw(manager: Manager, edit tx: Tx, id: Int) {
  access.take_turn(edit tx)
  _ = maneuvers.open_request(edit tx, id)
  tx.must_change(
    "update {access.all_maneuvers_for(manager)} set decision = 'proposed' where id = {id}"
  )
}
