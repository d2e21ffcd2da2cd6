// The manager approves an optional maneuver, or withdraws its approval.
import error
import server/db { Tx }
import server/http
import server/verbs { Verbs }
import ./access { Manager }
import ./budget
import ./maneuvers

pub fn add_routes(edit router: http.Router<Text>) {
  router.change("PUT /maneuvers/:id/approval", approve)
  router.change("DELETE /maneuvers/:id/approval", withdraw)
}

fn approve(manager: Manager, edit tx: Tx, id: Int) {
  // One that's found affordable is never turned down, and no other is said to be approved.
  claim after budget.Budget.can_afford returned true { access.maneuver_to_approve(_, id) called }
  claim if succeeds { last budget.Budget.can_afford(_, id) returned true }

  access.take_turn(edit tx)
  _ = maneuvers.open_request(edit tx, id)
  if not budget.load(edit tx).can_afford(id) {
    fail error.conflict(
      "The pessimistic estimate wouldn't cover this, the other commitments and the reserve.",
      code: "unaffordable",
    )
  }

  tx.must_change("update {access.maneuver_to_approve(manager, id)} set decision = 'approved'")
}

fn withdraw(manager: Manager, edit tx: Tx, id: Int) {
  access.take_turn(edit tx)
  _ = maneuvers.open_request(edit tx, id)
  tx.must_change(
    "update {access.all_maneuvers_for(manager)} set decision = 'proposed' where id = {id}"
  )
}
