// Estimates of what the tank held that don't rely on the firings, such as from its pressure.
import error
import json { Json }
import sql { Row }
import server/db { Page, Tx }
import server/http { Created, SignedIn }
import server/owned
import server/row
import server/row_ids { Id }
import server/verbs { Verbs }
import ./access { Engineer, Estimates }
import ./quotas
import ./units { Mass, Name, Time }

const max_estimates = 20_000

pub fn add_routes(edit router: http.Router<Text>) {
  router.read("GET /estimates", list)
  router.change("POST /estimates", add)
  router.change("DELETE /estimates/:id", void)
}

data Estimate is Json, Row {
  id: Id<Estimates>,
  measured_at: Moment,
  amount_mg: Int,
  uncertainty_mg: Int,
  method: Text,
  entered_by: Int,
}

fn list(_: SignedIn<Text>, paging: owned.Wanted<100>) -> Page<Estimate> {
  db.page<Estimate>(access.estimates(), "measured_at, id", paging.page())
}

data NewEstimate is Json { measured_at: Time, amount_mg: Mass, uncertainty_mg: Mass, method: Name }

fn add(engineer: Engineer, edit tx: Tx, new: NewEstimate) -> Created<Estimate> {
  access.take_turn(edit tx)
  error.check(new.measured_at <= Clock.now(), "measured_at is in the future.", code: "in_future")
  quotas.check_room(
    edit tx,
    access.estimates(),
    max_estimates,
    "There can be {max_estimates} tank estimates at most.",
  )

  Created(row.required(tx.execute_one<Estimate>("""
    insert into {access.estimates_for(engineer)}
      (measured_at, amount_mg, uncertainty_mg, method, entered_by)
    values (
      {new.measured_at}, {new.amount_mg}, {new.uncertainty_mg}, {new.method},
      {access.account_id(engineer.caller)})
    returning *
    """)))
}

// For an estimate that was a mistake. Its row is kept, with who voided it.
fn void(engineer: Engineer, edit tx: Tx, id: Int) {
  access.take_turn(edit tx)
  tx.must_change("""
    update {access.estimates_for(engineer)} set voided_by = {access.account_id(engineer.caller)}
    where id = {id}
    """)
}
