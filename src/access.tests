// No real route tries to approve a maneuver without the check, so this server has some that do.
import server/db { Db, Schema, Tx }
import server/scenarios
import server/test_db
import server/verbs { Verbs }
import ./database
import ./helpers { server_keys }

fn add_careless_routes(edit router: http.Router<Text>) {
  router.change("POST /:kind/:decision", insert)
  router.change("PUT /:id/:decision", update)
}

fn insert(user: MaybeStaff<Text>, edit tx: Tx, kind: Str, decision: Str) {
  tx.execute("""
    insert into {maneuvers_for(user)}
      (name, kind, decision, thruster_id, planned_at, delta_v_mm_per_s, proposed_by)
    values ('flyby', {kind}, {decision}, 1, now(), 1000, 1)
    """)
}

fn update(manager: Manager, edit tx: Tx, id: Int, decision: Str) {
  tx.must_change("update {all_maneuvers_for(manager)} set decision = {decision} where id = {id}")
}

fn careless_main() -> u8 {
  serve_careless_routes() catch e { panic("it didn't start: {e}") }
  0
}

fn serve_careless_routes() {
  admin_token = Keys.get("ADMIN_TOKEN") else panic("the test gives one")
  with Db = db.open_from_settings(db.all_serializable()) {
    http.serve(
      "127.0.0.1",
      8090,
      http.Config { staff_role: Int(Role.manager) },
      request => sign_in(request, admin_token),
      http.json_errors,
      add_careless_routes,
    )
  }
}

test "not even the manager's other statements can approve an optional maneuver"
    with scenarios, Keys, KeyChecks = server_keys() {
  thruster: Sql = "insert into thruster (name) values ('main')"
  test_db.run(careless_main, database.Migrations.steps, inserts: [thruster], () => {
    manager = helpers.manager()
    expect manager.post("/optional/proposed", "").status() == 204
    expect manager.post("/required/approved", "").status() == 204
    expect manager.post("/optional/approved", "").status() == 403
    expect manager.put("/1/approved", "").status() == 403
    expect manager.put("/1/canceled", "").status() == 204
    expect manager.put("/1/approved", "").status() == 403
  })
}
