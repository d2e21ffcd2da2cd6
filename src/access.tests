// No real route tries to write a maneuver without its checks, so this server has some that do.
import sql
import server/db { Db, Schema, Tx }
import server/scenarios
import server/test_db
import server/verbs { Verbs }
import ./database
import ./helpers { server_keys }

fn add_careless_routes(edit router: http.Router<Text>) {
  router.change("POST /:kind/:decision", insert)
  router.change("PUT /:id/:decision", update)
  router.change("PUT /:id/resize/:rows", resize)
  router.change("PUT /:id/replan/:column", replan_more)
}

fn insert(user: MaybeStaff<Text>, edit tx: Tx, kind: Str, decision: Str) {
  tx.execute("""
    insert into {maneuvers_for(user)}
      (name, kind, decision, thruster_id, planned_at, delta_v_mm_per_s, proposed_by)
    values ('flyby', {kind}, {decision}, 1, now(), 1000, 1)
    """)
}

fn update(manager: Manager, edit tx: Tx, id: Int, decision: Str) {
  tx.must_change("update {all_maneuvers_for(manager)} set decision = {decision} where id = {id}")
}

fn resize(user: MaybeStaff<Text>, edit tx: Tx, id: Int, rows: Str) {
  manager = user.staff else panic("only the manager calls")
  reached = match rows {
    "to_replan" => maneuver_to_replan(user, id)
    "to_approve" => maneuver_to_approve(manager, id)
    else => maneuvers_for(user)
  }

  tx.must_change("update {reached} set delta_v_mm_per_s = delta_v_mm_per_s + 1 where id = {id}")
}

fn replan_more(user: MaybeStaff<Text>, edit tx: Tx, id: Int, column: Str) {
  change: sql.Assign<Maneuvers, Everyone> = match column {
    "name" => "name = 'another'"
    "priority" => "priority = 1"
    else => "decision = 'approved'"
  }

  tx.must_change("update {maneuver_to_replan(user, id)} set {change}")
}

fn careless_main() -> u8 {
  serve_careless_routes() catch e { panic("it didn't start: {e}") }
  0
}

fn serve_careless_routes() {
  admin_token = Keys.get("ADMIN_TOKEN") else panic("the test gives one")
  with Db = db.open_from_settings(db.all_serializable()) {
    http.serve(
      "127.0.0.1",
      8090,
      http.Config { staff_role: Int(Role.manager) },
      request => sign_in(request, admin_token),
      http.json_errors,
      add_careless_routes,
    )
  }
}

test "not even the manager's other statements can approve an optional maneuver"
    with scenarios, Keys, KeyChecks = server_keys() {
  thruster: Sql = "insert into thruster (name) values ('main')"
  test_db.run(careless_main, database.Migrations.steps, inserts: [thruster], () => {
    manager = helpers.manager()
    expect manager.post("/optional/proposed", "").status() == 204
    expect manager.post("/required/approved", "").status() == 204
    expect manager.post("/optional/approved", "").status() == 403
    expect manager.put("/1/approved", "").status() == 403
    expect manager.put("/1/canceled", "").status() == 204
    expect manager.put("/1/approved", "").status() == 403
  })
}

// Maneuver 1 is proposed, 2 is canceled and 3 is flown.
const three_maneuvers: Sql = """
  insert into thruster values (1, 'main');
  insert into maneuver values
    (1, 'flyby', 'optional', 'proposed', null, 1, now(), 1000, 1),
    (2, 'flyby', 'optional', 'canceled', null, 1, now(), 1000, 1),
    (3, 'flyby', 'optional', 'approved', null, 1, now(), 1000, 1);
  insert into calibration values (1, 1, '2026-01-01T00:00:00Z', 1000, 0, 2000, 0, 1);
  insert into firing values
    (1, 1, '2026-03-01T12:00:00Z', '2026-03-01T12:00:01Z', 1000, 1, 1, 1, 1, 1, null, 3)
  """

test "only the rows for a change of plan can resize a maneuver, and they can do nothing else"
    with scenarios, Keys, KeyChecks = server_keys() {
  test_db.run(careless_main, database.Migrations.steps, inserts: [three_maneuvers], () => {
    manager = helpers.manager()
    for path in [
      "resize/any", "resize/to_approve", "replan/name", "replan/priority", "replan/decision",
    ] {
      expect manager.put("/1/{path}", "").status() == 403
    }

    expect [1, 2, 3].map(id => manager.put("/{id}/resize/to_replan", "").status())
      == [204, 404, 404]
  })
}
