// Tests of the service as a whole.
import server/access_test { Customer }
import server/request_search
import server/scenarios { anonymous }
import server/test_db
import ./helpers {
  add_thruster, allow, approve, calibrate, estimate, fire, fly, join, kg, log_until, manager,
  midnight, prioritize, propose, refusal, replan, second, set_craft, with_server,
}

with scenarios

test "only the manager hands out tokens, and a new token ends the last one" {
  with_server(() => {
    _ = set_craft()
    ann = join("ann", "engineer")
    expect ann.get("/craft").status() == 200 and anonymous().get("/craft").status() == 401
    expect ann.post("/accounts/2/token", "").status() == 403
    expect manager().post("/accounts/2/token", "").status() == 201
    expect ann.get("/craft").status() == 401
  })
}

test "the first manager's token is a setting, so no route replaces it" {
  with_server(() => {
    expect refusal(join("max", "manager").post("/accounts/1/token", "")) == (409, "admin_token")
  })
}

// A team that has used every route.
fn set_up_team(name: Str) -> Customer {
  boss = join("{name} manager", "manager")
  (engineer, scientist) =
    (join("{name} engineer", "engineer"), join("{name} scientist", "scientist"))
  _ = set_craft(client: boss)
  thruster = add_thruster(name)
  _ = calibrate(thruster, client: engineer)
  misdated = [2029, 2030].map(year => {
    calibrate(thruster, midnight("{year}-01-01"), client: engineer).int_at("id")
  })

  _ = engineer.delete("/calibrations/{misdated[0]}")
  for at in 0..2 {
    _ = fire(thruster, second(at), 1000, engineer)
    _ = estimate(second(at), 100 * kg, kg, engineer)
    allowance = allow(thruster, second(at), second(at + 1), client: engineer).int_at("id")
    _ = log_until(allowance, second(1), engineer)
  }

  mistake = allow(thruster, second(2), second(3), client: engineer).int_at("id")
  _ = boss.delete("/allowances/{mistake}")

  _ = propose(thruster, 1000, kind: "required", client: boss)
  ids = [1, 2, 3].map(day => propose(thruster, 1000, day, client: scientist).int_at("id"))
  _ = prioritize(ids[0], 1, boss)
  _ = approve(ids[0], boss)
  _ = replan(ids[1], midnight("2027-07-01"), 2000, scientist)
  _ = fly(ids[2], thruster, second(5), 500)

  Customer {
    people: [copy boss, copy engineer, copy scientist],
    refused: [
      (copy scientist, "POST PUT DELETE /* except /maneuvers /maneuvers/:id /maneuvers/:id/plan"),
      (copy engineer, "POST PUT DELETE /accounts/*"),
      (copy engineer, "PUT /craft"),
      (copy engineer, "DELETE /allowances/:id"),
      (copy engineer, "PUT DELETE /maneuvers/:id/*"),
    ],
    never_changes: [
      ([copy engineer, copy scientist], "select * from maneuver where decision = 'approved'"),
      ([copy engineer, copy scientist], "select * from craft"),
      ([copy scientist], "select * from firing"),
      ([copy scientist], "select * from estimate"),
      ([copy scientist], "select * from calibration"),
      ([copy scientist], "select * from allowance"),
      ([copy engineer], "select * from allowance where voided_by is not null"),
    ],
  }
}

// This finds each route by itself, including any that's added later.
test "each role changes only what it may" {
  set_time_limit(5m)
  access_test.run(with_server, set_up_team, [:shared("/*")], read_rows: test_db.rows)
}

test "no request makes the server panic or fail" (seed: request_search.Seed) {
  set_time_limit(5m)
  request_search.run(with_server, seed, set_up_team)
}
