// No route should be able to break these rules, so the tests send statements of their own.
import keys
import sql
import server/scenarios
import server/test_db
import ./main
import ./helpers {
  add_thruster, allow, amount_at, calibrate, fire, get_budget, manager, replan, second, server_keys,
  set_craft,
}

with scenarios, Keys, keys.KeyChecks = server_keys()

// The firing uses 1.5 mg, give or take 0.5, at calibration 2. Calibration 1 has the same figures.
fn with_one_firing(scene: fn()) {
  test_db.run(main.main, Migrations.steps, () => {
    _ = set_craft()
    thruster = add_thruster()
    for at in [0, 5] {
      _ = calibrate(thruster, second(at), flow: 1500, flow_uncertainty: 500)
    }

    expect fire(thruster, second(10), 1000).json_at("firings.0.used")
      == `{"low_mg":1,"best_mg":2,"high_mg":2}`
    scene()
  })
}

fn database_error(statement: sql.Statement) -> Text {
  with db.Pool = db.new_pool(), db.Db = test_db.of_scene() {
    db.transaction(tx => tx.execute(statement)) catch e { return "{e.detail()}" }
  }

  "it was accepted"
}

test "the database refuses a firing whose use isn't that of the calibrations in force" {
  with_one_firing(() => {
    saved = manager().get("/firings").body
    slips: List<sql.Statement> = [
      "update firing set best_mg = 1",
      "update firing set low_mg = 0",
      "update firing set low_mg = 2",
      "update firing set high_mg = 3",
      "update firing set calibration_id = 1",
      "update calibration set flow_uncertainty_ug_per_s = 501, flow_ug_per_s = 1501",
      "update calibration set flow_uncertainty_ug_per_s = 499, flow_ug_per_s = 1499",
      "update calibration set effective_from = now()",
      "update calibration set voided_by = 1 where id = 2",
      """
        insert into calibration
        select 9, 1, (select started_at from firing), 3000, 0, 2000, 0, 1
        """,
      """
        insert into calibration
        select 9, 1, (select ended_at - interval '1 microsecond' from firing), 1500, 501, 2000, 0, 1
        """,
      """
        insert into firing
        select 9, 1, ended_at, ended_at + interval '1 second', 1000, 2, 0, 0, 0, 1 from firing
        """,
    ]
    for slip in slips {
      expect database_error(slip).contains("firing_matches_its_live_calibrations")
    }

    expect manager().get("/firings").body == saved
  })
}

test "the database refuses a firing that's saved twice, or ends at the wrong time" {
  with_one_firing(() => {
    twice: sql.Statement =
      "insert into firing select 9, 1, started_at, ended_at, 1000, 2, 1, 2, 2, 1 from firing"
    expect database_error(twice).contains("fires_once_at_a_time")
    expect database_error("update firing set ended_at = ended_at - interval '1 microsecond'")
      .contains("ends_after_its_duration")
  })
}

test "a deleted firing doesn't stop a calibration that would have repriced it" {
  with_one_firing(() => {
    expect manager().delete("/firings/1").status() == 204
    expect calibrate(1, second(6), flow: 9000).status() == 201
  })
}

// The schema up to the step "admin_has_no_stored_token", when any account could store a token.
const before_admin_token_rule = Migrations.steps[..12]

// The schema up to the drop of "firing_matches_its_calibration". It charged a whole firing at its
// first calibration, had no allowances, and couldn't void a calibration.
const before_charging_in_parts = Migrations.steps[..13]

test "the first manager loses a token that an older build stored, and can't be given another" {
  give_token: Sql = "update account set token_hash = 'stored' where id = 1"
  test_db.run(main.main, before_admin_token_rule, inserts: [give_token], () => {
    expect test_db.rows("select id from account where token_hash is not null").is_empty()
    expect database_error("update account set token_hash = 'another'")
      .contains("admin_has_no_stored_token")
  })
}

// As a build that charged a whole firing at its first calibration left them. Thruster 1's flow
// doubles a second into its firing. Thruster 2's is corrected, changes after 1 µs, and changes
// again as its first firing ends.
const older_records: Sql = """
  insert into craft values (1, 900000000, 100000000, 1000000, 10000000);
  insert into thruster values (1, 'A'), (2, 'B');
  insert into calibration values
    (1, 1, '2026-01-01T00:00:00Z', 2000000, 40000, 2200, 0, 1),
    (2, 1, '2026-03-01T12:00:01Z', 4000000, 80000, 2200, 0, 1),
    (3, 2, '2026-01-01T00:00:00Z', 7000000, 0, 2200, 0, 1),
    (4, 2, '2026-01-01T00:00:00Z', 500000000, 0, 2200, 0, 1),
    (5, 2, '2026-03-01T12:00:00.000001Z', 9000000, 0, 2200, 0, 1),
    (6, 2, '2026-03-01T12:00:00.000001Z', 2000000, 1, 2200, 0, 1),
    (7, 2, '2026-03-01T12:00:00.001Z', 3000000, 0, 2200, 0, 1);
  insert into impact select id, '\{}', 17316592, 17316592 from calibration;
  insert into firing values
    (1, 1, '2026-03-01T12:00:00Z', '2026-03-01T15:53:20Z', 14000000, 1, 27440000, 28000000, 28560000, 1),
    (2, 2, '2026-03-01T12:00:00Z', '2026-03-01T12:00:00.001Z', 1, 4, 500, 500, 500, 1),
    (3, 2, '2026-03-01T13:00:00Z', '2026-03-01T13:00:01Z', 1000, 7, 3000, 3000, 3000, 1)
  """

test "an upgrade reprices the stored firings that a calibration began during" {
  test_db.run(main.main, before_charging_in_parts, inserts: [older_records], () => {
    firings = manager().get("/firings")
    expect [0, 1, 2].map(n => amount_at(firings, "items.{n}.used"))
      == [(54_878_040, 55_998_000, 57_117_960), (2, 2, 3), (3000, 3000, 3000)]
    expect [0, 1, 2].map(n => firings.int_at("items.{n}.calibration_id")) == [1, 4, 7]
    expect manager().get("/calibrations?thruster_id=1").json_at("items.0.impact")
      == `{"put_at_risk":[],"margin_before_mg":17316592,"margin_after_mg":17316592}`

    for id in [2, 3] { _ = manager().delete("/firings/{id}") }
    expect amount_at(manager().get("/propellant"), "left") == (41_882_040, 44_002_000, 46_121_960)
  })
}

test "a mission that was stored before allowances can have one, which counts its firings" {
  test_db.run(main.main, before_charging_in_parts, inserts: [older_records], () => {
    expect allow().status() == 201
    expect get_budget().int_at("allowances.0.expected_mg") == 10_955_000 - 3002
  })
}

test "a maneuver that an older build stored can be changed" {
  maneuver: Sql = """
    insert into maneuver values (1, 'flyby', 'optional', 'approved', 2, 1, '2030-01-01Z', 1000, 1)
    """
  test_db.run(main.main, before_charging_in_parts, inserts: [older_records, maneuver], () => {
    expect replan(1, "2031-01-01T00:00:00Z", 2000).status() == 204
    expect get_budget().int_at("requests.0.delta_v_mm_per_s") == 2000
  })
}

test "a calibration that an older build stored can be taken back, and stays in the database" {
  misdated: Sql = """
    insert into calibration values (8, 1, '2029-12-01T00:00:00Z', 2000000, 0, 2200, 0, 1);
    insert into impact values (8, '\{}', 0, 0)
    """
  test_db.run(main.main, before_charging_in_parts, inserts: [older_records, misdated], () => {
    expect manager().delete("/calibrations/8").status() == 204
    expect manager().get("/calibrations").int_at("items.0.id") == 7
    expect test_db.rows("select id from calibration where voided_by = 1").size == 1
  })
}
