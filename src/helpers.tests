// What the tests of the routes share. They run the real server beside an empty database, on a
// simulated network and a clock that starts at 09:00 UTC on 2027-03-01.
import json
import keys { FakeKeys }
import tasks
import server/db { Schema }
import server/scenarios { Reply, TestClient, as_user }
import server/test_db
import ./database
import ./main

// ## The server and its callers

const admin_token: Str = "the admin's token for tests"

// The test database accepts any client, so its password is empty.
pub fn server_keys() -> FakeKeys {
  FakeKeys.with_keys([("DATABASE_URL", "".bytes), ("ADMIN_TOKEN", admin_token.bytes)])
}

pub fn with_server(scene: fn()) {
  with Keys, KeyChecks = server_keys() { test_db.run(main.main, database.Migrations.steps, scene) }
}

fn with_token(name: Str, token: Str) -> TestClient {
  as_user(name).with_header("authorization", "Bearer {token}")
}

pub fn manager() -> TestClient { with_token("admin", admin_token) }

pub fn join(name: Str, role: Str) -> TestClient {
  body = json.object().text("name", name).text("role", role).finish()
  id = manager().post("/accounts", body).int_at("id")
  with_token(name, manager().post("/accounts/{id}/token", "").text_at("token"))
}

// ## Requests

pub const kg = 1_000_000

pub fn set_craft(
  dry: Int = 900 * kg,
  loaded: Int = 100 * kg,
  uncertainty: Int = 0,
  reserve: Int = 10 * kg,
  client: TestClient = manager(),
) -> Reply {
  body = json.object()
    .int("dry_mass_mg", dry)
    .int("loaded_mg", loaded)
    .int("loaded_uncertainty_mg", uncertainty)
    .int("reserve_mg", reserve)
  client.put("/craft", body.finish())
}

pub fn add_thruster(name: Str = "main") -> Int {
  manager().post("/thrusters", json.object().text("name", name).finish()).int_at("id")
}

// Unless it's told otherwise, the thruster uses exactly a milligram each millisecond.
pub fn calibrate(
  thruster: Int,
  from: Str = "2027-01-01T00:00:00Z",
  flow: Int = 1_000_000,
  flow_uncertainty: Int = 0,
  exhaust: Int = 2000,
  exhaust_uncertainty: Int = 0,
  client: TestClient = manager(),
) -> Reply {
  body = json.object()
    .int("thruster_id", thruster)
    .text("effective_from", from)
    .int("flow_ug_per_s", flow)
    .int("flow_uncertainty_ug_per_s", flow_uncertainty)
    .int("exhaust_m_per_s", exhaust)
    .int("exhaust_uncertainty_m_per_s", exhaust_uncertainty)
  client.post("/calibrations", body.finish())
}

// A time on 2027-02-01, which is in the past.
pub fn second(n: Int) -> Text {
  "{Moment.from_seconds(1_801_440_000) + Duration.from_seconds(n)}"
}

pub fn firing_json(thruster: Int, at: Str, ms: Int) -> Text {
  json.object().int("thruster_id", thruster).text("started_at", at).int("duration_ms", ms).finish()
}

pub fn fire_all(firings: [Text], client: TestClient = manager()) -> Reply {
  client.post("/firings", "\{\"firings\": [{firings.join(",")}]}")
}

pub fn fire(thruster: Int, at: Str, ms: Int, client: TestClient = manager()) -> Reply {
  fire_all([firing_json(thruster, at, ms)], client)
}

pub fn estimate(at: Str, amount: Int, uncertainty: Int, client: TestClient = manager()) -> Reply {
  body = json.object()
    .text("measured_at", at)
    .int("amount_mg", amount)
    .int("uncertainty_mg", uncertainty)
    .text("method", "pressure and temperature")
  client.post("/estimates", body.finish())
}

// The maneuver is planned for that day of June 2027.
pub fn propose(
  thruster: Int,
  delta_v: Int,
  day: Int = 1,
  kind: Str = "optional",
  client: TestClient = manager(),
) -> Reply {
  propose_at("2027-06-{day.zero_pad(2)}T00:00:00Z", thruster, delta_v, kind, client)
}

pub fn propose_at(
  at: Str,
  thruster: Int,
  delta_v: Int,
  kind: Str = "optional",
  client: TestClient = manager(),
) -> Reply {
  body = json.object()
    .text("name", "flyby")
    .text("kind", kind)
    .int("thruster_id", thruster)
    .text("planned_at", at)
    .int("delta_v_mm_per_s", delta_v)
  client.post("/maneuvers", body.finish())
}

pub fn prioritize(maneuver: Int, priority: Int, client: TestClient = manager()) -> Reply {
  client.put("/maneuvers/{maneuver}/priority", json.object().int("priority", priority).finish())
}

fn plan_json(at: Str, delta_v: Int) -> Text {
  json.object().text("planned_at", at).int("delta_v_mm_per_s", delta_v).finish()
}

pub fn replan(maneuver: Int, at: Str, delta_v: Int, client: TestClient = manager()) -> Reply {
  client.put("/maneuvers/{maneuver}/plan", plan_json(at, delta_v))
}

pub fn flying_json(maneuver: Int, thruster: Int, at: Str, ms: Int) -> Text {
  json.object()
    .int("thruster_id", thruster)
    .text("started_at", at)
    .int("duration_ms", ms)
    .int("maneuver_id", maneuver)
    .finish()
}

pub fn fly(maneuver: Int, thruster: Int, at: Str, ms: Int) -> Reply {
  fire_all([flying_json(maneuver, thruster, at, ms)])
}

pub fn approve(maneuver: Int, client: TestClient = manager()) -> Reply {
  client.put("/maneuvers/{maneuver}/approval", "")
}

pub fn approve_figures(
  maneuver: Int,
  at: Str,
  delta_v: Int,
  client: TestClient = manager(),
) -> Reply {
  client.put("/maneuvers/{maneuver}/approval", plan_json(at, delta_v))
}

pub const noon: Str = "2026-03-01T12:00:00Z"

pub fn midnight(date: Str) -> Text { "{date}T00:00:00.000Z" }

pub fn allow(
  thruster: Int = 2,
  from: Str = "2026-01-01T00:00:00Z",
  until: Str = "2032-01-01T00:00:00Z",
  rate: Int = 5000,
  uncertainty: Int = 1000,
  client: TestClient = manager(),
) -> Reply {
  body = json.object()
    .text("name", "attitude control")
    .int("thruster_id", thruster)
    .text("starts_at", from)
    .text("ends_at", until)
    .int("rate_mg_per_day", rate)
    .int("uncertainty_mg_per_day", uncertainty)
  client.post("/allowances", body.finish())
}

pub fn log_until(allowance: Int, until: Str, client: TestClient = manager()) -> Reply {
  client.put("/allowances/{allowance}/logged", json.object().text("until", until).finish())
}

// ## Races

// Sends the requests at the same moment, in each order that the simulation finds.
pub fn race_all(count: Int, send: concurrent fn(Int) -> Reply) -> List<Reply> {
  simulate(only: [], () => tasks.map_index(count, send))
}

pub fn race(one: concurrent fn() -> Reply, other: concurrent fn() -> Reply) -> List<Reply> {
  race_all(2, i => if i == 0 { one() } else { other() })
}

pub fn statuses_of(replies: [Reply]) -> List<Int> { replies.map(reply => reply.status()) }

// ## Missions

// Thrusters 1 and 2 each use 2 mg a millisecond. Maneuver 1 is required, and is expected to cost
// 44,436,964 mg. Maneuver 2 is a proposal that doesn't fit beside it, unless it's made smaller.
pub fn set_up_mission(proposed_delta_v: Int = 150_000, proposer: TestClient = manager()) {
  _ = set_craft(uncertainty: kg)
  for name in ["A", "B"] {
    _ = calibrate(add_thruster(name), "2026-01-01T00:00:00Z", 2_000_000, 40_000, exhaust: 2200)
  }

  _ = propose_at("2031-01-01T00:00:00Z", 1, 100_000, kind: "required")
  _ = propose_at("2030-01-01T00:00:00Z", 1, proposed_delta_v, client: proposer)
}

// Thruster 1 uses exactly 2 mg a millisecond, at exactly 2,200 m/s. Maneuver 1 is required.
pub fn set_up_exact_mission(load_uncertainty: Int = kg) {
  _ = set_craft(uncertainty: load_uncertainty)
  _ = calibrate(add_thruster(), midnight("2026-01-01"), 2_000_000, exhaust: 2200)
  _ = propose_at(midnight("2031-01-01"), 1, 100_000, kind: "required")
}

// ## Reading replies

pub fn refusal(reply: Reply) -> (Int, Text) { (reply.status(), reply.text_at("code")) }

// Its low, best and high figures.
pub fn amount_at(reply: Reply, path: Str) -> (Int, Int, Int) {
  (reply.int_at("{path}.low_mg"), reply.int_at("{path}.best_mg"), reply.int_at("{path}.high_mg"))
}

// The path of each item in a list, or of that field of each.
fn paths_in(reply: Reply, list: Str, field: Str?) -> List<Text> {
  List.filled_by(reply.int_at("{list}.size"), n => {
    if field is some(name) { "{list}.{n}.{name}" } else { "{list}.{n}" }
  })
}

pub fn ints_at(reply: Reply, list: Str, field: Str? = none) -> List<Int> {
  paths_in(reply, list, field).map(path => reply.int_at(path))
}

// That field of each item as JSON, with spaces between them.
pub fn column(reply: Reply, list: Str, field: Str) -> Text {
  paths_in(reply, list, field).map(path => reply.json_at(path)).join(" ")
}

// ## Reading the mission

pub fn listed_ids(path: Str) -> List<Int> { ints_at(manager().get(path), "items", "id") }

pub fn status_of(maneuver: Int) -> Text { manager().get("/maneuvers/{maneuver}").text_at("status") }

pub fn get_budget() -> Reply { manager().get("/budget") }

// The expected and the pessimistic figure at that path in the budget.
pub fn outlooks(path: Str) -> (Int, Int) {
  reply = get_budget()
  (reply.int_at("{path}.expected_mg"), reply.int_at("{path}.pessimistic_mg"))
}

// The pessimistic one.
pub fn margin() -> Int { outlooks("margin").1 }
