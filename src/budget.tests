import server/scenarios
import ./helpers {
  add_thruster, calibrate, column, fly, get_budget, join, kg, manager, prioritize, propose, second,
  set_craft, with_server,
}

with scenarios

// The craft weighs 1,000 kg, of which 100 are propellant, give or take 2. The reserve is 10.
fn set_up() -> Int {
  _ = set_craft(uncertainty: 2 * kg)
  thruster = add_thruster()
  _ = calibrate(thruster, exhaust: 2000, exhaust_uncertainty: 100)
  thruster
}

test "each maneuver is priced at the craft's mass at its time" {
  with_server(() => {
    thruster = set_up()
    _ = propose(thruster, 100_000, day: 3)
    _ = propose(thruster, 100_000, day: 1)
    _ = propose(thruster, 100_000, day: 2, kind: "required")

    reply = join("sam", "scientist").get("/budget")
    expect column(reply, "required", "expected") == `{"mass_mg":1000000000,"cost_mg":48770576}`
    expect column(reply, "required", "pessimistic") == `{"mass_mg":998000000,"cost_mg":51167979}`
    expect column(reply, "requests", "expected.mass_mg") == "951229424 1000000000"
    expect column(reply, "requests", "expected.cost_mg") == "46392007 48770576"
    expect reply.json_at("margin") == `{"expected_mg":41229424,"pessimistic_mg":36832021}`
  })
}

test "a maneuver is priced by the calibration in force at its time" {
  with_server(() => {
    thruster = set_up()
    for day in [1, 2] { _ = propose(thruster, 100_000, day) }
    _ = calibrate(thruster, from: "2027-06-02T00:00:00Z", exhaust: 1900)
    expect column(get_budget(), "requests", "expected.cost_mg") == "48770576 51270520"
  })
}

test "an overdue maneuver is still charged, by the calibration in force now" {
  with_server(() => {
    thruster = set_up()
    _ = manager().post(
      "/maneuvers",
      """
        \{"name": "trim", "kind": "required", "thruster_id": {thruster},
          "planned_at": "{second(0)}", "delta_v_mm_per_s": 100000}
        """,
    )
    _ = calibrate(thruster, from: second(1), exhaust: 1900)
    expect get_budget().int_at("margin.expected_mg") == 90 * kg - 51_270_520
  })
}

test "the manager sees which requests fit, in priority order" {
  with_server(() => {
    thruster = set_up()
    ids = [10_000, 100_000, 100_000, 10_000].map(delta_v => propose(thruster, delta_v).int_at("id"))
    expect column(get_budget(), "requests", "fits") == "true true false true"

    _ = prioritize(ids[2], 1)
    _ = prioritize(ids[1], 2)
    _ = manager().delete("/maneuvers/{ids[3]}")
    reply = get_budget()
    expect column(reply, "requests", "id") == "3 2 1"
    expect column(reply, "requests", "fits") == "true false true"
  })
}

test "a completed firing replaces its planned cost" {
  with_server(() => {
    thruster = set_up()
    id = propose(thruster, 100_000, kind: "required").int_at("id")
    planned = get_budget()

    firing = fly(id, thruster, second(0), 50 * kg).int_at("firings.0.id")
    reply = get_budget()
    expect reply.int_at("required.size") == 0
    expect reply.json_at("margin") == `{"expected_mg":40000000,"pessimistic_mg":38000000}`

    _ = manager().delete("/firings/{firing}")
    expect get_budget().body == planned.body
  })
}
