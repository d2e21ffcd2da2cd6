import tasks
import server/scenarios
import ./helpers {
  add_thruster, calibrate, estimate, fly, join, kg, manager, propose, second, set_craft, status_of,
  with_server,
}

with scenarios

// Of its 100 kg, 90 may be used. 100 m/s takes about 50.
fn set_up() -> Int {
  _ = set_craft()
  thruster = add_thruster()
  _ = calibrate(thruster, exhaust: 2000, exhaust_uncertainty: 100)
  thruster
}

test "only the manager approves, and then only the manager cancels" {
  with_server(() => {
    (thruster, eve) = (set_up(), join("eve", "engineer"))
    id = propose(thruster, 1000, client: eve).int_at("id")
    expect helpers.approve(id, eve).status() == 403
    expect helpers.approve(id).status() == 204 and status_of(id) == "approved"
    expect eve.delete("/maneuvers/{id}").status() == 403
    expect eve.delete("/maneuvers/{id}/approval").status() == 403
    expect manager().delete("/maneuvers/{id}").status() == 204
    expect helpers.approve(id).text_at("code") == "closed"
    expect helpers.approve(id + 1).status() == 404
  })
}

test "the pessimistic estimate has to cover the reserve, to the milligram" {
  with_server(() => {
    id = propose(set_up(), 100_000).int_at("id")
    left_at_worst = 98 * kg - 51_167_979
    _ = set_craft(uncertainty: 2 * kg, reserve: left_at_worst + 1)
    expect helpers.approve(id).text_at("code") == "unaffordable" and status_of(id) == "proposed"
    _ = set_craft(uncertainty: 2 * kg, reserve: left_at_worst)
    expect helpers.approve(id).status() == 204
  })
}

test "a required maneuver that comes later is provided for first" {
  with_server(() => {
    thruster = set_up()
    required = propose(thruster, 100_000, day: 30, kind: "required").int_at("id")
    id = propose(thruster, 90_000, day: 1).int_at("id")
    expect helpers.approve(id).text_at("code") == "unaffordable"
    expect manager().delete("/maneuvers/{required}/approval").text_at("code") == "required"

    // It turns out to be cheap, and is then charged only for what it used.
    _ = fly(required, thruster, second(0), 44 * kg)
    expect helpers.approve(id).status() == 204
  })
}

test "a mistyped estimate that's entered twice doesn't pay for a maneuver" {
  with_server(() => {
    id = propose(set_up(), 400_000).int_at("id")
    for _ in 0..2 { _ = estimate(second(0), 1000 * kg, kg) }
    expect helpers.approve(id).status() == 409
  })
}

test "an estimate that shows a leak holds up approval until it's deleted" {
  with_server(() => {
    id = propose(set_up(), 100_000).int_at("id")
    leak = estimate(second(0), 20 * kg, kg).int_at("id")
    _ = estimate(second(1), 100 * kg, 30 * kg)
    expect helpers.approve(id).status() == 409
    _ = manager().delete("/estimates/{leak}")
    expect helpers.approve(id).status() == 204
  })
}

test "withdrawing an approval frees its propellant" {
  with_server(() => {
    thruster = set_up()
    ids = [1, 2].map(day => propose(thruster, 100_000, day).int_at("id"))
    expect ids.map(id => helpers.approve(id).status()) == [204, 409]
    expect manager().delete("/maneuvers/{ids[0]}/approval").status() == 204
    expect helpers.approve(ids[1]).status() == 204 and status_of(ids[0]) == "proposed"
  })
}

test "an approved maneuver can be ranked, or approved again" {
  with_server(() => {
    id = propose(set_up(), 100_000).int_at("id")
    expect helpers.approve(id).status() == 204 and helpers.approve(id).status() == 204
    expect helpers.prioritize(id, 1).status() == 204 and status_of(id) == "approved"
  })
}

test "when three are approved at once and only one is affordable, only one is approved" {
  with_server(() => {
    thruster = set_up()
    ids = [1, 2, 3].map(day => propose(thruster, 100_000, day).int_at("id"))
    statuses = simulate(only: [], () => tasks.map_index(3, i => helpers.approve(ids[i]).status()))
    expect statuses.sorted() == [204, 409, 409]
    expect manager().get("/maneuvers?status=approved").int_at("items.size") == 1
  })
}
