import server/scenarios { TestClient }
import ./helpers {
  add_thruster, approve_figures, calibrate, estimate, fly, join, kg, manager, margin, midnight,
  propose, propose_at, race, race_all, refusal, replan, second, set_craft, set_up_exact_mission,
  status_of, statuses_of, with_server,
}

with scenarios

// Of its 100 kg, 90 may be used. 100 m/s takes about 50.
fn set_up() -> Int {
  _ = set_craft()
  thruster = add_thruster()
  _ = calibrate(thruster, exhaust: 2000, exhaust_uncertainty: 100)
  thruster
}

test "only the manager approves, and then only the manager cancels" {
  with_server(() => {
    (thruster, eve) = (set_up(), join("eve", "engineer"))
    id = propose(thruster, 1000, client: eve).int_at("id")
    expect helpers.approve(id, eve).status() == 403
    expect helpers.approve(id).status() == 204 and status_of(id) == "approved"
    expect eve.delete("/maneuvers/{id}").status() == 403
    expect eve.delete("/maneuvers/{id}/approval").status() == 403
    expect manager().delete("/maneuvers/{id}").status() == 204
    expect helpers.approve(id).text_at("code") == "closed"
    expect helpers.approve(id + 1).status() == 404
  })
}

test "the pessimistic estimate has to cover the reserve, to the milligram" {
  with_server(() => {
    id = propose(set_up(), 100_000).int_at("id")
    left_at_worst = 98 * kg - 51_167_979
    _ = set_craft(uncertainty: 2 * kg, reserve: left_at_worst + 1)
    expect helpers.approve(id).text_at("code") == "unaffordable" and status_of(id) == "proposed"
    _ = set_craft(uncertainty: 2 * kg, reserve: left_at_worst)
    expect helpers.approve(id).status() == 204
  })
}

test "a required maneuver that comes later is provided for first" {
  with_server(() => {
    thruster = set_up()
    required = propose(thruster, 100_000, day: 30, kind: "required").int_at("id")
    id = propose(thruster, 90_000, day: 1).int_at("id")
    expect helpers.approve(id).text_at("code") == "unaffordable"
    expect manager().delete("/maneuvers/{required}/approval").text_at("code") == "required"

    // It turns out to be cheap, and is then charged only for what it used.
    _ = fly(required, thruster, second(0), 44 * kg)
    expect helpers.approve(id).status() == 204
  })
}

test "a mistyped estimate that's entered twice doesn't pay for a maneuver" {
  with_server(() => {
    id = propose(set_up(), 400_000).int_at("id")
    for _ in 0..2 { _ = estimate(second(0), 1000 * kg, kg) }
    expect helpers.approve(id).status() == 409
  })
}

test "an estimate that shows a leak holds up approval until it's deleted" {
  with_server(() => {
    id = propose(set_up(), 100_000).int_at("id")
    leak = estimate(second(0), 20 * kg, kg).int_at("id")
    _ = estimate(second(1), 100 * kg, 30 * kg)
    expect helpers.approve(id).status() == 409
    _ = manager().delete("/estimates/{leak}")
    expect helpers.approve(id).status() == 204
  })
}

test "withdrawing an approval frees its propellant" {
  with_server(() => {
    thruster = set_up()
    ids = [1, 2].map(day => propose(thruster, 100_000, day).int_at("id"))
    expect ids.map(id => helpers.approve(id).status()) == [204, 409]
    expect manager().delete("/maneuvers/{ids[0]}/approval").status() == 204
    expect helpers.approve(ids[1]).status() == 204 and status_of(ids[0]) == "proposed"
  })
}

test "an approved maneuver can be ranked, or approved again" {
  with_server(() => {
    id = propose(set_up(), 100_000).int_at("id")
    expect helpers.approve(id).status() == 204 and helpers.approve(id).status() == 204
    expect helpers.prioritize(id, 1).status() == 204 and status_of(id) == "approved"
  })
}

test "when three are approved at once and only one is affordable, only one is approved" {
  with_server(() => {
    thruster = set_up()
    ids = [1, 2, 3].map(day => propose(thruster, 100_000, day).int_at("id"))
    statuses = statuses_of(race_all(3, i => helpers.approve(ids[i])))
    expect statuses.sorted() == [204, 409, 409]
    expect manager().get("/maneuvers?status=approved").int_at("items.size") == 1
  })
}

const planned = midnight("2030-01-01")

// Maneuver 2 is 1 m/s, and was proposed by the scientist whom the scene is given.
fn with_proposal(scene: fn(TestClient)) {
  with_server(() => {
    set_up_exact_mission()
    sam = join("sam", "scientist")
    _ = propose_at(planned, 1, 1000, client: sam)
    scene(sam)
  })
}

test "an approval that names figures is refused once they're no longer the maneuver's" {
  with_proposal(sam => {
    _ = replan(2, planned, 100_000, sam)
    expect refusal(approve_figures(2, planned, 1000)) == (409, "changed")
    expect refusal(approve_figures(2, midnight("2030-01-02"), 100_000)) == (409, "changed")
    expect status_of(2) == "proposed" and margin() == 44_607_473

    expect approve_figures(2, "2030-01-01T01:00:00+01:00", 100_000).status() == 204
    expect refusal(approve_figures(2, "2030-01-01T00:00:00.000001Z", 100_000)) == (409, "changed")
    expect status_of(2) == "approved" and margin() == 2_187_615

    _ = manager().delete("/maneuvers/2/approval")
    _ = replan(2, planned, 200_000, sam)
    expect refusal(approve_figures(2, planned, 100_000)) == (409, "changed")
    expect refusal(approve_figures(2, planned, 200_000)) == (409, "unaffordable")
    expect refusal(helpers.approve(2)) == (409, "unaffordable")
  })
}

test "an approval's body has both figures and nothing else, or is refused" {
  with_proposal(_ => {
    for body in [
      `{"planned_at": "2030-01-01T00:00:00Z"}`,
      `{"delta_v_mm_per_s": 1000}`,
      `{"planned_at": "2030-01-01T00:00:00Z", "delta_v_mm_per_s": 0}`,
      `{"planned_at": "2030-01-01T00:00:00Z", "delta_v_mm_per_s": 1000, "thruster_id": 1}`,
      `{}`,
      `null`,
      `yes`,
      ` `,
    ] {
      for id in [2, 99] {
        expect manager().put("/maneuvers/{id}/approval", body).status() == 400
      }
    }

    expect status_of(2) == "proposed"
  })
}

test "every other refusal but unaffordable comes before changed" {
  with_proposal(sam => {
    expect approve_figures(2, planned, 5, sam).status() == 403
    expect approve_figures(99, planned, 5).status() == 404
    expect refusal(approve_figures(1, planned, 5)) == (409, "required")
    _ = manager().delete("/maneuvers/2")
    expect refusal(approve_figures(2, planned, 5)) == (409, "closed")
  })
}

test "an approval that races a change of plan commits the figures that it names, or nothing" {
  (at, delta_v) = each((planned, 100_000), (midnight("2030-01-02"), 1000))
  with_proposal(sam => {
    replies = race(() => replan(2, at, delta_v, sam), () => approve_figures(2, planned, 1000))
    statuses = statuses_of(replies)
    saved = manager().get("/maneuvers/2")
    outcome =
      (statuses, status_of(2), saved.text_at("planned_at"), saved.int_at("delta_v_mm_per_s"))
    expect outcome == ([204, 409], "proposed", at, delta_v)
      or outcome == ([403, 204], "approved", planned, 1000)
  })
}
