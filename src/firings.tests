import server/scenarios { Reply }
import ./helpers {
  add_thruster, approve, calibrate, fire, fire_all, firing_json, fly, flying_json, get_budget,
  ints_at, join, kg, manager, margin, noon, propose, propose_at, race, race_all, refusal, second,
  set_craft, set_up_mission, status_of, statuses_of, with_server,
}

with scenarios

fn set_up() -> Int {
  _ = set_craft()
  thruster = add_thruster()
  _ = calibrate(thruster, flow_uncertainty: 100_000)
  thruster
}

fn count_firings() -> Int { manager().get("/firings").int_at("items.size") }

test "an engineer records a firing, in whole milligrams" {
  with_server(() => {
    thruster = set_up()
    reply = fire(thruster, second(0), 1005, join("eve", "engineer"))
    expect reply.json_at("firings.0.used") == `{"low_mg":904,"best_mg":1005,"high_mg":1106}`
    expect fire(thruster, second(10), 1, join("sam", "scientist")).status() == 403
    expect count_firings() == 1
  })
}

test "a firing is priced by the calibration in force at its time" {
  with_server(() => {
    thruster = set_up()
    _ = calibrate(thruster, from: second(10), flow: 9_000_000)
    _ = calibrate(thruster, from: second(10), flow: 2_000_000)
    _ = calibrate(thruster, from: second(30), flow: 3_000_000)
    reply = fire_all([29, 9, 10].map(at => firing_json(thruster, second(at), 1000)))
    expect [0, 1, 2].map(n => reply.int_at("firings.{n}.used.best_mg")) == [2000, 1000, 2000]
  })
}

test "if one firing of a request is refused, none is recorded" {
  with_server(() => {
    thruster = set_up()
    good = firing_json(thruster, second(0), 1000)
    for (bad, code) in [
      (firing_json(thruster, "2026-12-31T23:59:59Z", 5000), "not_calibrated"),
      (firing_json(thruster + 1, second(5), 1), "unknown_thruster"),
      (firing_json(thruster, "2027-03-01T08:59:00Z", 3_600_000), "in_future"),
      (copy good, "overlap"),
    ] {
      expect fire_all([copy good, copy bad]).text_at("code") == code
      expect fire_all([copy bad, copy good]).text_at("code") == code
    }

    expect fire(thruster, second(5), 0).status() == 400
    expect count_firings() == 0
  })
}

test "firings may touch, or be on two thrusters at once, but not overlap on one" {
  with_server(() => {
    (a, b) = (set_up(), add_thruster("B"))
    _ = calibrate(b)
    expect fire(a, second(10), 1000).status() == 201
    expect fire(a, second(9), 1001).text_at("code") == "overlap"
    expect fire(a, second(9), 1000).status() == 201
    expect fire(b, second(10), 1000).status() == 201
    expect manager().get("/firings?thruster_id={b}").int_at("items.size") == 1
  })
}

test "a firing that was a mistake is deleted, and can be entered again" {
  with_server(() => {
    thruster = set_up()
    id = fire(thruster, second(0), 9000).int_at("firings.0.id")
    expect join("sam", "scientist").delete("/firings/{id}").status() == 403
    expect manager().delete("/firings/{id}").status() == 204
    expect manager().delete("/firings/{id}").status() == 404
    expect fire(thruster, second(0), 900).status() == 201
    expect count_firings() == 1
  })
}

test "when two engineers enter the same firing at once, it's charged once" {
  with_server(() => {
    (thruster, engineers) = (set_up(), [join("eve", "engineer"), join("ed", "engineer")])
    statuses = statuses_of(race_all(2, i => fire(thruster, second(0), 1000, engineers[i])))
    expect statuses.sorted() == [201, 409]
    expect count_firings() == 1
  })
}

test "a retry doesn't record a firing twice, even if a reply is lost" {
  with_server(() => {
    (thruster, client) = (set_up(), manager().with_header("idempotency-key", "k"))
    _ = simulate(only: [:lost_reply], () => fire(thruster, second(0), 1000, client))
    expect fire(thruster, second(0), 1000, client).status() == 201
    expect count_firings() == 1
  })
}

fn recorded_use() -> List<Int> { ints_at(manager().get("/firings"), "items", "used.best_mg") }

test "a calibration that's dated in the past reprices just the firings that it covers" {
  with_server(() => {
    (a, b) = (set_up(), add_thruster("B"))
    _ = calibrate(b)
    _ = calibrate(a, from: second(30), flow: 3_000_000)
    _ = fire_all([30, 20, 10, 0].map(at => firing_json(a, second(at), 1000 + at)))
    _ = fire(b, second(40), 1000)
    _ = calibrate(b, from: second(41), flow: 7_000_000)
    expect recorded_use() == [1000, 1010, 1020, 3090, 1000]

    id = calibrate(a, from: second(10), flow: 2_000_000, flow_uncertainty: 1_000_000).int_at("id")
    expect recorded_use() == [1000, 2020, 2040, 3090, 1000]
    reply = manager().get("/firings")
    expect reply.int_at("items.1.calibration_id") == id
    expect reply.json_at("items.1.used") == `{"low_mg":1010,"best_mg":2020,"high_mg":3030}`

    _ = calibrate(a, from: second(10), flow: 4_000_000)
    expect recorded_use() == [1000, 4040, 4080, 3090, 1000]
  })
}

test "a firing that's entered at the same time as its calibration is priced by it" {
  with_server(() => {
    thruster = set_up()
    replies =
      race(() => fire(thruster, second(0), 1000), () => calibrate(thruster, flow: 2_000_000))
    expect statuses_of(replies) == [201, 201] and recorded_use() == [2000]
  })
}

test "a tiny or aborted firing doesn't free what's set aside for a required maneuver" {
  with_server(() => {
    set_up_mission()
    expect refusal(fly(1, 2, noon, 1)) == (409, "short_burn")
    expect refusal(fly(1, 1, noon, 10_000)) == (409, "short_burn")
    expect margin() == 44_607_473
    expect approve(2).text_at("code") == "unaffordable"

    expect manager().delete("/maneuvers/1").status() == 204
    expect fly(1, 1, noon, 10_000).status() == 201
  })
}

test "a request's firings have to use 90% of the expected cost together, to the milligram" {
  with_server(() => {
    set_up_mission()
    first = flying_json(1, 1, noon, 10_000_000)
    reply = fire_all([copy first, flying_json(1, 2, noon, 9_996_633)])
    expect refusal(reply) == (409, "short_burn") and count_firings() == 0
    expect ["maneuver 1 ", "39993266 mg", "39993268 mg"].all(part => reply.contains(part))

    expect fire_all([copy first, flying_json(1, 2, noon, 9_996_634)]).status() == 201
    expect status_of(1) == "flown"
    expect fly(1, 1, "2026-03-01T20:00:00Z", 1).status() == 201
  })
}

test "a short burn for an approved maneuver refuses the whole request" {
  with_server(() => {
    set_up_mission()
    expect approve(propose_at("2030-06-01T00:00:00Z", 1, 10_000).int_at("id")).status() == 204
    both = [flying_json(1, 1, noon, 22_000_000), flying_json(3, 2, noon, 1)]
    expect refusal(fire_all(both)) == (409, "short_burn")
    expect [1, 3].all(id => status_of(id) == "approved")

    expect manager().delete("/maneuvers/3/approval").status() == 204
    expect fire_all(both).status() == 201
    expect [1, 3].all(id => status_of(id) == "flown")
  })
}

test "any other reason to refuse a request comes before a short burn" {
  with_server(() => {
    set_up_mission()
    short = flying_json(1, 1, noon, 1)
    for (bad, code) in [
      (firing_json(2, "2025-12-31T23:59:59Z", 5000), "not_calibrated"),
      (firing_json(3, noon, 1), "unknown_thruster"),
      (firing_json(2, "9999-12-31T23:59:59Z", 5000), "in_future"),
      (flying_json(3, 2, noon, 1), "unknown_maneuver"),
      (copy short, "overlap"),
    ] {
      expect fire_all([copy short, copy bad]).text_at("code") == code
      expect fire_all([copy bad, copy short]).text_at("code") == code
    }
  })
}

type Standing = required | approved | proposed | canceled | flown
type Standings = List<Standing> where 1 <= it.size <= 3

// A firing's use is some tenths of its maneuver's expected cost, and then a milligram either way.
type Tenths = Int where 3 <= it <= 10
type Nudge = Int where -1 <= it <= 1
data DrawnFiring { maneuver: u8, is_second_thruster: Bool, tenths: Tenths, nudge: Nudge }
type DrawnFirings = List<DrawnFiring> where 1 <= it.size <= 4

fn add_maneuver(standing: Standing, day: Int) {
  kind = if standing is :proposed | :approved { "optional" } else { "required" }
  id = propose(1, 20_000, day, kind).int_at("id")
  match standing {
    :required | :proposed => {}
    :approved => expect approve(id).status() == 204
    :canceled => expect manager().delete("/maneuvers/{id}").status() == 204
    :flown => expect fly(id, 1, second(-20_000 * id), 10 * kg).status() == 201
  }
}

fn expected_costs(budget: Reply) -> Map<Int, Int> {
  var costs = Map<Int, Int>()
  for list in ["required", "requests"] {
    for n in 0..budget.int_at("{list}.size") {
      costs[budget.int_at("{list}.{n}.id")] = budget.int_at("{list}.{n}.expected.cost_mg")
    }
  }

  costs
}

// This goes by what the budget showed, and knows nothing of how a maneuver is priced.
test "firings complete a commitment exactly when they use 90% of what the budget expected" (
  standings: Standings,
  drawn: DrawnFirings,
) {
  set_time_limit(2m)
  with_server(() => {
    _ = set_craft(uncertainty: 5 * kg)
    for name in ["A", "B"] {
      _ = calibrate(add_thruster(name), flow_uncertainty: 100_000, exhaust_uncertainty: 100)
    }

    for at, standing in standings { add_maneuver(standing, day: 9 - at) }
    before = get_budget()
    costs = expected_costs(before)

    var firings = List<Text>(), used = Map<Int, Int>()
    for at, firing in drawn {
      id = 1 + Int(firing.maneuver) % standings.size
      mg = (costs.get(id) else 10) * firing.tenths / 10 + firing.nudge
      thruster = if firing.is_second_thruster { 2 } else { 1 }
      firings.push(flying_json(id, thruster, second(20_000 * at), mg))
      used.get_or_insert(id, 0) += mg
    }

    reply = fire_all(firings)
    if used.any(
      (id, mg) => standings[id - 1] is :required | :approved and mg * 10 < costs[id] * 9
    ) {
      expect refusal(reply) == (409, "short_burn") and get_budget().body == before.body
    } else {
      expect reply.status() == 201 and used.all((id, _) => status_of(id) == "flown")
    }
  })
}

test "a short burn and its maneuver's approval can't both get in" {
  with_server(() => {
    thruster = set_up()
    id = propose(thruster, 100_000).int_at("id")
    statuses = statuses_of(race(() => fly(id, thruster, second(0), 1), () => approve(id)))
    expect [([201, 409], "flown"), ([409, 204], "approved")].any(
      ((replies, status)) => statuses == replies and status_of(id) == status
    )
  })
}
