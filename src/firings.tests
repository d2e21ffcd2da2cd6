import tasks
import server/scenarios
import ./helpers {
  add_thruster, calibrate, fire, fire_all, firing_json, join, manager, second, set_craft,
  with_server,
}

with scenarios

fn set_up() -> Int {
  _ = set_craft()
  thruster = add_thruster()
  _ = calibrate(thruster, flow_uncertainty: 100_000)
  thruster
}

fn count_firings() -> Int { manager().get("/firings").int_at("items.size") }

test "an engineer records a firing, in whole milligrams" {
  with_server(() => {
    thruster = set_up()
    reply = fire(thruster, second(0), 1005, join("eve", "engineer"))
    expect reply.json_at("firings.0.used") == `{"low_mg":904,"best_mg":1005,"high_mg":1106}`
    expect fire(thruster, second(10), 1, join("sam", "scientist")).status() == 403
    expect count_firings() == 1
  })
}

test "a firing is priced by the calibration in force when it began" {
  with_server(() => {
    thruster = set_up()
    _ = calibrate(thruster, from: second(10), flow: 9_000_000)
    _ = calibrate(thruster, from: second(10), flow: 2_000_000)
    _ = calibrate(thruster, from: second(30), flow: 3_000_000)
    reply = fire_all([29, 9, 10].map(at => firing_json(thruster, second(at), 1000)))
    expect [0, 1, 2].map(n => reply.int_at("firings.{n}.used.best_mg")) == [2000, 1000, 2000]
  })
}

test "if one firing of a request is refused, none is recorded" {
  with_server(() => {
    thruster = set_up()
    good = firing_json(thruster, second(0), 1000)
    for (bad, code) in [
      (firing_json(thruster, "2026-12-31T23:59:59Z", 5000), "not_calibrated"),
      (firing_json(thruster + 1, second(5), 1), "unknown_thruster"),
      (firing_json(thruster, "2027-03-01T08:59:00Z", 3_600_000), "in_future"),
      (copy good, "overlap"),
    ] {
      expect fire_all([copy good, copy bad]).text_at("code") == code
      expect fire_all([copy bad, copy good]).text_at("code") == code
    }

    expect fire(thruster, second(5), 0).status() == 400
    expect count_firings() == 0
  })
}

test "firings may touch, or be on two thrusters at once, but not overlap on one" {
  with_server(() => {
    (a, b) = (set_up(), add_thruster("B"))
    _ = calibrate(b)
    expect fire(a, second(10), 1000).status() == 201
    expect fire(a, second(9), 1001).text_at("code") == "overlap"
    expect fire(a, second(9), 1000).status() == 201
    expect fire(b, second(10), 1000).status() == 201
    expect manager().get("/firings?thruster_id={b}").int_at("items.size") == 1
  })
}

test "a firing that was a mistake is deleted, and can be entered again" {
  with_server(() => {
    thruster = set_up()
    id = fire(thruster, second(0), 9000).int_at("firings.0.id")
    expect join("sam", "scientist").delete("/firings/{id}").status() == 403
    expect manager().delete("/firings/{id}").status() == 204
    expect manager().delete("/firings/{id}").status() == 404
    expect fire(thruster, second(0), 900).status() == 201
    expect count_firings() == 1
  })
}

test "when two engineers enter the same firing at once, it's charged once" {
  with_server(() => {
    (thruster, engineers) = (set_up(), [join("eve", "engineer"), join("ed", "engineer")])
    statuses = simulate(only: [], () => {
      tasks.map_index(2, i => fire(thruster, second(0), 1000, engineers[i]).status())
    })

    expect statuses.sorted() == [201, 409]
    expect count_firings() == 1
  })
}

test "a retry doesn't record a firing twice, even if a reply is lost" {
  with_server(() => {
    (thruster, client) = (set_up(), manager().with_header("idempotency-key", "k"))
    _ = simulate(only: [:lost_reply], () => fire(thruster, second(0), 1000, client))
    expect fire(thruster, second(0), 1000, client).status() == 201
    expect count_firings() == 1
  })
}

fn recorded_use() -> List<Int> {
  reply = manager().get("/firings")
  List.filled_by(reply.int_at("items.size"), n => reply.int_at("items.{n}.used.best_mg"))
}

test "a calibration that's dated in the past reprices just the firings that it covers" {
  with_server(() => {
    (a, b) = (set_up(), add_thruster("B"))
    _ = calibrate(b)
    _ = calibrate(a, from: second(30), flow: 3_000_000)
    _ = fire_all([30, 20, 10, 0].map(at => firing_json(a, second(at), 1000 + at)))
    _ = fire(b, second(40), 1000)
    _ = calibrate(b, from: second(41), flow: 7_000_000)
    expect recorded_use() == [1000, 1010, 1020, 3090, 1000]

    id = calibrate(a, from: second(10), flow: 2_000_000, flow_uncertainty: 1_000_000).int_at("id")
    expect recorded_use() == [1000, 2020, 2040, 3090, 1000]
    reply = manager().get("/firings")
    expect reply.int_at("items.1.calibration_id") == id
    expect reply.json_at("items.1.used") == `{"low_mg":1010,"best_mg":2020,"high_mg":3030}`

    _ = calibrate(a, from: second(10), flow: 4_000_000)
    expect recorded_use() == [1000, 4040, 4080, 3090, 1000]
  })
}

test "a firing that's entered at the same time as its calibration is priced by it" {
  with_server(() => {
    thruster = set_up()
    statuses = simulate(only: [], () => tasks.map_index(2, i => {
      if i == 0 { return fire(thruster, second(0), 1000).status() }
      calibrate(thruster, flow: 2_000_000).status()
    }))

    expect statuses == [201, 201] and recorded_use() == [2000]
  })
}
