import server/scenarios
import ./helpers {
  add_thruster, allow, approve, join, listed_ids, log_until, manager, midnight, race, race_all,
  refusal, set_up_mission, statuses_of, with_server,
}

with scenarios

test "an engineer adds an allowance, and everyone can read it" {
  with_server(() => {
    set_up_mission()
    (eve, sam) = (join("eve", "engineer"), join("sam", "scientist"))
    expect allow(client: sam).status() == 403

    added = allow(client: eve)
    expect added.status() == 201 and added.text_at("name") == "attitude control"
    expect ["id", "thruster_id", "rate_mg_per_day", "uncertainty_mg_per_day", "entered_by"].map(
      field => added.int_at(field)
    ) == [1, 2, 5000, 1000, 2]
    expect ["starts_at", "ends_at", "logged_until"].map(field => added.text_at(field))
      == ["2026-01-01", "2032-01-01", "2026-01-01"].map(date => midnight(date))
    expect sam.get("/allowances").json_at("items") == "[{added.body}]"
  })
}

test "an allowance needs a thruster, a span, and a rate that's at least its uncertainty" {
  with_server(() => {
    set_up_mission()
    for (rate, uncertainty) in [(0, 0), (0, 1000), (10_000_001, 0), (5000, 5001), (5000, -1)] {
      expect allow(rate: rate, uncertainty: uncertainty).status() == 400
    }

    for date in ["2026-01-01", "2025-12-31"] { expect allow(until: midnight(date)).status() == 400 }
    expect refusal(allow(99)) == (400, "unknown_thruster")
    expect listed_ids("/allowances").is_empty()
    shortest = allow(1, until: "2026-01-01T00:00:00.000001Z", rate: 1, uncertainty: 0)
    expect shortest.text_at("ends_at") == "2026-01-01T00:00:00.000001Z"
    expect allow(2, rate: 10_000_000, uncertainty: 10_000_000).status() == 201
  })
}

test "a thruster's allowances may touch but not overlap, and are listed by their starts" {
  with_server(() => {
    set_up_mission()
    _ = allow()
    _ = allow(2, midnight("2032-01-01"), midnight("2033-01-01"))
    _ = allow(2, midnight("2025-01-01"), midnight("2026-01-01"))
    _ = allow(1)
    expect refusal(allow(2, "2032-12-31T23:59:59.999999Z", midnight("2034-01-01")))
      == (409, "overlap")
    expect listed_ids("/allowances") == [3, 1, 4, 2]
  })
}

test "when two engineers add the same allowance at once, only one gets in" {
  with_server(() => {
    set_up_mission()
    engineers = [join("eve", "engineer"), join("ed", "engineer")]
    statuses = statuses_of(race_all(2, i => allow(client: engineers[i])))
    expect statuses.sorted() == [201, 409] and listed_ids("/allowances").size == 1
  })
}

test "only the manager deletes an allowance, which makes room for another" {
  with_server(() => {
    set_up_mission()
    eve = join("eve", "engineer")
    _ = allow(client: eve)
    expect eve.delete("/allowances/1").status() == 403
    expect [1, 1, 2].map(id => manager().delete("/allowances/{id}").status()) == [204, 404, 404]
    expect allow().status() == 201 and listed_ids("/allowances") == [2]
  })
}

test "an allowance needs the craft's figures" {
  with_server(() => {
    expect refusal(allow(add_thruster())) == (409, "no_craft")
      and listed_ids("/allowances").is_empty()
  })
}

test "an allowance's impact is saved as it was when it was entered" {
  with_server(() => {
    set_up_mission(proposed_delta_v: 90_000)
    expect allow().json_at("impact")
      == `{"put_at_risk":[2],"margin_before_mg":44607473,"margin_after_mg":31948324}`

    unaffordable = allow(2, midnight("2032-01-01"), midnight("2032-02-10"), 1_000_000, 0)
    expect unaffordable.json_at("impact")
      == `{"put_at_risk":[1],"margin_before_mg":31948324,"margin_after_mg":-8051676}`
    _ = manager().delete("/allowances/1")
    expect manager().get("/allowances").json_at("items") == "[{unaffordable.body}]"
  })
}

test "an approval that races an allowance is refused, or else is reported as put at risk" {
  with_server(() => {
    set_up_mission(proposed_delta_v: 90_000)
    replies = race(() => allow(), () => approve(2))
    expect (replies[1].status(), replies[0].int_at("impact.margin_before_mg")) is (409, 44_607_473)
      | (204, 6_343_359)
    expect replies[0].json_at("impact.put_at_risk") == "[2]"
  })
}

test "a retry adds an allowance once, even if a reply is lost" {
  with_server(() => {
    set_up_mission()
    client = manager().with_header("idempotency-key", "attitude")
    _ = simulate(only: [:lost_reply], () => allow(client: client))
    expect allow(client: client).status() == 201 and listed_ids("/allowances").size == 1
  })
}

test "an engineer logs an allowance to any past time in its span" {
  with_server(() => {
    set_up_mission()
    (eve, sam) = (join("eve", "engineer"), join("sam", "scientist"))
    _ = allow(until: midnight("2026-02-01"))
    for date in ["2026-02-01", "2026-01-01", "2026-01-15"] {
      expect log_until(1, midnight(date), eve).status() == 204
      expect sam.get("/allowances").text_at("items.0.logged_until") == midnight(date)
    }

    for time in ["2025-12-31T23:59:59.999999Z", "2026-02-01T00:00:00.000001Z"] {
      expect log_until(1, time).status() == 400
    }

    expect refusal(log_until(1, midnight("2031-01-01"))) == (400, "in_future")
    expect log_until(1, midnight("2026-01-02"), sam).status() == 403
    expect sam.get("/budget").text_at("allowances.0.logged_until") == midnight("2026-01-15")

    _ = manager().delete("/allowances/1")
    expect [1, 2].map(id => log_until(id, midnight("2026-01-02")).status()) == [404, 404]
  })
}

test "an allowance that hasn't begun can't be logged, even to its start" {
  with_server(() => {
    set_up_mission()
    _ = allow(from: midnight("2031-01-01"))
    expect refusal(log_until(1, midnight("2031-01-01"))) == (400, "in_future")
  })
}
