import server/scenarios { TestClient }
import ./helpers {
  allow, approve, calibrate, column, fly, get_budget, join, kg, listed_ids, manager, margin,
  midnight, outlooks, prioritize, propose_at, race, refusal, replan, set_craft,
  set_up_exact_mission, set_up_mission, status_of, statuses_of, with_server,
}

with scenarios

// Maneuver 1 is required, 100 m/s in 2031. Maneuver 2 is 60 m/s in 2030, and was proposed by the
// scientist whom the scene is given. Both fit.
fn with_mission(scene: fn(TestClient)) {
  with_server(() => {
    sam = join("sam", "scientist")
    set_up_mission(proposed_delta_v: 60_000, proposer: sam)
    expect outlooks("margin") == (45_563_036, 44_607_473)
    scene(sam)
  })
}

fn new_year(year: Int) -> Text { midnight("{year}-01-01") }

// The expected and the pessimistic figure of a line in the budget.
fn priced(line: Str, field: Str) -> (Int, Int) {
  reply = get_budget()
  (reply.int_at("{line}.expected.{field}"), reply.int_at("{line}.pessimistic.{field}"))
}

fn bodies(paths: [Str]) -> List<Text> { paths.map(path => "{manager().get(path).body}") }

// What no change of plan may touch.
fn other_records() -> List<Text> { bodies(["/propellant", "/calibrations", "/allowances"]) }

fn everything() -> List<Text> { bodies(["/maneuvers", "/budget"]) + other_records() }

test "a scientist moves and resizes their proposal, and sending that again changes nothing" {
  with_mission(sam => {
    expect replan(2, new_year(2032), 50_000, sam).status() == 204
    expect listed_ids("/maneuvers") == [1, 2] and status_of(2) == "proposed"
    expect priced("requests.0", "mass_mg") == (955_563_036, 954_607_473)
    expect priced("requests.0", "cost_mg") == (21_472_413, 21_450_941)
    expect column(get_budget(), "requests", "fits") == "true"
    expect outlooks("margin") == (45_563_036, 44_607_473)

    before = everything()
    expect replan(2, new_year(2032), 50_000, sam).status() == 204 and everything() == before
  })
}

test "a changed request keeps its place in the queue" {
  with_mission(sam => {
    _ = propose_at(new_year(2030), 1, 60_000)
    for id in [2, 3] { _ = prioritize(id, 1) }
    expect column(get_budget(), "requests", "fits") == "true false"

    expect replan(2, new_year(2030), 61_000, sam).status() == 204
    expect column(get_budget(), "requests", "id") == "2 3"
    expect column(get_budget(), "requests", "priority") == "1 1"
    expect priced("requests.0", "cost_mg") == (27_346_401, 27_319_054)
    expect column(get_budget(), "requests", "fits") == "true false"

    expect replan(2, new_year(2030), 200_000, sam).status() == 204
    expect column(get_budget(), "requests", "id") == "2 3"
    expect column(get_budget(), "requests", "fits") == "false true"
  })
}

test "only the manager changes an approved maneuver, which stays approved" {
  with_mission(sam => {
    _ = approve(2)
    expect outlooks("margin") == (19_854_391, 18_924_536)
    expect replan(2, midnight("2030-01-15"), 62_000, sam).status() == 403
    expect replan(2, midnight("2030-01-15"), 62_000).status() == 204 and status_of(2) == "approved"
    expect priced("requests.0", "cost_mg") == (27_788_416, 27_760_627)
    expect priced("required.0", "cost_mg") == (43_202_131, 43_158_929)
    expect outlooks("margin") == (19_009_453, 18_080_444)
  })
}

test "a required maneuver may be made unaffordable, and a short burn goes by its new size" {
  with_mission(_ => {
    expect replan(1, new_year(2031), 250_000).status() == 204
    expect outlooks("margin") == (-17_417_528, -18_310_111)
    expect ["required", "requests"].all(list => column(get_budget(), list, "fits") == "false")

    expect replan(1, new_year(2031), 50_000).status() == 204
    expect priced("required.0", "cost_mg") == (22_470_954, 22_448_483)
    expect refusal(fly(1, 1, midnight("2026-03-01"), 10_111_929)) == (409, "short_burn")
    expect fly(1, 1, midnight("2026-03-01"), 10_111_930).status() == 201
    expect refusal(replan(1, new_year(2031), 50_000)) == (409, "closed")
  })
}

test "a moved maneuver goes by the calibration and what's set aside at its new time" {
  with_mission(_ => {
    _ = calibrate(1, new_year(2032), 2_000_000, 40_000, exhaust: 2000)
    _ = allow(1, new_year(2026), new_year(2033))
    expect outlooks("margin") == (33_183_745, 29_752_324)

    before = other_records()
    expect replan(1, new_year(2032), 100_000).status() == 204
    expect priced("required.0", "mass_mg") == (989_045_000, 985_854_000)
    expect priced("required.0", "cost_mg") == (48_236_294, 48_080_667)
    expect outlooks("margin") == (28_978_706, 25_577_333) and other_records() == before
  })
}

test "a change that's refused alters nothing" {
  with_mission(sam => {
    before = everything()
    for other in [join("sue", "scientist"), join("eve", "engineer")] {
      expect replan(2, new_year(2032), 50_000, other).status() == 403
    }

    expect replan(1, new_year(2032), 50_000, sam).status() == 403
    expect replan(99, new_year(2032), 50_000).status() == 404
    for body in [
      `{"planned_at": "2032-01-01T00:00:00Z", "delta_v_mm_per_s": 0}`,
      `{"planned_at": "2032-01-01T00:00:00Z", "delta_v_mm_per_s": 100000001}`,
      `{"planned_at": "1949-12-31T23:59:59Z", "delta_v_mm_per_s": 50000}`,
      `{"planned_at": "2032-01-01T00:00:00Z"}`,
      `{"delta_v_mm_per_s": 50000}`,
      `{"planned_at": "2032-01-01T00:00:00Z", "delta_v_mm_per_s": 50000, "thruster_id": 1}`,
    ] {
      expect manager().put("/maneuvers/2/plan", body).status() == 400
    }

    expect refusal(replan(2, midnight("2025-12-31"), 60_000)) == (409, "not_calibrated")
    expect everything() == before
  })
}

test "refusals come in the order 404, 403, closed and not_calibrated" {
  with_mission(sam => {
    (sue, too_early) = (join("sue", "scientist"), midnight("2025-12-31"))
    _ = manager().delete("/maneuvers/2")
    before = everything()
    expect [99, 2].map(id => replan(id, too_early, 60_000, sue).status()) == [404, 403]
    for client in [copy sam, manager()] {
      expect refusal(replan(2, too_early, 60_000, client)) == (409, "closed")
    }

    expect everything() == before
  })
}

test "an engineer moves their proposal into the past, which alters just its time and size" {
  with_mission(_ => {
    eve = join("eve", "engineer")
    _ = propose_at(new_year(2033), 1, 1234, client: eve)
    _ = prioritize(3, 7)
    paths: List<Str> = ["/maneuvers/1", "/maneuvers/2", "/maneuvers/3"]
    expected = bodies(paths).map(body => body.replace("2033-", "2026-").replace(":1234,", ":4321,"))
    expect replan(3, new_year(2026), 4321, eve).status() == 204 and bodies(paths) == expected
  })
}

test "the figures that a maneuver shows can be sent back, to the microsecond" {
  with_mission(sam => {
    expect replan(2, "2030-01-01T01:00:00.000001+01:00", 60_000, sam).status() == 204
    expect sam.get("/maneuvers/2").text_at("planned_at") == "2030-01-01T00:00:00.000001Z"
  })
}

test "a maneuver can't be approved while it's small, and then grown past what's covered" {
  with_mission(_ => {
    _ = approve(2)
    before = everything()
    expect refusal(replan(2, new_year(2030), 200_000)) == (409, "unaffordable")
    expect refusal(replan(2, new_year(2025), 200_000)) == (409, "not_calibrated")
    expect everything() == before

    _ = manager().delete("/maneuvers/2/approval")
    expect replan(2, new_year(2030), 200_000).status() == 204
    expect refusal(approve(2)) == (409, "unaffordable")
  })
}

test "an approved maneuver may grow until the pessimistic margin is nothing, to the milligram" {
  with_mission(_ => {
    _ = approve(2)
    _ = set_craft(uncertainty: kg, reserve: 10 * kg + 18_080_444 + 1)
    expect refusal(replan(2, midnight("2030-01-15"), 62_000)) == (409, "unaffordable")
    _ = set_craft(uncertainty: kg, reserve: 10 * kg + 18_080_444)
    expect replan(2, midnight("2030-01-15"), 62_000).status() == 204 and margin() == 0
  })
}

test "an approved maneuver can't be moved to where a weaker calibration leaves it uncovered" {
  with_mission(_ => {
    _ = approve(2)
    _ = calibrate(1, new_year(2032), exhaust: 1000)
    expect refusal(replan(2, new_year(2032), 60_000)) == (409, "unaffordable")
    expect refusal(replan(2, new_year(2032), 59_000)) == (409, "unaffordable")
    expect replan(2, new_year(2032), 30_000).status() == 204
  })
}

test "an approved maneuver that's no longer covered may be kept or made cheaper, but not dearer" {
  with_mission(_ => {
    _ = approve(2)
    expect replan(1, new_year(2031), 200_000).status() == 204 and margin() < 0
    before = everything()
    expect refusal(replan(2, new_year(2030), 60_001)) == (409, "unaffordable")
    expect replan(2, new_year(2030), 60_000).status() == 204 and everything() == before

    expect replan(2, new_year(2030), 50_000).status() == 204 and margin() < 0
    expect status_of(2) == "approved"
    expect refusal(replan(2, new_year(2030), 60_000)) == (409, "unaffordable")
  })
}

// Maneuver 2 is approved, and is 1 m/s in 2030.
fn with_small_approval(scene: fn()) {
  with_server(() => {
    set_up_exact_mission()
    _ = propose_at(new_year(2030), 1, 1000)
    expect approve(2).status() == 204
    scene()
  })
}

test "an approved request can't grow while a mistyped maneuver takes everything" {
  with_small_approval(() => {
    expect replan(1, new_year(2031), 100_000_000).status() == 204 and margin() == -910 * kg
    expect refusal(replan(2, new_year(2030), 200_000)) == (409, "unaffordable")
    expect replan(2, new_year(2030), 1000).status() == 204

    _ = calibrate(1, midnight("2030-06-01"), 2_000_000, exhaust: 2000)
    expect refusal(replan(2, midnight("2030-07-01"), 1000)) == (409, "unaffordable")
    _ = replan(1, new_year(2031), 100_000)
    expect replan(2, midnight("2030-07-01"), 1000).status() == 204
  })
}

// At 1 m/s of exhaust, either size burns the whole craft, to the nearest part of a share.
test "an approved request can't grow while a mistyped calibration makes it take everything" {
  with_small_approval(() => {
    expect replan(2, new_year(2030), 50_000).status() == 204
    _ = calibrate(1, new_year(2029), 2_000_000, exhaust: 1)
    expect refusal(replan(2, new_year(2030), 200_000)) == (409, "unaffordable")
  })
}

test "an uncovered approval may grow where a stronger calibration keeps its worst share the same" {
  with_small_approval(() => {
    _ = replan(1, new_year(2031), 100_000_000)
    _ = calibrate(1, midnight("2030-06-01"), 2_000_000, exhaust: 4500, exhaust_uncertainty: 100)
    expect refusal(replan(2, midnight("2030-07-01"), 2001)) == (409, "unaffordable")
    expect replan(2, midnight("2030-07-01"), 2000).status() == 204
  })
}

// A figure may have up to three digits too many, or too few.
type Digits = Int where 0 <= it <= 3
data Change { is_later: Bool, size: Digits }
type Changes = List<Change> where 1 <= it.size <= 4

// The required maneuver is 100 m/s, and the exhaust is 2,200 m/s, and later 2,000. Both
// calibrations are mistyped alike. README.md has the limit that a mistake in just one meets.
fn enter_figures(too_large: Digits, too_weak: Digits) {
  _ = replan(1, new_year(2031), 100_000 * 10.pow(too_large))
  for (from, exhaust) in [(2026, 2200), (2032, 2000)] {
    _ = calibrate(1, new_year(from), 2_000_000, exhaust: exhaust / 10.pow(too_weak))
  }
}

test "whatever's changed while figures are mistyped, the approval is covered once they're mended" (
  too_large: Digits,
  too_weak: Digits,
  changes: Changes,
) {
  with_small_approval(() => {
    enter_figures(too_large, too_weak)
    for change in changes {
      _ = replan(2, new_year(if change.is_later { 2033 } else { 2030 }), 200 * 10.pow(change.size))
    }

    enter_figures(0, 0)
    expect margin() >= 0 and status_of(2) == "approved"
  })
}

fn delta_v_of(id: Int) -> Int { manager().get("/maneuvers/{id}").int_at("delta_v_mm_per_s") }

test "a change that races a firing either comes first and sets its 90%, or is refused" {
  with_mission(_ => {
    replies =
      race(() => replan(1, new_year(2031), 150_000), () => fly(1, 1, new_year(2026), 20_000_000))
    statuses = statuses_of(replies)
    outcome = (statuses[0], statuses[1], status_of(1), delta_v_of(1))
    expect outcome == (204, 409, "approved", 150_000) or outcome == (409, 201, "flown", 100_000)
  })
}

test "a change that races a cancellation either comes first or is refused" {
  with_mission(sam => {
    replies =
      race(() => replan(2, new_year(2030), 50_000, sam), () => manager().delete("/maneuvers/2"))
    statuses = statuses_of(replies)
    expect statuses[1] == 204 and status_of(2) == "canceled"
    expect (statuses[0], delta_v_of(2)) is (204, 50_000) | (409, 60_000)
  })
}

test "a proposal that grows as it's approved is never approved at a size that isn't covered" {
  with_mission(sam => {
    replies = race(() => replan(2, new_year(2030), 200_000, sam), () => approve(2))
    statuses = statuses_of(replies)
    outcome = (statuses[0], statuses[1], status_of(2), delta_v_of(2))
    expect outcome == (204, 409, "proposed", 200_000) or outcome == (403, 204, "approved", 60_000)
  })
}

test "when two approved maneuvers grow at once and there's room for one, only one does" {
  with_mission(_ => {
    _ = propose_at(new_year(2030), 1, 10_000)
    for id in [2, 3] { _ = approve(id) }
    replies = race(() => replan(2, new_year(2030), 90_000), () => replan(3, new_year(2030), 40_000))
    statuses = statuses_of(replies)
    expect statuses.sorted() == [204, 409] and margin() >= 0
    expect delta_v_of(2) + delta_v_of(3) == 100_000
  })
}
