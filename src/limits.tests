// The limits that README.md warns of, with the figures that a user would see.
import server/scenarios { move_clock }
import ./helpers {
  allow, amount_at, approve, calibrate, estimate, fire, fire_all, firing_json, fly, flying_json,
  get_budget, kg, listed_ids, manager, margin, midnight, propose_at, refusal, replan,
  set_up_exact_mission, status_of, with_server,
}

with scenarios

const first_margin = 44_607_473

fn with_mission(scene: fn()) {
  with_server(() => {
    set_up_exact_mission()
    expect margin() == first_margin
    scene()
  })
}

// One every 20 s from 2026-03-01.
fn pulse_times(count: Int) -> List<Text> {
  List.filled_by(count, n => "{Moment.from_seconds(1_772_323_200) + n * 20s}")
}

fn expect_approved_but_not_fitting(maneuver: Int) {
  reply = get_budget()
  expect status_of(maneuver) == "approved" and reply.int_at("requests.0.id") == maneuver
  expect reply.json_at("requests.0.fits") == "false"
}

test "a burn of over 1,000 pulses can be entered once its maneuver is canceled" {
  set_time_limit(2m)
  with_mission(() => {
    pulses = pulse_times(2000).map(at => flying_json(1, 1, at, 11_110))
    expect fire_all(pulses).status() == 400
    for half in pulses.chunks(1000) { expect refusal(fire_all(half)) == (409, "short_burn") }

    expect manager().delete("/maneuvers/1").status() == 204
    for half in pulses.chunks(1000) { expect fire_all(half).status() == 201 }
    expect status_of(1) == "flown" and margin() == 44_560_000
    expect manager().get("/propellant").int_at("used_mg") == 44_440_000
  })
}

test "a full burn is refused if it's entered after a much weaker calibration has begun" {
  with_mission(() => {
    flown_at = midnight("2026-03-01")
    _ = replan(1, flown_at, 100_000)
    expect get_budget().int_at("required.0.expected.cost_mg") == 44_436_964
    _ = calibrate(1, midnight("2026-04-01"), 2_000_000, exhaust: 1900)
    expect get_budget().int_at("required.0.expected.cost_mg") == 51_270_520

    reply = fly(1, 1, flown_at, 22_218_482)
    expect refusal(reply) == (409, "short_burn")
    expect reply.contains("44436964 mg") and reply.contains("46143468 mg")

    expect fire(1, flown_at, 22_218_482).status() == 201
    expect status_of(1) == "approved" and margin() == -4_377_908
  })
}

test "an allowance absorbs an aborted burn, unless that names a canceled maneuver" {
  with_mission(() => {
    _ = allow(1, until: midnight("2031-01-01"))
    expect margin() == 34_138_324
    expect fire(1, midnight("2027-01-01"), 900_000).status() == 201 and margin() == 34_138_324

    _ = manager().delete("/firings/1")
    _ = propose_at(midnight("2030-01-01"), 1, 1000)
    _ = manager().delete("/maneuvers/2")
    expect fly(2, 1, midnight("2027-01-01"), 900_000).status() == 201 and margin() == 32_418_311
  })
}

test "a coming calibration's impact leaves out overdue maneuvers" {
  with_mission(() => {
    _ = replan(1, midnight("2026-07-01"), 100_000)
    _ = propose_at(midnight("2026-06-01"), 1, 90_000)
    expect calibrate(1, "{Clock.now() + 1h}", 2_000_000, exhaust: 1800).json_at("impact")
      == `{"put_at_risk":[],"margin_before_mg":44607473,"margin_after_mg":44607473}`
    expect approve(2).status() == 204 and margin() == 6_343_359

    move_clock(1h)
    expect margin() == -11_075_344
    expect_approved_but_not_fitting(2)
  })
}

test "tiny pulses are recorded as nothing, though the bounds hold" {
  set_time_limit(2m)
  with_mission(() => {
    _ = calibrate(1, midnight("2026-01-01"), 400_000, exhaust: 2200)
    expect fire_all(pulse_times(1000).map(at => firing_json(1, at, 1))).status() == 201

    reply = manager().get("/propellant")
    expect reply.int_at("used_mg") == 0
    expect amount_at(reply, "left") == (98_999_000, 100_000_000, 101_000_000)
  })
}

test "an estimate that only just agrees makes the figure look exact" {
  with_mission(() => {
    _ = estimate(midnight("2026-02-01"), 90 * kg, 9 * kg)
    exact = manager().get("/propellant")
    expect amount_at(exact, "left") == (99 * kg, 99 * kg, 99 * kg)
    expect exact.int_at("uncertainty_mg") == 0 and exact.json_at("disagreeing_estimates") == "[]"

    _ = manager().delete("/estimates/1")
    _ = estimate(midnight("2026-02-01"), 90 * kg - 1, 9 * kg)
    disputed = manager().get("/propellant")
    expect amount_at(disputed, "left") == (80_999_999, 89_999_999, 101_000_000)
    expect disputed.json_at("disagreeing_estimates") == "[2]"
  })
}

test "a repeat gets its first reply, even if the calibration has since been deleted" {
  with_mission(() => {
    client = manager().with_header("idempotency-key", "weaker")
    first = calibrate(1, midnight("2030-01-01"), 2_000_000, exhaust: 1800, client: client)
    expect first.status() == 201 and margin() == 35_013_509
    expect manager().delete("/calibrations/2").status() == 204

    again = calibrate(1, midnight("2030-01-01"), 2_000_000, exhaust: 1800, client: client)
    expect again.status() == 201 and again.body == first.body
    expect listed_ids("/calibrations") == [1] and margin() == first_margin
  })
}

test "an uncovered approval can grow as it moves past a calibration that's mistyped as weak" {
  with_mission(() => {
    _ = propose_at(midnight("2030-01-01"), 1, 30_000)
    expect approve(2).status() == 204
    _ = calibrate(1, midnight("2030-06-01"), 2_000_000, exhaust: 2200)
    _ = calibrate(1, midnight("2029-12-01"), 2_000_000, exhaust: 1)
    expect margin() == -949_993_268

    expect replan(2, midnight("2030-07-01"), 200_000).status() == 204 and margin() == -38_347_233
    expect manager().delete("/calibrations/3").status() == 204 and margin() == -38_347_233
    expect_approved_but_not_fitting(2)
  })
}
