import server/scenarios { move_clock }
import ./helpers {
  add_thruster, allow, approve, calibrate, estimate, fire, fly, get_budget, kg, log_until, manager,
  midnight, outlooks, set_up_mission, status_of, with_server,
}

with scenarios

// Both maneuvers fit, until thruster 2 is allowed 5 g a day for six years.
fn with_mission(scene: fn()) {
  with_server(() => {
    set_up_mission(proposed_delta_v: 90_000)
    scene()
  })
}

// That field of maneuvers 1 and 2 in the budget.
fn of_both(field: Str) -> List<Text> {
  reply = get_budget()
  ["required", "requests"].map(list => reply.json_at("{list}.0.{field}"))
}

const late_on_march_1: Str = "2026-03-01T23:59:00Z"

test "an allowance comes out of the margins, and lightens the craft for later maneuvers" {
  with_mission(() => {
    propellant = manager().get("/propellant").body
    expect get_budget().json_at("allowances") == "[]"
    _ = allow()
    expect outlooks("allowances.0") == (10_955_000, 13_146_000)
    expect outlooks("margin") == (35_013_745, 31_948_324)
    expect of_both("expected")[0] == `{"mass_mg":990870000,"cost_mg":44031255}`
    expect of_both("pessimistic")[0] == `{"mass_mg":988044000,"cost_mg":43905676}`
    expect approve(2).text_at("code") == "unaffordable"
    expect manager().get("/propellant").body == propellant

    expect fly(1, 1, midnight("2026-03-01"), 19_814_064).text_at("code") == "short_burn"
    expect fly(1, 1, midnight("2026-03-01"), 19_814_065).status() == 201
  })
}

test "allowances rank with required maneuvers, even after the last of them" {
  with_mission(() => {
    _ = approve(2)
    _ = allow()
    expect outlooks("margin") == (-3_008_871, -5_980_030)
    expect status_of(2) == "approved" and of_both("fits") == ["true", "false"]

    prices = of_both("expected") + of_both("pessimistic")
    added = allow(2, midnight("2032-01-01"), midnight("2032-02-10"), 1_000_000, 0)
    expect added.json_at("impact.put_at_risk") == "[1]"
    expect outlooks("margin") == (-43_008_871, -45_980_030)
      and of_both("fits") == ["false", "false"]
    expect of_both("expected") + of_both("pessimistic") == prices

    for id in [1, 2] { _ = manager().delete("/allowances/{id}") }
    expect outlooks("margin") == (7_260_621, 6_343_359) and of_both("fits") == ["true", "true"]
  })
}

test "a routine firing replaces what was set aside, whichever is entered first" {
  is_fired_first = each(true, false)
  with_mission(() => {
    if not is_fired_first { _ = allow() }
    _ = fire(2, late_on_march_1, 60_000)
    if is_fired_first { _ = allow() }
    expect outlooks("allowances.0") == (10_835_000, 13_026_000)
    expect outlooks("margin") == (35_013_745, 31_946_031)

    _ = manager().delete("/firings/1")
    expect outlooks("allowances.0") == (10_955_000, 13_146_000)
    expect fire(1, late_on_march_1, 60_000).status() == 201
    expect fly(2, 2, late_on_march_1, 60_000).status() == 201
    expect outlooks("allowances.0") == (10_955_000, 13_146_000)
  })
}

test "logging frees what earlier firings didn't use, and can be taken back" {
  with_mission(() => {
    _ = allow()
    _ = fire(2, late_on_march_1, 60_000)
    _ = log_until(1, midnight("2026-03-02"))
    expect outlooks("allowances.0") == (10_655_000, 12_786_000)
    expect outlooks("margin") == (35_185_747, 32_175_366)

    _ = fire(2, midnight("2026-02-01"), 10_000)
    expect outlooks("allowances.0") == (10_655_000, 12_786_000)
    expect outlooks("margin") == (35_166_635, 32_155_872)

    _ = log_until(1, midnight("2026-02-01"))
    expect log_until(1, midnight("2031-01-01")).text_at("code") == "in_future"
    expect log_until(1, midnight("2025-12-31")).status() == 400
    expect outlooks("allowances.0") == (10_660_000, 12_820_000)
  })
}

test "overspending doesn't borrow from later days, and a repriced firing counts as it stands" {
  with_mission(() => {
    _ = allow()
    _ = fire(2, "2026-01-10T23:50:00Z", 600_000)
    expect outlooks("allowances.0") == (10_905_000, 13_086_000)
    expect outlooks("margin") == (33_914_848, 30_836_049)

    reply = calibrate(2, midnight("2026-01-01"), 50_000, exhaust: 2200)
    expect reply.int_at("impact.margin_after_mg") == 31_948_324
    expect outlooks("allowances.0") == (10_925_000, 13_116_000)
  })
}

test "an allowance that's over still counts, and a firing belongs to the one that it began in" {
  with_mission(() => {
    _ = allow(2, midnight("2026-01-01"), midnight("2026-02-01"))
    _ = allow(2, midnight("2026-02-01"), midnight("2026-03-01"))
    expect [0, 1].map(n => outlooks("allowances.{n}")) == [(155_000, 186_000), (140_000, 168_000)]
    _ = fire(2, "2026-01-31T23:59:55Z", 10_000)
    expect [0, 1].map(n => outlooks("allowances.{n}")) == [(135_000, 166_000), (140_000, 168_000)]
    _ = log_until(1, midnight("2026-02-01"))
    expect [0, 1].map(n => outlooks("allowances.{n}")) == [(0, 0), (140_000, 168_000)]
    expect allow().text_at("code") == "overlap"
  })
}

test "an allowance needs no calibration, and is timed to the microsecond and rounded up" {
  with_mission(() => {
    _ = allow(add_thruster(), until: "2026-01-01T00:00:01Z", rate: 86_400, uncertainty: 1)
    _ = allow(until: "2026-01-01T00:00:01.000001Z", rate: 86_400, uncertainty: 1)
    expect [0, 1].map(n => outlooks("allowances.{n}")) == [(1, 2), (2, 2)]
  })
}

test "neither time nor a tank estimate frees anything, or lightens an overdue maneuver" {
  with_mission(() => {
    _ = allow()
    planned = get_budget().body
    move_clock(24h * 2200)
    expect estimate(midnight("2033-01-01"), 100 * kg, kg).status() == 201
    expect get_budget().body == planned
  })
}
