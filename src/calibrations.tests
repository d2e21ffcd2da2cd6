import server/scenarios { Reply, move_clock }
import ./helpers {
  add_thruster, amount_at, approve, calibrate, estimate, fire, get_budget, join, kg, listed_ids,
  manager, margin, midnight, noon, propose, propose_at, race_all, refusal, second, set_craft,
  set_up_exact_mission, set_up_mission, status_of, statuses_of, with_server,
}

with scenarios

test "engineers enter calibrations, and everyone sees the newest first" {
  with_server(() => {
    _ = set_craft()
    (eve, sam) = (join("eve", "engineer"), join("sam", "scientist"))
    (a, b) = (add_thruster("A"), add_thruster("B"))
    expect calibrate(a, flow: 7, client: eve).int_at("entered_by") == 2
    expect calibrate(b, flow: 8, client: eve).status() == 201
    expect calibrate(a, client: sam).status() == 403
    expect sam.get("/calibrations").int_at("items.0.flow_ug_per_s") == 8
    expect sam.get("/calibrations?thruster_id={a}").int_at("items.0.flow_ug_per_s") == 7
  })
}

test "a calibration that no thruster could have is refused" {
  with_server(() => {
    _ = set_craft()
    thruster = add_thruster()
    expect calibrate(thruster, flow: 0).status() == 400
    expect calibrate(thruster, flow: 5, flow_uncertainty: 6).status() == 400
    expect calibrate(thruster, exhaust: 5, exhaust_uncertainty: 5).status() == 400
    expect calibrate(thruster, from: "0207-01-01T00:00:00Z").status() == 400
    expect calibrate(thruster, from: "9999-12-31T23:59:59-05:00").status() == 400
    expect calibrate(thruster + 1).text_at("code") == "unknown_thruster"
    expect manager().get("/calibrations").int_at("items.size") == 0
    expect calibrate(thruster, from: "9999-12-31T23:59:59Z").status() == 201
  })
}

test "the manager sees which maneuvers a new calibration puts at risk" {
  with_server(() => {
    thruster = add_thruster()
    expect calibrate(thruster).text_at("code") == "no_craft"
    _ = set_craft()
    _ = calibrate(thruster)
    _ = fire(thruster, second(0), 20 * kg)

    // 70 kg may be used, and each of these takes about 15.
    required = propose(thruster, 30_000, kind: "required").int_at("id")
    ids = [1, 2, 3].map(day => propose(thruster, 30_000, day).int_at("id"))
    (first, next, proposal) = (ids[0], ids[1], ids[2])
    expect approve(first).status() == 204 and approve(next).status() == 204
    expect calibrate(thruster, flow: 1_100_000).json_at("impact.put_at_risk") == "[]"

    // The past firing used 34 kg, and not 22.
    reply = calibrate(thruster, flow: 1_700_000)
    expect reply.json_at("impact.put_at_risk") == "[{proposal}]"
    expect reply.int_at("impact.margin_after_mg") == margin()

    // And the thruster is weaker than was thought.
    weaker = calibrate(thruster, flow: 1_700_000, exhaust: 1200)
    expect weaker.json_at("impact.put_at_risk") == "[{next}]"
    expect weaker.int_at("impact.margin_before_mg") == reply.int_at("impact.margin_after_mg")
    expect manager().get("/calibrations").json_at("items.0") == weaker.body
    expect status_of(next) == "approved" and approve(proposal).text_at("code") == "unaffordable"

    expect calibrate(thruster, flow: 4_000_000).json_at("impact.put_at_risk")
      == "[{required},{first}]"
    expect calibrate(thruster).json_at("impact.put_at_risk") == "[]"
  })
}

fn take_back(id: Int) -> Reply { manager().delete("/calibrations/{id}") }

test "an engineer takes back a misdated calibration, and the one that it hid then counts" {
  with_server(() => {
    set_up_exact_mission()
    (eve, sam) = (join("eve", "engineer"), join("sam", "scientist"))
    _ = propose_at(midnight("2030-01-01"), 1, 90_000)
    for date in ["2029-12-01", "2026-12-01"] {
      _ = calibrate(1, midnight(date), 2_000_000, exhaust: 2200)
    }

    weaker = calibrate(1, midnight("2027-01-05"), 2_000_000, exhaust: 1800)
    expect approve(2).status() == 204 and margin() == 6_343_359

    expect sam.delete("/calibrations/2").status() == 403
    expect [2, 2, 99].map(id => eve.delete("/calibrations/{id}").status()) == [204, 404, 404]
    expect listed_ids("/calibrations") == [4, 3, 1]
      and margin() == -11_075_344
      and status_of(2) == "approved"
    expect get_budget().json_at("requests.0.fits") == "false"
    expect manager().get("/calibrations").json_at("items.0") == weaker.body
    expect refusal(take_back(4)) == (409, "in_use")
  })
}

test "a thruster's earliest calibration can't be taken back" {
  with_server(() => {
    set_up_exact_mission()
    thruster = add_thruster("new")
    first = calibrate(thruster, midnight("2029-12-01")).int_at("id")
    expect refusal(take_back(first)) == (409, "in_use")
    _ = calibrate(thruster, "2029-12-01T00:00:00.000001Z")
    expect refusal(take_back(first)) == (409, "in_use")

    other = calibrate(thruster, midnight(each("2029-12-01", "2029-11-30"))).int_at("id")
    expect take_back(first).status() == 204
    expect refusal(take_back(other)) == (409, "in_use")
  })
}

test "a calibration can be taken back until its time, and not from then on" {
  with_server(() => {
    set_up_exact_mission()
    soon = Clock.now() + 1h
    ids = [1, 2].map(_ => calibrate(1, "{soon}").int_at("id"))
    move_clock(soon - Clock.now() - 1s)
    expect take_back(ids[0]).status() == 204
    move_clock(soon - Clock.now())
    expect refusal(take_back(ids[1])) == (409, "in_use")
  })
}

// The mistake is dated a minute into a firing that's still to come.
test "a calibration that's taken back prices nothing, even once its time has come" {
  with_server(() => {
    set_up_exact_mission()
    _ = calibrate(1, "2027-04-01T00:01:00Z", 9_000_000, exhaust: 1000)
    expect take_back(2).status() == 204
    move_clock(40 * 24h)

    expect fire(1, midnight("2027-04-01"), 120_000).int_at("firings.0.used.best_mg") == 240_000
    expect fire(1, midnight("2027-04-02"), 1000).int_at("firings.0.calibration_id") == 1
    _ = estimate("2027-04-01T00:00:30Z", 100 * kg, 0)
    expect manager().get("/propellant").int_at("left.low_mg") == 100 * kg - 182_000

    // Nor does it stop an earlier one from repricing the firings after it.
    expect calibrate(1, midnight("2027-03-15"), 1_000_000).status() == 201
    expect manager().get("/propellant").int_at("used_mg") == 121_000
  })
}

test "when a thruster's two calibrations are taken back at once, one stays for its maneuver" {
  with_server(() => {
    _ = set_craft()
    thruster = add_thruster()
    ids = [1, 2].map(_ => calibrate(thruster, midnight("2027-05-01")).int_at("id"))
    _ = propose(thruster, 1000)
    statuses = statuses_of(race_all(2, i => take_back(ids[i])))
    expect statuses.sorted() == [204, 409] and get_budget().status() == 200
  })
}

fn double_the_flow() -> Reply {
  calibrate(1, "2026-03-01T12:00:01Z", 4_000_000, 80_000, exhaust: 2200)
}

fn expect_both_parts_charged() {
  firings = manager().get("/firings")
  expect amount_at(firings, "items.0.used") == (54_878_040, 55_998_000, 57_117_960)
  expect firings.int_at("items.size") == 1 and firings.int_at("items.0.calibration_id") == 1
  expect amount_at(manager().get("/propellant"), "left") == (41_882_040, 44_002_000, 46_121_960)
}

test "a calibration that begins during a firing reprices the rest of it" {
  with_server(() => {
    set_up_mission()
    _ = fire(1, noon, 14_000_000)
    expect double_the_flow().json_at("impact")
      == `{"put_at_risk":[1],"margin_before_mg":17316592,"margin_after_mg":-9972339}`
    expect_both_parts_charged()
  })
}

test "a firing is charged the same if such a calibration is entered first" {
  with_server(() => {
    set_up_mission()
    _ = double_the_flow()
    _ = fire(1, noon, 14_000_000)
    expect_both_parts_charged()
  })
}

test "a firing's parts are added before they're rounded" {
  with_server(() => {
    set_up_mission()
    for at, flow in [1400, 1300, 9_000_000] {
      _ = calibrate(2, "2026-03-01T12:00:0{at}Z", flow, exhaust: 2200)
    }

    expect amount_at(fire(2, noon, 2000), "firings.0.used") == (2, 3, 3)
  })
}

// A record begins on one of the first half milliseconds after noon, or a microsecond either side.
type Half = Int where 1 <= it <= 10
type Nudge = Int where -1 <= it <= 1
data Start { half: Half, nudge: Nudge }

fn Start.us(self) -> Int { 500 * @half + @nudge }
fn Start.text(self) -> Text { "2026-03-01T12:00:00.{@us().zero_pad(6)}Z" }

// The flow is in eighths of a milligram a microsecond, so that a use often ends in a half.
type Eighths = Int where 1 <= it <= 8
type Milliseconds = Int where 1 <= it <= 3
type Entry = calibration(Start, Eighths) | firing(Start, Milliseconds)
type Entries = List<Entry> where 2 <= it.size <= 10

// `flow` is in micrograms a second, and is uncertain by a seventh.
data Entered { id: Int, from_us: Int, flow: Int }

fn in_force_at(us: Int, entered: [Entered]) -> Entered {
  entered.filter(each => each.from_us <= us).max_by(each => (each.from_us, each.id))
    else panic("the first is from noon")
}

// Goes through the firing a microsecond at a time, in picograms.
fn use_of(start: Start, ms: Int, entered: [Entered]) -> (Int, Int, Int) {
  flows = List.filled_by(1000 * ms, us => in_force_at(start.us() + us, entered).flow)
  (pg, error, mg) = (flows.sum(), flows.sum(flow => flow / 7), 1_000_000_000)
  ((pg - error) / mg, (pg + mg / 2) / mg, (pg + error + mg - 1) / mg)
}

test "each microsecond is charged at its own calibration, in whatever order they're entered" (
  entries: Entries,
) {
  set_time_limit(2m)
  with_server(() => {
    _ = set_craft()
    _ = calibrate(add_thruster(), noon, 7_000_000, 1_000_000)
    var entered: List<Entered> = [Entered { id: 1, from_us: 0, flow: 7_000_000 }]
    var fired = List<(Start, Int)>()
    for entry in entries {
      match entry {
        :calibration(start, eighths) => {
          flow = eighths * 125_000_000
          id = calibrate(1, start.text(), flow, flow / 7).int_at("id")
          entered.push(Entered { id, from_us: start.us(), flow })
        }
        :firing(start, ms) => {
          reply = fire(1, start.text(), ms)
          if reply.status() == 201 {
            fired.push((start, ms))
          } else {
            expect reply.text_at("code") == "overlap"
          }
        }
      }

      listed = manager().get("/firings")
      for n, (start, ms) in fired.sorted_by(each => each.0.us()) {
        expect amount_at(listed, "items.{n}.used") == use_of(start, ms, entered)
        expect listed.int_at("items.{n}.calibration_id") == in_force_at(start.us(), entered).id
      }
    }
  })
}
