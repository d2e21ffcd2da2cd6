import server/scenarios
import ./helpers {
  add_thruster, approve, calibrate, estimate, fire, get_budget, join, kg, manager, margin, midnight,
  noon, propose_at, second, set_craft, set_up_exact_mission, set_up_mission, with_server,
}

with scenarios

fn left() -> List<Int> {
  reply = manager().get("/propellant")
  ["low_mg", "best_mg", "high_mg"].map(name => reply.int_at("left.{name}"))
}

test "what's left is the load less every thruster's use, to the milligram" {
  with_server(() => {
    expect manager().get("/propellant").text_at("code") == "no_craft"
    _ = set_craft(loaded: 10_000, uncertainty: 50)
    expect left() == [9950, 10_000, 10_050]

    (a, b, _) = (add_thruster("A"), add_thruster("B"), add_thruster("spare"))
    _ = calibrate(a, flow: 1500)
    _ = calibrate(b, flow_uncertainty: 100_000)
    for at in 0..3 { _ = fire(a, second(at), 1000) }
    _ = fire(b, second(0), 1000)
    _ = manager().delete("/firings/{fire(b, second(9), 5000).int_at("firings.0.id")}")

    reply = manager().get("/propellant")
    expect [0, 1, 2].map(n => reply.int_at("thrusters.{n}.used.best_mg")) == [6, 1000, 0]
    expect [0, 1, 2].map(n => reply.int_at("thrusters.{n}.firings")) == [3, 1, 0]
    expect reply.int_at("used_mg") == 1006 and reply.int_at("uncertainty_mg") == 153
    expect left() == [8844, 8994, 9147]
  })
}

// The tank begins with 10,000 mg, give or take 1,000, and a second's firing uses exactly 1,000.
fn set_up() -> Int {
  _ = set_craft(loaded: 10_000, uncertainty: 1000)
  thruster = add_thruster()
  _ = calibrate(thruster)
  thruster
}

test "a tank estimate includes the firings before it, whenever they're entered" {
  with_server(() => {
    thruster = set_up()
    expect estimate(second(5), 8500, 100, join("eve", "engineer")).status() == 201
    _ = fire(thruster, second(5), 500)
    _ = fire(thruster, second(4), 1000)
    expect left() == [7900, 8000, 8100]

    _ = estimate(second(1), 9450, 0)
    expect left() == [7950, 7950, 7950]
    expect manager().get("/propellant").json_at("disagreeing_estimates") == "[]"
    expect manager().get("/estimates").int_at("items.0.amount_mg") == 9450
  })
}

test "an estimate that's taken during a firing includes what had burned by then" {
  with_server(() => {
    _ = fire(set_up(), second(0), 4000)
    _ = estimate(second(1), 9500, 0)
    _ = estimate(second(3), 7500, 0)
    expect left() == [6500, 6500, 6500]
    expect manager().get("/propellant").json_at("disagreeing_estimates") == "[]"
  })
}

test "an estimate that disagrees is reported until an engineer deletes it" {
  with_server(() => {
    (_, sam) = (set_up(), join("sam", "scientist"))
    id = estimate(second(0), 50_000, 0).int_at("id")
    expect left() == [9000, 10_000, 50_000]
    expect sam.get("/propellant").json_at("disagreeing_estimates") == "[{id}]"
    expect sam.delete("/estimates/{id}").status() == 403
    expect manager().delete("/estimates/{id}").status() == 204
    expect left() == [9000, 10_000, 11_000]
  })
}

fn disagreeing() -> Text {
  manager().get("/propellant").json_at("disagreeing_estimates")
}

test "a mistyped estimate doesn't raise the expected figure, or a maneuver's expected cost" {
  with_server(() => {
    set_up_mission()
    for day in [1, 2] {
      _ = estimate("2026-02-0{day}T00:00:00Z", 1000 * kg, kg)
      expect left() == [99_000_000, 100_000_000, 1_001_000_000] and disagreeing() == "[1]"
      expect get_budget().int_at("required.0.expected.cost_mg") == 44_436_964
    }

    _ = estimate("2026-02-03T00:00:00Z", 99_500_000, 100_000)
    expect left() == [99_000_000, 99_500_000, 99_600_000]
    _ = estimate("2026-02-04T00:00:00Z", 20 * kg, kg)
    expect left() == [19_000_000, 20_000_000, 99_600_000] and disagreeing() == "[1,4]"
  })
}

fn february(day: Int) -> Text { midnight("2026-02-0{day}") }

test "an older estimate that's mistyped doesn't get a refused maneuver approved" {
  with_server(() => {
    set_up_exact_mission(load_uncertainty: 5 * kg)
    _ = propose_at(midnight("2030-01-01"), 1, 85_000)
    _ = estimate(february(2), 100 * kg, kg)
    _ = estimate(february(3), 90 * kg, 6 * kg)
    expect left() == [84 * kg, 90 * kg, 101 * kg] and disagreeing() == "[2]"

    _ = estimate(february(1), 1000 * kg, kg)
    expect left() == [84 * kg, 90 * kg, 96 * kg] and disagreeing() == "[3]"
    expect approve(2).text_at("code") == "unaffordable"

    for id in [2, 3] { _ = manager().delete("/estimates/{id}") }
    expect left() == [99 * kg, 100 * kg, 101 * kg] and approve(2).status() == 204
    expect margin() == 8_428_326
  })
}

test "of two low estimates, the looser sets the figures, whichever comes first" {
  (loose_day, close_day, is_loose_first) = each((3, 1, true), (3, 3, true), (3, 3, false))
  with_server(() => {
    set_up_exact_mission()
    entries = [(loose_day, 85, 10), (close_day, 94, 1)]
    for n in if is_loose_first { [0, 1] } else { [1, 0] } {
      (day, amount, uncertainty) = entries[n]
      _ = estimate(february(day), amount * kg, uncertainty * kg)
    }

    expect left() == [75 * kg, 85 * kg, 95 * kg]
    fire_at_noon()
    expect left() == [55 * kg, 65 * kg, 75 * kg]
  })
}

test "an older estimate that's mistyped doesn't hide a leak" {
  with_server(() => {
    set_up_exact_mission()
    _ = estimate(february(3), 20 * kg, kg)
    expect left() is [19_000_000, 20_000_000, _]
    _ = estimate(february(1), 1000 * kg, kg)
    expect left() is [19_000_000, 20_000_000, _]
  })
}

fn used_mg() -> Int { manager().get("/propellant").int_at("used_mg") }

// In the exact mission, this uses 20 kg.
fn fire_at_noon() { expect fire(1, noon, 10_000_000).status() == 201 }

const one_second_in: Str = "2026-03-01T12:00:01Z"
const halfway: Str = "2026-03-01T13:23:20Z"

test "a low estimate that's taken during a firing is listed, and holds up an approval" {
  with_server(() => {
    set_up_exact_mission()
    fire_at_noon()
    _ = propose_at(midnight("2030-01-01"), 1, 55_000)
    _ = estimate(one_second_in, 85 * kg, kg)
    expect left() == [64_002_000, 65_002_000, 81_000_000] and disagreeing() == "[1]"
    expect approve(2).text_at("code") == "unaffordable" and used_mg() == 20 * kg

    _ = manager().delete("/estimates/1")
    _ = estimate(halfway, 81 * kg, kg)
    expect left() == [70_000_000, 71_000_000, 81_000_000] and disagreeing() == "[2]"
    expect used_mg() == 20 * kg
  })
}

test "a close estimate that's taken during a firing narrows the range as much as any other" {
  with_server(() => {
    set_up_exact_mission(load_uncertainty: 5 * kg)
    fire_at_noon()
    _ = estimate(one_second_in, 100 * kg, 100_000)
    expect left() == [79_902_000, 80_002_000, 80_102_000] and disagreeing() == "[]"
  })
}

test "an estimate that's taken during a firing leaves each part its own calibration" {
  with_server(() => {
    set_up_exact_mission()
    fire_at_noon()
    _ = estimate(halfway, 90 * kg, 100_000)
    expect left() == [79_900_000, 80_000_000, 80_100_000] and disagreeing() == "[]"

    _ = calibrate(1, halfway, 1_000_000, 20_000, exhaust: 2200)
    expect left() == [84_800_000, 85_000_000, 85_200_000] and disagreeing() == "[]"
    expect used_mg() == 15 * kg
  })
}

test "each part of a firing is timed to the microsecond, and rounded outward" {
  with_server(() => {
    thruster = set_up()
    _ = calibrate(thruster, second(0), flow: 1_000_000_000, flow_uncertainty: 1)
    _ = fire(thruster, second(0), 2)
    _ = estimate("2027-02-01T00:00:00.000001Z", 9999, 0)
    expect left() == [7999, 8000, 8001] and used_mg() == 2000
  })
}

test "an estimate from the future or from a scientist is refused" {
  with_server(() => {
    expect estimate("2027-03-02T00:00:00Z", 1, 1).text_at("code") == "in_future"
    expect estimate(second(0), 1, 1, join("sam", "scientist")).status() == 403
  })
}

// How far a true figure is from the one that's entered, in halves of its uncertainty.
type Error = Int where -2 <= it <= 2
type Seconds = Int where 1 <= it <= 3
type Second = Int where 0 <= it <= 12
type Pause = Int where 0 <= it <= 2

// Each begins `pause` seconds after its thruster's last one ended.
data TrueFiring { is_second_thruster: Bool, pause: Pause, seconds: Seconds, error: Error }
type TrueFirings = List<TrueFiring> where 1 <= it.size <= 6

// From that second on, the thruster's flow is about so many grams a second.
type Grams = Int where 1 <= it <= 3
data FlowChange { is_second_thruster: Bool, at: Second, grams: Grams }
type FlowChanges = List<FlowChange> where it.size <= 4

// Changes of flow that are entered late reprice the firings.
data Activity { firings: TrueFirings, changes: FlowChanges, are_changes_late: Bool }

// In micrograms a second, a thruster's flow is its `grams` times `ug_per_gram`, give or take
// `error_ug`.
data Flows { ug_per_gram: Int, error_ug: Int }

fn thruster_id(is_second_thruster: Bool) -> Int {
  if is_second_thruster { 2 } else { 1 }
}

fn Flows.enter(self, thruster: Int, at: Int, grams: Grams) {
  expect calibrate(thruster, second(at), grams * @ug_per_gram, @error_ug).status() == 201
}

fn Activity.enter_changes(self, flows: Flows) {
  for each in @changes {
    flows.enter(thruster_id(each.is_second_thruster), each.at, each.grams)
  }
}

fn Activity.grams_at(self, is_second_thruster: Bool, at: Int) -> Grams {
  own = @changes.filter(change => change.is_second_thruster == is_second_thruster)
  own.sorted_by(change => change.at).last_where(change => change.at <= at)?.grams else 1
}

// A firing, with the micrograms that its calibrations give for each of its seconds.
data Burned { start: Int, ug: List<Int>, error: Error }

fn Activity.enter(self, flows: Flows) -> List<Burned> {
  for name in ["A", "B"] { flows.enter(add_thruster(name), at: -1, grams: 1) }
  if not @are_changes_late { @enter_changes(flows) }

  var burned = List<Burned>(), ended_at = [0, 0]
  for firing in @firings {
    TrueFiring { is_second_thruster, pause, seconds, error } = firing
    thruster = thruster_id(is_second_thruster)
    start = ended_at[thruster - 1] + pause
    ended_at[thruster - 1] = start + seconds
    expect fire(thruster, second(start), seconds * 1000).status() == 201

    ug = List.filled_by(seconds, n => @grams_at(is_second_thruster, start + n) * flows.ug_per_gram)
    burned.push(Burned { start, ug, error })
  }

  if @are_changes_late { @enter_changes(flows) }
  burned
}

// What it used from that second on, if the flow was out by `error_ug`.
fn Burned.ug_since(self, at: Int, error_ug: Int) -> Int {
  @ug[(at - @start).clamp(0, @ug.size)..].sum(each => each + error_ug)
}

const loaded_mg = 100_000

// What the tank holds at that second, if the load is exact, and the flows are out by as much of
// `error_ug` as each firing says.
fn level_ug(burned: [Burned], at: Int, error_ug: Int = 0) -> Int {
  1000 * loaded_mg - burned.sum(each => {
    own_error_ug = error_ug * each.error / 2
    each.ug_since(0, own_error_ug) - each.ug_since(at, own_error_ug)
  })
}

type TrueReadings = List<(Second, Error)> where 1 <= it.size <= 4

// This follows a real tank, and knows nothing of how the range is worked out.
test "honest figures never put the truth outside the range" (
  load_error: Error,
  activity: Activity,
  readings: TrueReadings,
) {
  with_server(() => {
    _ = set_craft(loaded: loaded_mg, uncertainty: 1000)
    flows = Flows { ug_per_gram: 1_000_000, error_ug: 100_000 }
    burned = activity.enter(flows)
    level_at =
      List.filled_by(40, at => level_ug(burned, at, flows.error_ug) / 1000 + 500 * load_error)
    for (at, error) in readings {
      expect estimate(second(at), level_at[at] + 10 * error, 20).status() == 201
    }

    range = left()
    expect range[0] <= level_at[39] <= range[2] and disagreeing() == "[]"
  })
}

// An estimate may be right, a milligram out, or far out.
type Miss = Int where 0 <= it <= 6
type Doubt = Int where 0 <= it <= 3
data AnyEstimate { at: Second, miss: Miss, doubt: Doubt }
type AnyEstimates = List<AnyEstimate> where 1 <= it.size <= 5

fn doubt_mg(doubt: Doubt) -> Int { [0, 1, 300, 3000][doubt] }

data Mission { load_doubt: Doubt, flow_doubt: Doubt, activity: Activity }

// What the flow may be out by, in micrograms a second.
fn Mission.error_ug(self) -> Int { doubt_mg(@flow_doubt) }

// Each second of a firing ends in a fraction of a milligram, so its parts have to be rounded.
fn Mission.enter(self) -> List<Burned> {
  _ = set_craft(loaded: loaded_mg, uncertainty: doubt_mg(@load_doubt))
  @activity.enter(Flows { ug_per_gram: 1_000_900, error_ug: @error_ug() })
}

// The load or an estimate.
data Record { at: Int, amount_mg: Int, uncertainty_mg: Int }

fn Mission.load(self) -> Record {
  Record { at: 0, amount_mg: loaded_mg, uncertainty_mg: doubt_mg(@load_doubt) }
}

fn AnyEstimate.enter(self, burned: [Burned]) -> Record {
  amount_mg = level_ug(burned, @at) / 1000 + [0, 1, -1, 500, -500, 5000, -5000][@miss]
  expect estimate(second(@at), amount_mg, doubt_mg(@doubt)).status() == 201
  Record { at: @at, amount_mg, uncertainty_mg: doubt_mg(@doubt) }
}

// The most that can be left now, if this record is right.
fn Record.most_left(self, mission: Mission, burned: [Burned]) -> Int {
  @amount_mg + @uncertainty_mg - burned.sum(each => each.ug_since(@at, -mission.error_ug()) / 1000)
}

test "the pessimistic figure is never more than any record allows, right or wrong" (
  mission: Mission,
  estimates: AnyEstimates,
) {
  with_server(() => {
    burned = mission.enter()
    var records: List<Record> = [mission.load()]
    for each in estimates {
      records.push(each.enter(burned))
      for record in records { expect left()[0] <= record.most_left(mission, burned) }
      expect left()[1] <= mission.load().most_left(mission, burned)
    }
  })
}

test "adding an estimate never raises the pessimistic figure if any then disagrees" (
  mission: Mission,
  estimates: AnyEstimates,
) {
  with_server(() => {
    burned = mission.enter()
    for each in estimates {
      before = left()[0]
      _ = each.enter(burned)
      expect disagreeing() == "[]" or left()[0] <= before
    }
  })
}

type Times = List<Second> where 1 <= it.size <= 4

test "rounding the parts of a firing never puts the truth outside the range, or widens it" (
  mission: Mission,
  times: Times,
) {
  with_server(() => {
    burned = mission.enter()
    alone = left()
    for at in times { _ = estimate(second(at), level_ug(burned, at) / 1000, 1) }

    range = left()
    expect 1000 * range[0] <= level_ug(burned, 99) <= 1000 * range[2] and disagreeing() == "[]"
    expect alone[0] <= range[0] and range[2] <= alone[2]
  })
}
