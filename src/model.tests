// Runs generated actions on the server and on plain lists, and compares the two after each one. The
// model is written from SPEC.md and NOTES.md, and calls nothing of the server's.
import server/scenarios { Reply, kill, move_clock, start }
import ./helpers {
  add_thruster, allow, amount_at, approve, approve_figures, calibrate, estimate, fire, fly,
  get_budget, ints_at, log_until, manager, prioritize, propose, replan, second, set_craft,
  with_server,
}

with scenarios

// These ranges are small, so that ties, overlaps and refusals are common.
type Thruster = Int where 1 <= it <= 2
type Second = Int where 0 <= it <= 9
type Small = Int where 1 <= it <= 4

// Firings are in the first seconds of February, the test begins in March, and maneuvers are in
// June.
type Time = february(Second) | june(Small)

// In seconds since February began.
fn june(day: Int) -> Int { (119 + day) * 86_400 }
const march = 28 * 86_400

fn Time.seconds(self) -> Int {
  match self {
    :february(at) => at
    :june(day) => june(day)
  }
}

data Craft { dry: Small, loaded: Small, uncertainty: Small, reserve: Second }
data Calibration { thruster: Thruster, from: Time, flow: Small, exhaust: Small }
data Firing { thruster: Thruster, at: Second, seconds: Small, maneuver: Small? }
data Estimate { at: Second, amount: Second, uncertainty: Small }
data Maneuver { thruster: Thruster, day: Small, delta_v: Small, is_required: Bool }
data Allowance { thruster: Thruster, from: Time, until: Time, rate: Small }

fn Craft.dry_mg(self) -> Int { @dry * 300_000 }
fn Craft.loaded_mg(self) -> Int { 40_000 + @loaded * 30_000 }
fn Craft.uncertainty_mg(self) -> Int { @uncertainty * 1000 }
fn Craft.reserve_mg(self) -> Int { @reserve * 5000 }
fn Calibration.flow_ug(self) -> Int { @flow * 1_234_567 }
fn Calibration.exhaust_m(self) -> Int { 1500 + @exhaust * 200 }
fn Estimate.amount_mg(self) -> Int { 75_000 + @amount * 3000 }
fn Estimate.uncertainty_mg(self) -> Int { @uncertainty * 1500 }
fn Maneuver.delta_v_mm(self) -> Int { @delta_v * 30_000 }

// Until June, the lower rates come to a few firings' worth. The highest shows within seconds.
fn Allowance.rate_mg(self) -> Int { [13, 70, 301, 9_999_999][@rate - 1] }
fn Allowance.uncertainty_mg(self) -> Int { @rate_mg() / 5 }

const flow_uncertainty = 98_765
const exhaust_uncertainty = 50

type Action =
  | set_craft(Craft)
  | calibrate(Calibration)
  | delete_calibration(Small)
  | fire(Firing)
  | delete_firing(Small)
  | estimate(Estimate)
  | delete_estimate(Small)
  | propose(Maneuver)
  | prioritize(id: Small, priority: Small)
  | replan(id: Small, day: Small, delta_v: Small)
  | approve(Small)
  | approve_figures(id: Small, day: Small?, delta_v: Small?)
  | withdraw(Small)
  | cancel(Small)
  | allow(Allowance)
  | log(n: Small, until: Time)
  | delete_allowance(Small)
  | wait_until_june(Small)
  | crash

type Actions = List<Action> where it.size <= 24
type Decision = proposed | approved | canceled
data Allowed { id: Int, allowance: Allowance, logged_until: Int }

// A maneuver's id is its position, counting from 1. The other records are kept with their ids.
data Model {
  now: Int = march,
  craft: Craft = Craft { dry: 3, loaded: 2, uncertainty: 3, reserve: 4 },
  calibrations: List<(Int, Calibration)> = [],
  firings: List<(Int, Firing)> = [],
  estimates: List<(Int, Estimate)> = [],
  maneuvers: List<(Maneuver, Decision)> = [],
  priorities: Map<Int, Int> = Map(),
  allowances: List<Allowed> = [],
}

fn Model.in_force(self, thruster: Int, at: Int) -> Calibration {
  candidates = @calibrations
    .map(each => each.1)
    .filter(each => each.thruster == thruster and each.from.seconds() <= at)
  candidates.sorted_by(each => each.from.seconds()).last()
    else panic("both are calibrated from the start")
}

// The least, the recorded and the most that it used between those times.
fn Model.used(self, firing: Firing, from: Int = 0, until: Int = 99) -> (Int, Int, Int) {
  seconds = List.filled_by(firing.seconds, n => firing.at + n).filter(at => from <= at < until)
  ug = seconds.sum(at => @in_force(firing.thruster, at).flow_ug())
  error = flow_uncertainty * seconds.size
  ((ug - error) / 1000, (ug + 500) / 1000, (ug + error + 999) / 1000)
}

data Range { low: Int, best: Int, high: Int }

fn around(amount: Int, uncertainty: Int) -> Range {
  Range { low: amount - uncertainty, best: amount, high: amount + uncertainty }
}

// What's left of it after all of the use between those times.
fn Model.less_use(self, range: Range, from: Int, until: Int = 99) -> Range {
  parts = @firings.map(each => @used(each.1, from, until))
  Range {
    low: range.low - parts.sum(part => part.2),
    best: range.best - parts.sum(part => part.1),
    high: range.high - parts.sum(part => part.0),
  }
}

fn Range.is_apart_from(self, other: Range) -> Bool { @high < other.low or other.high < @low }

fn Range.joined(self, other: Range, is_apart: Bool, is_in_dispute: Bool) -> Range {
  ends = [@low, @high, other.low, other.high].sorted()
  low = if is_apart { ends[0] } else if is_in_dispute { @low } else { ends[1] }
  high = if is_apart { ends[3] } else { ends[2] }
  Range { low, best: (low + high).floor_div(2), high }
}

data Tank { low: Int, best: Int, high: Int, disagreeing: List<Int> }

// Goes from each estimate to the next.
fn Model.tank(self) -> Tank {
  var then = around(@craft.loaded_mg(), @craft.uncertainty_mg()), since = 0
  var now = @less_use(then, 0), each_alone: List<Range> = [now], disagreeing = List<Int>()
  for (id, reading) in @estimates.sorted_by(each => each.1.at) {
    said = around(reading.amount_mg(), reading.uncertainty_mg())
    then = @less_use(then, since, reading.at)
    since = reading.at

    alone = @less_use(said, since)
    each_alone.push(alone)
    is_apart = then.is_apart_from(said) or now.is_apart_from(alone)
    if is_apart { disagreeing.push(id) }
    then = then.joined(said, is_apart, not disagreeing.is_empty())
    now = now.joined(alone, is_apart, not disagreeing.is_empty())
    if not disagreeing.is_empty() { now.low = each_alone.map(each => each.low).sorted()[0] }
  }

  if disagreeing.is_empty() {
    best = @less_use(then, since).best.clamp(now.low, now.high)
    return Tank { low: now.low, best, high: now.high, disagreeing }
  }

  Tank {
    low: now.low,
    best: each_alone.map(each => each.best).sorted()[0],
    high: now.high,
    disagreeing,
  }
}

fn Model.is_flown(self, id: Int) -> Bool { @firings.any(((_, firing)) => firing.maneuver == id) }

fn Model.maneuver(self, id: Int) -> Maneuver { @maneuvers[id - 1].0 }

// The maneuvers that have this decision, and haven't been flown.
fn Model.open(self, decision: Decision) -> List<Int> {
  ids = List.filled_by(@maneuvers.size, at => at + 1)
  ids.filter(id => @maneuvers[id - 1].1 == decision and not @is_flown(id))
}

fn Model.by_time(self, ids: [Int]) -> List<Int> { ids.sorted().sorted_by(id => @maneuver(id).day) }

fn Model.required(self) -> List<Int> {
  @by_time(@open(:approved).filter(id => @maneuver(id).is_required))
}

// The optional ones among them, with the highest priority first.
fn Model.ranked(self, ids: [Int]) -> List<Int> {
  requests = ids.filter(id => not @maneuver(id).is_required)
  requests.sorted().sorted_by(id => @priorities.get(id) else 99)
}

type Outlook = expected | pessimistic

fn Model.set_aside(self, outlook: Outlook, allowed: Allowed, by: Int = Int.max_value()) -> Int {
  Allowed { allowance, logged_until, .. } = allowed
  end = allowance.until.seconds()
  routine = @firings.map(each => each.1).filter(firing => {
    firing.thruster == allowance.thruster
      and firing.maneuver is none
      and logged_until <= firing.at < end
  })

  // Each choice is a time to count from, and the use to subtract.
  choices = routine.map(firing => (firing.at + firing.seconds, 0))
    + [(logged_until, routine.sum(firing => @used(firing).1))]
  rate = allowance.rate_mg() + if outlook == :pessimistic { allowance.uncertainty_mg() } else { 0 }
  amounts =
    choices.map(((from, used)) => (rate * max(min(by, end) - from, 0) + 86_399) / 86_400 - used)
  amounts.max() else panic("there's always a choice")
}

// `prices` has each maneuver's mass and cost, and `margin` is what's left above the reserve.
data Flight { prices: Map<Int, (Int, Int)>, margin: Int }

fn Model.flight(self, outlook: Outlook, flown: [Int]) -> Flight {
  is_worst = outlook == :pessimistic
  var left = if is_worst { @tank().low } else { @tank().best }, prices = Map<Int, (Int, Int)>()
  for id in @by_time(@open(:approved) + @open(:proposed)) {
    maneuver = @maneuver(id)
    calibration = @in_force(maneuver.thruster, max(june(maneuver.day), @now))
    exhaust = calibration.exhaust_m() - if is_worst { exhaust_uncertainty } else { 0 }
    routine = @allowances.sum(each => @set_aside(outlook, each, june(maneuver.day)))
    mass = @craft.dry_mg() + max(left - routine, 0)
    mass_after = F64(mass) / (F64(maneuver.delta_v_mm()) / 1000.0 / F64(exhaust)).exp()
    cost = (F64(mass) - mass_after).ceil().to_int() else panic("it's a number")
    prices[id] = (mass, cost)
    if flown.has(id) { left -= cost }
  }

  left -= @allowances.sum(each => @set_aside(outlook, each))
  Flight { prices, margin: left - @craft.reserve_mg() }
}

// What the pessimistic estimate leaves above the reserve, if `also` are flown too.
fn Model.margin(self, also: [Int] = []) -> Int {
  @flight(:pessimistic, @open(:approved) + also).margin
}

fn Model.fitting(self) -> List<Int> {
  var fits = @required()
  if @flight(:pessimistic, fits).margin < 0 { return [] }

  var queue = @ranked(@open(:approved))
  if @margin() >= 0 { queue += @ranked(@open(:proposed)) }
  for id in queue {
    if @flight(:pessimistic, fits + [id]).margin >= 0 { fits.push(id) }
  }

  @by_time(fits)
}

// The status of a request to decide on an optional maneuver, if it's refused whatever the budget.
fn Model.refusal(self, id: Small) -> Int? {
  (maneuver, decision) = @maneuvers.get(id - 1) else return 404
  if maneuver.is_required or decision == :canceled or @is_flown(id) { 409 } else { none }
}

fn Model.add_calibration(edit self, new: Calibration) {
  reply = calibrate(
    new.thruster,
    second(new.from.seconds()),
    new.flow_ug(),
    flow_uncertainty,
    new.exhaust_m(),
    exhaust_uncertainty,
  )
  before = self
  @calibrations.push((reply.int_at("id"), new))
  @compare_impact(before, reply)
}

// It counts back from the newest.
fn Model.delete_calibration(edit self, n: Small) {
  var others = copy @calibrations
  (id, gone) = others.remove(others.size - 1 - (n - 1) % others.size)
  has_stand_in = others.any(((_, other)) => {
    other.thruster == gone.thruster and other.from.seconds() <= gone.from.seconds()
  })

  may_go = gone.from.seconds() > @now and has_stand_in
  expect manager().delete("/calibrations/{id}").status() == if may_go { 204 } else { 409 }
  if may_go { @calibrations = others }
  expect ints_at(manager().get("/calibrations"), "items", "id")
    == @calibrations.map(each => each.0).reversed()
}

fn Model.compare_impact(self, before: Model, reply: Reply) {
  expect reply.int_at("impact.margin_before_mg") == before.margin()
  expect reply.int_at("impact.margin_after_mg") == @margin()
  expect ints_at(reply, "impact.put_at_risk")
    == before.fitting().filter(id => not @fitting().has(id))
}

fn Model.add_allowance(edit self, new: Allowance) {
  (from, until) = (new.from.seconds(), new.until.seconds())
  reply = allow(new.thruster, second(from), second(until), new.rate_mg(), new.uncertainty_mg())
  overlaps = @allowances.map(each => each.allowance).any(other => {
    other.thruster == new.thruster
      and max(other.from.seconds(), from) < min(other.until.seconds(), until)
  })

  expect reply.status() == if until <= from { 400 } else if overlaps { 409 } else { 201 }
  if reply.status() != 201 { return }

  before = self
  @allowances.push(Allowed { id: reply.int_at("id"), allowance: new, logged_until: from })
  @compare_impact(before, reply)
}

fn Allowed.log(edit self, until: Int, now: Int) {
  is_valid = @allowance.from.seconds() <= until <= min(@allowance.until.seconds(), now)
  expect log_until(@id, second(until)).status() == if is_valid { 204 } else { 400 }
  if is_valid { @logged_until = until }
}

// Whether it names a commitment, and uses less than 90% of what that's expected to cost.
fn Model.is_short(self, new: Firing) -> Bool {
  id = new.maneuver else return false
  committed = @open(:approved)
  committed.has(id) and 100 * @used(new).1 < 90 * @flight(:expected, committed).prices[id].1
}

fn Model.record(edit self, new: Firing) {
  (at, ms) = (second(new.at), new.seconds * 1000)
  reply = if new.maneuver is some(id) {
    fly(id, new.thruster, at, ms)
  } else {
    fire(new.thruster, at, ms)
  }

  overlaps = @firings.any(((_, other)) => {
    other.thruster == new.thruster
      and max(other.at, new.at) < min(other.at + other.seconds, new.at + new.seconds)
  })

  is_unknown = new.maneuver is some(id) and id > @maneuvers.size
  if is_unknown {
    expect reply.status() == 400
  } else if overlaps or @is_short(new) {
    expect reply.status() == 409
    expect reply.text_at("code") == if overlaps { "overlap" } else { "short_burn" }
  } else {
    expect reply.status() == 201
    @firings.push((reply.int_at("firings.0.id"), new))
  }
}

fn Model.worst_share(self, id: Int) -> F64 {
  maneuver = @maneuver(id)
  exhaust = @in_force(maneuver.thruster, max(june(maneuver.day), @now)).exhaust_m()
  1.0 - (-F64(maneuver.delta_v_mm()) / F64(1000 * (exhaust - exhaust_uncertainty))).exp()
}

fn Model.change_plan(edit self, id: Small, day: Small, delta_v: Small) {
  reply = replan(id, second(june(day)), delta_v * 30_000)
  if id > @maneuvers.size {
    expect reply.status() == 404
    return
  }

  var changed = copy self
  changed.maneuvers[id - 1].0 = Maneuver { ..@maneuver(id), day, delta_v }
  is_closed = not (@open(:approved) + @open(:proposed)).has(id)
  is_approved_request = @ranked(@open(:approved)).has(id)
  is_worse = changed.margin() < @margin() or changed.worst_share(id) > @worst_share(id)
  if is_closed or (is_approved_request and changed.margin() < 0 and is_worse) {
    expect reply.status() == 409
    expect reply.text_at("code") == if is_closed { "closed" } else { "unaffordable" }
  } else {
    expect reply.status() == 204
    self = changed
  }
}

fn Model.decide(edit self, id: Small, decision: Decision, status: Int, expected: Int) {
  expect status == expected
  if status == 204 { @maneuvers[id - 1].1 = decision }
}

// A figure that isn't given is the maneuver's own.
fn Model.approve_figures(edit self, id: Small, day: Small?, delta_v: Small?) {
  own = @maneuvers.get(id - 1)?.0 else return
  named = Maneuver { ..own, day: day else own.day, delta_v: delta_v else own.delta_v }
  reply = approve_figures(id, second(june(named.day)), named.delta_v_mm())
  expected = @refusal(id) else if named == own and @margin(also: [id]) >= 0 { 204 } else { 409 }
  if expected == 409 and @refusal(id) is none {
    expect reply.text_at("code") == if named == own { "unaffordable" } else { "changed" }
  }

  @decide(id, :approved, reply.status(), expected)
}

fn Model.act(edit self, action: Action) {
  match action {
    :set_craft(new) => {
      expect set_craft(new.dry_mg(), new.loaded_mg(), new.uncertainty_mg(), new.reserve_mg())
          .status()
        == 200
      @craft = new
    }
    :calibrate(new) => @add_calibration(new)
    :delete_calibration(n) => @delete_calibration(n)
    :fire(new) => @record(new)
    :delete_firing(n) => if n <= @firings.size {
      expect manager().delete("/firings/{@firings.remove(n - 1).0}").status() == 204
    }
    :estimate(new) => {
      reply = estimate(second(new.at), new.amount_mg(), new.uncertainty_mg())
      expect reply.status() == 201
      @estimates.push((reply.int_at("id"), new))
    }
    :delete_estimate(n) => if not @estimates.is_empty() {
      (id, _) = @estimates.remove((n - 1) % @estimates.size)
      expect manager().delete("/estimates/{id}").status() == 204
    }
    :propose(new) => {
      kind = if new.is_required { "required" } else { "optional" }
      @maneuvers.push((new, if new.is_required { :approved } else { :proposed }))
      expect propose(new.thruster, new.delta_v_mm(), new.day, kind).int_at("id") == @maneuvers.size
    }
    :prioritize(id, priority) => {
      status = prioritize(id, priority).status()
      expect status == (@refusal(id) else 204)
      if status == 204 { @priorities[id] = priority }
    }
    :replan(id, day, delta_v) => @change_plan(id, day, delta_v)
    :approve(id) => {
      expected = @refusal(id) else if @margin(also: [id]) >= 0 { 204 } else { 409 }
      @decide(id, :approved, approve(id).status(), expected)
    }
    :approve_figures(id, day, delta_v) => @approve_figures(id, day, delta_v)
    :withdraw(id) => {
      expected = @refusal(id) else 204
      @decide(id, :proposed, manager().delete("/maneuvers/{id}/approval").status(), expected)
    }
    :cancel(id) => {
      expected = if id > @maneuvers.size { 404 } else if @is_flown(id) { 409 } else { 204 }
      @decide(id, :canceled, manager().delete("/maneuvers/{id}").status(), expected)
    }
    :allow(new) => @add_allowance(new)
    :log(n, until) => if not @allowances.is_empty() {
      @allowances[(n - 1) % @allowances.size].log(until.seconds(), @now)
    }
    :delete_allowance(n) => if n <= @allowances.size {
      expect manager().delete("/allowances/{@allowances.remove(n - 1).id}").status() == 204
    }
    :wait_until_june(day) => if june(day) > @now {
      move_clock(Duration.from_seconds(june(day) - @now))
      @now = june(day)
    }
    :crash => {
      kill()
      start([])
    }
  }
}

fn Model.compare_propellant(self) {
  reply = manager().get("/propellant")
  tank = @tank()
  expect amount_at(reply, "left") == (tank.low, tank.best, tank.high)
  expect reply.int_at("uncertainty_mg") == max(tank.high - tank.best, tank.best - tank.low)
  expect ints_at(reply, "disagreeing_estimates") == tank.disagreeing
  expect reply.int_at("used_mg") == @firings.sum(((_, firing)) => @used(firing).1)
  for thruster in 1..=2 {
    own = @firings.filter(each => each.1.thruster == thruster).map(each => @used(each.1))
    expect amount_at(reply, "thrusters.{thruster - 1}.used")
      == (own.sum(used => used.0), own.sum(used => used.1), own.sum(used => used.2))
  }
}

fn Model.compare_budget(self) {
  reply = get_budget()
  (tank, fitting) = (@tank(), @fitting())
  expect amount_at(reply, "left") == (tank.low, tank.best, tank.high)
  expect reply.int_at("reserve_mg") == @craft.reserve_mg()

  allowances = @allowances.sorted_by(each => each.allowance.from.seconds())
  expect ints_at(reply, "allowances", "id") == allowances.map(each => each.id)
  for outlook in Outlook.all {
    expect ints_at(reply, "allowances", "{outlook.name}_mg")
      == allowances.map(each => @set_aside(outlook, each))
  }

  requests = @ranked(@open(:approved) + @open(:proposed))
  for (list, ids) in [("required", @required()), ("requests", requests)] {
    expect ints_at(reply, list, "id") == ids
    for n, id in ids {
      expect reply.json_at("{list}.{n}.fits") == "{fitting.has(id)}"
    }

    for outlook in Outlook.all {
      flight = @flight(outlook, @open(:approved))
      expect reply.int_at("margin.{outlook.name}_mg") == flight.margin
      expect ints_at(reply, list, "{outlook.name}.mass_mg") == ids.map(id => flight.prices[id].0)
      expect ints_at(reply, list, "{outlook.name}.cost_mg") == ids.map(id => flight.prices[id].1)
    }
  }
}

// It begins with three requests. The first and the last fit, so narrowly that a weaker calibration
// puts the last at risk.
fn compare_after_each(actions: [Action]) {
  var model = Model {}
  model.act(:set_craft(model.craft))
  for thruster in 1..=2 {
    _ = add_thruster("A{thruster}")
    model.act(:calibrate(Calibration { thruster, from: :february(0), flow: 1, exhaust: 2 }))
    model.act(:propose(Maneuver { thruster, day: 2, delta_v: 3, is_required: false }))
  }

  model.act(:calibrate(Calibration { thruster: 1, from: :june(3), flow: 1, exhaust: 3 }))
  model.act(:propose(Maneuver { thruster: 1, day: 3, delta_v: 2, is_required: false }))
  expect model.fitting() == [1, 3]

  for action in actions {
    model.act(action)
    model.compare_propellant()
    model.compare_budget()
  }
}

test "the server agrees with plain lists" (actions: Actions) {
  set_time_limit(5m)
  with_server(() => compare_after_each(actions))
}

// Each of these changes the budget, which generated actions often don't.
test "the server agrees with plain lists through an eventful mission" {
  with_server(() => compare_after_each([
    :prioritize(id: 2, priority: 2),
    :prioritize(id: 3, priority: 2),
    :prioritize(id: 1, priority: 1),
    :approve(1),
    :approve(3),
    :calibrate(Calibration { thruster: 1, from: :june(3), flow: 2, exhaust: 1 }),
    :prioritize(id: 1, priority: 3),
    :set_craft(Craft { dry: 2, loaded: 3, uncertainty: 1, reserve: 2 }),
    :estimate(Estimate { at: 4, amount: 0, uncertainty: 1 }),
    :propose(Maneuver { thruster: 2, day: 1, delta_v: 2, is_required: true }),
    // This is refused as too short, and then a longer one at a higher flow is enough.
    :fire(Firing { thruster: 2, at: 3, seconds: 2, maneuver: 4 }),
    :calibrate(Calibration { thruster: 2, from: :february(3), flow: 4, exhaust: 4 }),
    :fire(Firing { thruster: 2, at: 3, seconds: 4, maneuver: 4 }),
    :calibrate(Calibration { thruster: 2, from: :february(3), flow: 3, exhaust: 2 }),
    :calibrate(Calibration { thruster: 2, from: :february(5), flow: 4, exhaust: 2 }),
    :delete_estimate(1),
    :wait_until_june(3),
    :delete_firing(1),
    :withdraw(1),
    :cancel(4),
    :propose(Maneuver { thruster: 2, day: 4, delta_v: 4, is_required: true }),
    :propose(Maneuver { thruster: 2, day: 1, delta_v: 4, is_required: true }),
    :set_craft(Craft { dry: 2, loaded: 3, uncertainty: 1, reserve: 7 }),
    // This puts both required maneuvers at risk.
    :calibrate(Calibration { thruster: 2, from: :june(2), flow: 1, exhaust: 1 }),
  ]))
}

// Few generated estimates are taken during a firing. The first three here agree, and the rest
// don't.
test "the server agrees with plain lists about estimates that are taken during firings" {
  with_server(() => compare_after_each([
    :fire(Firing { thruster: 1, at: 1, seconds: 4, maneuver: none }),
    :estimate(Estimate { at: 2, amount: 8, uncertainty: 1 }),
    :estimate(Estimate { at: 4, amount: 6, uncertainty: 2 }),
    :fire(Firing { thruster: 2, at: 3, seconds: 4, maneuver: none }),
    :fire(Firing { thruster: 1, at: 5, seconds: 2, maneuver: none }),
    :calibrate(Calibration { thruster: 2, from: :february(5), flow: 2, exhaust: 2 }),
    :estimate(Estimate { at: 5, amount: 6, uncertainty: 1 }),
    :estimate(Estimate { at: 6, amount: 9, uncertainty: 1 }),
    :estimate(Estimate { at: 4, amount: 0, uncertainty: 3 }),
    :estimate(Estimate { at: 7, amount: 3, uncertainty: 4 }),
    :delete_firing(1),
    :delete_estimate(1),
  ]))
}

test "the server agrees with plain lists as calibrations are taken back" {
  with_server(() => compare_after_each([
    :approve(1),
    :approve(3),
    :calibrate(Calibration { thruster: 1, from: :february(5), flow: 1, exhaust: 1 }),
    :delete_calibration(1),
    :delete_calibration(2),
    :calibrate(Calibration { thruster: 1, from: :june(2), flow: 1, exhaust: 4 }),
    :calibrate(Calibration { thruster: 1, from: :june(2), flow: 1, exhaust: 2 }),
    :delete_calibration(1),
    :wait_until_june(2),
    :delete_calibration(1),
    :wait_until_june(4),
  ]))
}

// Few generated allowances meet a firing, so some missions begin with these.
const three_allowances: List<Action> = [
  :allow(Allowance { thruster: 1, from: :february(4), until: :june(4), rate: 2 }),
  :allow(Allowance { thruster: 1, from: :february(1), until: :february(4), rate: 4 }),
  :allow(Allowance { thruster: 2, from: :february(1), until: :june(2), rate: 1 }),
]

test "the server agrees with plain lists about allowances" (actions: Actions) {
  set_time_limit(5m)
  with_server(() => compare_after_each(three_allowances + actions))
}

test "the server agrees with plain lists at the edges of allowances" {
  actions: List<Action> = [
    // These begin before an allowance, as one ends and the next starts, and just after that.
    :fire(Firing { thruster: 1, at: 0, seconds: 2, maneuver: none }),
    :fire(Firing { thruster: 1, at: 4, seconds: 1, maneuver: none }),
    :fire(Firing { thruster: 1, at: 5, seconds: 2, maneuver: none }),
    // This overspends the short one.
    :fire(Firing { thruster: 1, at: 2, seconds: 1, maneuver: none }),
    :log(n: 1, until: :february(5)),
    :log(n: 1, until: :february(6)),
    :approve(1),
    :log(n: 1, until: :february(4)),
    :calibrate(Calibration { thruster: 1, from: :february(4), flow: 4, exhaust: 2 }),
    :log(n: 1, until: :june(3)),
    :wait_until_june(3),
    :log(n: 1, until: :june(3)),
    :allow(Allowance { thruster: 2, from: :june(2), until: :june(4), rate: 4 }),
    :delete_allowance(4),
  ]

  with_server(() => compare_after_each(three_allowances + actions))
}

// Few generated changes of plan meet an approved maneuver, so this mission has several.
test "the server agrees with plain lists as maneuvers are moved and resized" {
  actions: List<Action> = [
    :replan(id: 4, day: 1, delta_v: 1),
    :replan(id: 1, day: 4, delta_v: 1),
    :replan(id: 3, day: 1, delta_v: 1),
    :approve_figures(id: 1, day: 2, delta_v: none),
    :approve_figures(id: 1, day: 4, delta_v: 1),
    :approve(1),
    :approve(3),
    :approve_figures(id: 3, day: none, delta_v: 2),
    :replan(id: 1, day: 1, delta_v: 2),
    :replan(id: 1, day: 3, delta_v: 4),
    :replan(id: 3, day: 3, delta_v: 4),
    // The commitments aren't covered once this has grown.
    :propose(Maneuver { thruster: 2, day: 2, delta_v: 1, is_required: true }),
    :replan(id: 4, day: 4, delta_v: 4),
    :replan(id: 3, day: 1, delta_v: 2),
    :replan(id: 1, day: 4, delta_v: 1),
    // This one is moved into the past, so it keeps the calibration that's in force now.
    :wait_until_june(4),
    :withdraw(1),
    :replan(id: 1, day: 1, delta_v: 1),
    :fire(Firing { thruster: 2, at: 3, seconds: 1, maneuver: 2 }),
    :replan(id: 2, day: 1, delta_v: 1),
    :delete_firing(1),
    :replan(id: 2, day: 1, delta_v: 1),
    :cancel(2),
    :replan(id: 2, day: 2, delta_v: 2),
  ]

  with_server(() => compare_after_each(three_allowances + actions))
}
