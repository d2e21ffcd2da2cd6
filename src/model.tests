// Runs generated actions on the server and on plain lists, and compares the two after each one. The
// model is written from SPEC.md and NOTES.md, and calls nothing of the server's.
import server/scenarios { kill, start }
import ./helpers {
  add_thruster, approve, calibrate, estimate, fire, fly, manager, propose, second, set_craft,
  with_server,
}

with scenarios

const dry = 900_000
const loaded = 100_000
const loaded_uncertainty = 3000
const reserve = 20_000

// These ranges are small, so that ties, overlaps and refusals are common.
type Thruster = Int where 1 <= it <= 2
type Second = Int where 0 <= it <= 9
type Small = Int where 1 <= it <= 4

data Calibration { thruster: Thruster, from: Second, flow: Small, exhaust: Small }
data Firing { thruster: Thruster, at: Second, seconds: Small, maneuver: Small? }
data Estimate { at: Second, amount: Second, uncertainty: Small }
data Maneuver { thruster: Thruster, day: Small, delta_v: Small, is_required: Bool }

fn Calibration.flow_ug(self) -> Int { @flow * 1_234_567 }
fn Calibration.exhaust_m(self) -> Int { 1500 + @exhaust * 200 }
fn Estimate.amount_mg(self) -> Int { 75_000 + @amount * 3000 }
fn Estimate.uncertainty_mg(self) -> Int { @uncertainty * 1500 }
fn Maneuver.delta_v_mm(self) -> Int { @delta_v * 30_000 }

const flow_uncertainty = 98_765
const exhaust_uncertainty = 50

type Action =
  | calibrate(Calibration)
  | fire(Firing)
  | delete_firing(Small)
  | estimate(Estimate)
  | propose(Maneuver)
  | approve(Small)
  | withdraw(Small)
  | cancel(Small)
  | crash

type Actions = List<Action> where it.size <= 24
type Decision = proposed | approved | canceled

// A maneuver's id is its position, counting from 1.
data Model {
  calibrations: List<Calibration> = [],
  firings: List<(Int, Firing)> = [],
  estimates: List<Estimate> = [],
  maneuvers: List<(Maneuver, Decision)> = [],
}

fn Model.in_force(self, thruster: Int, at: Int) -> Calibration {
  candidates = @calibrations.filter(each => each.thruster == thruster and each.from <= at)
  candidates.sorted_by(each => each.from).last() else panic("both are calibrated from the start")
}

// The least, the recorded and the most that it used.
fn Model.used(self, firing: Firing) -> (Int, Int, Int) {
  flow = @in_force(firing.thruster, firing.at).flow_ug()
  (
    (flow - flow_uncertainty) * firing.seconds / 1000,
    (flow * firing.seconds + 500) / 1000,
    ((flow + flow_uncertainty) * firing.seconds + 999) / 1000,
  )
}

// Goes through the mission a second at a time.
fn Model.left(self) -> (Int, Int, Int) {
  var low = loaded - loaded_uncertainty, best = loaded, high = loaded + loaded_uncertainty
  for now in 0..20 {
    var under_way = 0
    for (_, firing) in @firings {
      (least, recorded, most) = @used(firing)
      if firing.at < now < firing.at + firing.seconds { under_way += most }
      if firing.at + firing.seconds != now { continue }
      low -= most
      best -= recorded
      high -= least
    }

    for reading in @estimates.filter(each => each.at == now) {
      from = reading.amount_mg() - reading.uncertainty_mg()
      to = reading.amount_mg() + reading.uncertainty_mg() + under_way
      ends = [low, high, from, to].sorted()
      is_apart = to < low or high < from
      low = if is_apart { ends[0] } else { ends[1] }
      high = if is_apart { ends[3] } else { ends[2] }
      best = (low + high).floor_div(2)
    }
  }

  (low, best, high)
}

fn Model.is_flown(self, id: Int) -> Bool { @firings.any(((_, firing)) => firing.maneuver == id) }

// What the pessimistic estimate leaves above the reserve, if `also` is flown too.
fn Model.margin(self, also: Int? = none) -> Int {
  var left = @left().0
  for day in 1..=4 {
    for at, (maneuver, decision) in @maneuvers {
      is_charged = (decision == :approved or also == at + 1) and not @is_flown(at + 1)
      if maneuver.day != day or not is_charged { continue }

      exhaust = @in_force(maneuver.thruster, 99).exhaust_m() - exhaust_uncertainty
      mass = F64(dry + max(left, 0))
      mass_after = mass / (F64(maneuver.delta_v_mm()) / 1000.0 / F64(exhaust)).exp()
      left -= (mass - mass_after).ceil().to_int() else panic("it's a number")
    }
  }

  left - reserve
}

// The status of a request to decide on an optional maneuver, if it's refused whatever the budget.
fn Model.refusal(self, id: Small) -> Int? {
  (maneuver, decision) = @maneuvers.get(id - 1) else return 404
  if maneuver.is_required or decision == :canceled or @is_flown(id) { 409 } else { none }
}

fn Model.record(edit self, new: Firing) {
  (at, ms) = (second(new.at), new.seconds * 1000)
  reply = if new.maneuver is some(id) {
    fly(id, new.thruster, at, ms)
  } else {
    fire(new.thruster, at, ms)
  }

  overlaps = @firings.any(((_, other)) => {
    other.thruster == new.thruster
      and max(other.at, new.at) < min(other.at + other.seconds, new.at + new.seconds)
  })

  is_unknown = new.maneuver is some(id) and id > @maneuvers.size
  expect reply.status() == if is_unknown { 400 } else if overlaps { 409 } else { 201 }
  if reply.status() == 201 { @firings.push((reply.int_at("firings.0.id"), new)) }
}

fn Model.decide(edit self, id: Small, decision: Decision, status: Int, expected: Int) {
  expect status == expected
  if status == 204 { @maneuvers[id - 1].1 = decision }
}

fn Model.act(edit self, action: Action) {
  match action {
    :calibrate(new) => {
      reply = calibrate(
        new.thruster,
        second(new.from),
        new.flow_ug(),
        flow_uncertainty,
        new.exhaust_m(),
        exhaust_uncertainty,
      )
      expect reply.int_at("impact.margin_before_mg") == @margin()
      @calibrations.push(new)
      expect reply.int_at("impact.margin_after_mg") == @margin()
    }
    :fire(new) => @record(new)
    :delete_firing(n) => if n <= @firings.size {
      expect manager().delete("/firings/{@firings.remove(n - 1).0}").status() == 204
    }
    :estimate(new) => {
      expect estimate(second(new.at), new.amount_mg(), new.uncertainty_mg()).status() == 201
      @estimates.push(new)
    }
    :propose(new) => {
      kind = if new.is_required { "required" } else { "optional" }
      @maneuvers.push((new, if new.is_required { :approved } else { :proposed }))
      expect propose(new.thruster, new.delta_v_mm(), new.day, kind).int_at("id") == @maneuvers.size
    }
    :approve(id) => {
      expected = @refusal(id) else if @margin(also: id) >= 0 { 204 } else { 409 }
      @decide(id, :approved, approve(id).status(), expected)
    }
    :withdraw(id) => {
      expected = @refusal(id) else 204
      @decide(id, :proposed, manager().delete("/maneuvers/{id}/approval").status(), expected)
    }
    :cancel(id) => {
      expected = if id > @maneuvers.size { 404 } else if @is_flown(id) { 409 } else { 204 }
      @decide(id, :canceled, manager().delete("/maneuvers/{id}").status(), expected)
    }
    :crash => {
      kill()
      start([])
    }
  }
}

fn Model.compare(self) {
  reply = manager().get("/propellant")
  left = (reply.int_at("left.low_mg"), reply.int_at("left.best_mg"), reply.int_at("left.high_mg"))
  expect left == @left()
  expect reply.int_at("used_mg") == @firings.sum(((_, firing)) => @used(firing).1)
  for thruster in 1..=2 {
    own = @firings.filter(((_, firing)) => firing.thruster == thruster)
    expect reply.int_at("thrusters.{thruster - 1}.used.best_mg")
      == own.sum(((_, firing)) => @used(firing).1)
  }

  expect manager().get("/budget").int_at("margin.pessimistic_mg") == @margin()
}

test "the server agrees with plain lists" (actions: Actions) {
  set_time_limit(5m)
  with_server(() => {
    _ = set_craft(dry, loaded, loaded_uncertainty, reserve)
    var model = Model {}
    for thruster in 1..=2 {
      _ = add_thruster("A{thruster}")
      model.act(:calibrate(Calibration { thruster, from: 0, flow: 1, exhaust: 2 }))
      model.act(:propose(Maneuver { thruster, day: 2, delta_v: 3, is_required: false }))
    }

    for action in actions {
      model.act(action)
      model.compare()
    }
  })
}
