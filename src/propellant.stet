// How much propellant is left, worked out afresh from the records each time.
import json { Json }
import sql { Row }
import server/db { Tx }
import server/http { SignedIn }
import server/row
import server/verbs { Verbs }
import ./access
import ./calibrations
import ./craft { Craft }
import ./flow { Rate }
import ./ledger { Ledger, Reading }
import ./units { Amount, Mass }

pub fn add_routes(edit router: http.Router<Text>) { router.query("GET /propellant", show) }

data ThrusterUse is Json, Row { thruster_id: Int, name: Text, firings: Int, used: Amount }

data Report is Json {
  left: Amount,
  uncertainty_mg: Int,
  used_mg: Int,
  thrusters: List<ThrusterUse>,
  disagreeing_estimates: List<Int>,
}

fn show(_: SignedIn<Text>, edit tx: Tx) -> Report {
  figures = craft.load(edit tx)
  thrusters = tx.all<ThrusterUse>("""
    select thruster.id as thruster_id, name, count(firing.id) as firings, {total_use}
    from {access.thrusters()} left join {access.firings()} on firing.thruster_id = thruster.id
    group by thruster.id, name order by thruster.id
    """)

  report(figures, load_history(edit tx), thrusters)
}

fn report(figures: Craft, history: History, take thrusters: List<ThrusterUse>) -> Report {
  // One statement adds up the firings by thruster, and others by when they began. So this fails if
  // either has left a firing out, or counted it twice.
  require thrusters.sum(thruster => thruster.used.best_mg) == history.used.best_mg
  require thrusters.sum(thruster => thruster.used.high_mg) == history.used.high_mg

  // Use sums exactly across thrusters, and with what's left makes the load until there's an
  // estimate.
  claim result.thrusters == thrusters
  claim result.used_mg == result.thrusters.sum(thruster => thruster.used.best_mg)
  claim if history.readings.is_empty() { result.left.best_mg + result.used_mg == figures.loaded_mg }

  Ledger { left, disagreeing } =
    ledger.reconstruct(figures.loaded(), history.used, history.readings)
  Report {
    left,
    uncertainty_mg: max(left.best_mg - left.low_mg, left.high_mg - left.best_mg),
    used_mg: thrusters.sum(thruster => thruster.used.best_mg),
    thrusters,
    disagreeing_estimates: disagreeing,
  }
}

// The columns of an Amount, for the firings that a statement picks.
const total_use: Sql = """
  coalesce(sum(low_mg), 0)::bigint as low_mg,
  coalesce(sum(best_mg), 0)::bigint as best_mg,
  coalesce(sum(high_mg), 0)::bigint as high_mg
  """

pub fn reconstruct(edit tx: Tx, figures: Craft) -> Ledger {
  history = load_history(edit tx)
  ledger.reconstruct(figures.loaded(), history.used, history.readings)
}

// All of the recorded use, and the tank estimates in order of time.
data History { used: Amount, readings: List<Reading> }

// A tank estimate, with the recorded use of the firings that began since the estimate before it.
data Checkpoint is Row {
  id: Int,
  measured_at: Moment,
  amount_mg: Mass,
  uncertainty_mg: Mass,
  begun: Amount,
  under_way: List<Int>,  // the ids of those that hadn't ended
}

fn load_checkpoints(edit tx: Tx) -> List<Checkpoint> {
  tx.all<Checkpoint>("""
    select id, measured_at, amount_mg, uncertainty_mg, begun.*
    from (
      select *, lag(measured_at, 1, '-infinity') over (order by measured_at, id) as since
      from {access.estimates()}) as taken,
    lateral (
      select {total_use},
        coalesce(array_agg(firing.id) filter (where ended_at > taken.measured_at), '\{}') as under_way
      from {access.firings()}
      where started_at >= taken.since and started_at < taken.measured_at) as begun
    order by measured_at, id
    """)
}

fn Checkpoint.held(self) -> Amount {
  claim result.best_mg == @amount_mg
  claim every truth: Int {
    (result.low_mg <= truth <= result.high_mg) == ((truth - @amount_mg).abs() <= @uncertainty_mg)
  }

  Amount {
    low_mg: @amount_mg - @uncertainty_mg,
    best_mg: @amount_mg,
    high_mg: @amount_mg + @uncertainty_mg,
  }
}

// A firing that was under way when a tank estimate was taken.
data CutFiring is Row { thruster_id: Int, started_at: Moment, ended_at: Moment, used: Amount }

fn load_history(edit tx: Tx) -> History {
  checkpoints = load_checkpoints(edit tx)
  var used = row.required(tx.one<Amount>("""
    select {total_use} from {access.firings()}
    where started_at >= coalesce({checkpoints.last()?.measured_at}::timestamptz, '-infinity')
    """))

  // At first, each firing counts in full at the time that it began.
  var readings = List<Reading>()
  for each in reverse checkpoints {
    readings.push(Reading {
      id: each.id,
      held: each.held(),
      used_before: each.begun,
      used_since: used,
    })

    used = used.plus(each.begun)
  }

  readings.reverse()
  cut = tx.all<CutFiring>("""
    select thruster_id, started_at, ended_at, low_mg, best_mg, high_mg from {access.firings()}
    where id = any({checkpoints.flat_map(each => each.under_way)}) order by thruster_id, started_at
    """)
  times = checkpoints.map(each => each.measured_at)
  for own in cut.chunks_by(firing => firing.thruster_id) {
    (first, last) = (own[0], own[own.size - 1])
    rates = calibrations.rates(edit tx, first.thruster_id, first.started_at, last.ended_at)
    for firing in own { share_out(edit readings, times, firing, rates) }
  }

  History { used, readings }
}

// Gives each reading that was taken during the firing what it had burned by then, and leaves the
// rest to be charged after it. `times` says when each was taken.
fn share_out(edit readings: [Reading], times: [Moment], firing: CutFiring, rates: [Rate]) {
  first = times.partition_point(time => time <= firing.started_at)
  readings[first].used_before = readings[first].used_before.without(firing.used)

  var from = firing.started_at
  for at in first..readings.size {
    until = min(times[at], firing.ended_at)
    readings[at].used_before = readings[at].used_before.plus(part(rates, from, until))
    if until == firing.ended_at { return }

    readings[at].used_since = readings[at].used_since.plus(part(rates, until, firing.ended_at))
    from = until
  }
}

// Leaves out the later rates, since flow.used would go through them all.
fn part(rates: [Rate], from: Moment, until: Moment) -> Amount {
  flow.used(rates[..rates.partition_point(rate => rate.effective_from < until)], from, until)
}
