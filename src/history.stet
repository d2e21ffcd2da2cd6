// Reads the firings and the tank estimates, in the form that the ledger takes them.
import sql { Row }
import server/db { Tx }
import server/row
import ./access
import ./calibrations
import ./craft { Craft }
import ./flow { Rate }
import ./ledger { Ledger, Reading }
import ./units { Amount, Mass }

// The columns of an Amount, for the firings that a statement picks.
pub const total_use: Sql = """
  coalesce(sum(low_mg), 0)::bigint as low_mg,
  coalesce(sum(best_mg), 0)::bigint as best_mg,
  coalesce(sum(high_mg), 0)::bigint as high_mg
  """

// All of the recorded use, and the tank estimates in order of time.
pub data History { used: Amount, readings: List<Reading> }

pub fn History.ledger(self, craft: Craft) -> Ledger {
  ledger.reconstruct(craft.loaded(), @used, @readings)
}

// A tank estimate, with the recorded use of the firings that began since the estimate before it.
data Checkpoint is Row {
  id: Int,
  measured_at: Moment,
  amount_mg: Mass,
  uncertainty_mg: Mass,
  begun: Amount,
  under_way: List<Int>,  // the ids of those that hadn't ended
}

fn load_checkpoints(edit tx: Tx) -> List<Checkpoint> {
  tx.all<Checkpoint>("""
    select id, measured_at, amount_mg, uncertainty_mg, begun.*
    from (
      select *, lag(measured_at, 1, '-infinity') over (order by measured_at, id) as since
      from {access.estimates()}) as taken,
    lateral (
      select {total_use},
        coalesce(array_agg(firing.id) filter (where ended_at > taken.measured_at), '\{}') as under_way
      from {access.firings()}
      where started_at >= taken.since and started_at < taken.measured_at) as begun
    order by measured_at, id
    """)
}

fn Checkpoint.held(self) -> Amount {
  claim result.is_around(@amount_mg, @uncertainty_mg)

  Amount.around(@amount_mg, @uncertainty_mg)
}

// A firing that was under way when a tank estimate was taken.
data CutFiring is Row { thruster_id: Int, started_at: Moment, ended_at: Moment, used: Amount }

pub fn load(edit tx: Tx) -> History {
  checkpoints = load_checkpoints(edit tx)
  var used = row.required(tx.one<Amount>("""
    select {total_use} from {access.firings()}
    where started_at >= coalesce({checkpoints.last()?.measured_at}::timestamptz, '-infinity')
    """))

  // At first, each firing counts in full at the time that it began.
  var readings = List<Reading>()
  for each in reverse checkpoints {
    readings.push(Reading {
      id: each.id,
      held: each.held(),
      used_before: each.begun,
      used_since: used,
    })

    used = used.plus(each.begun)
  }

  readings.reverse()
  cut = tx.all<CutFiring>("""
    select thruster_id, started_at, ended_at, low_mg, best_mg, high_mg from {access.firings()}
    where id = any({checkpoints.flat_map(each => each.under_way)}) order by thruster_id, started_at
    """)
  times = checkpoints.map(each => each.measured_at)
  for own in cut.chunks_by(firing => firing.thruster_id) {
    (first, last) = (own[0], own[own.size - 1])
    rates = calibrations.rates(edit tx, first.thruster_id, first.started_at, last.ended_at)
    for firing in own { share_out(edit readings, times, firing, rates) }
  }

  History { used, readings }
}

// Gives each reading that was taken during the firing what it had burned by then, and leaves the
// rest to be charged after it. `times` says when each was taken.
fn share_out(edit readings: [Reading], times: [Moment], firing: CutFiring, rates: [Rate]) {
  first = times.partition_point(time => time <= firing.started_at)
  readings[first].used_before = readings[first].used_before.without(firing.used)

  var from = firing.started_at
  for at in first..readings.size {
    until = min(times[at], firing.ended_at)
    readings[at].used_before = readings[at].used_before.plus(part(rates, from, until))
    if until == firing.ended_at { return }

    readings[at].used_since = readings[at].used_since.plus(part(rates, until, firing.ended_at))
    from = until
  }
}

// Leaves out the later rates, since flow.used would go through them all.
fn part(rates: [Rate], from: Moment, until: Moment) -> Amount {
  flow.used(rates[..rates.partition_point(rate => rate.effective_from < until)], from, until)
}
