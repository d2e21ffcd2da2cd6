// Reads the firings and the tank estimates, in the form that the ledger takes them.
import sql { Row }
import server/db { Tx }
import server/row
import ./access
import ./calibrations
import ./craft { Craft }
import ./ledger { Ledger, Reading }
import ./spans { CutFiring, Span }
import ./units { Amount, Mass }

// All of the recorded use, and the tank estimates in order of time.
pub data History { used: Amount, readings: List<Reading> }

pub fn History.ledger(self, craft: Craft) -> Ledger {
  ledger.reconstruct(craft.loaded(), @used, @readings)
}

pub fn load(edit tx: Tx) -> History {
  measured = load_spans(edit tx)

  // It goes back from the present, so `used` is that of the firings that began after each estimate.
  var used = use_begun_since(edit tx, measured.last()?.measured_at), readings = List<Reading>()
  for span in reverse measured {
    readings.push(Reading {
      id: span.estimate_id,
      held: span.held,
      used_before: span.burned,
      used_since: used.plus(span.still_to_burn),
    })

    used = used.plus(span.begun)
  }

  readings.reverse()
  History { used, readings }
}

// The columns of an Amount, for the firings that a statement picks.
pub const total_use: Sql = """
  coalesce(sum(low_mg), 0)::bigint as low_mg,
  coalesce(sum(best_mg), 0)::bigint as best_mg,
  coalesce(sum(high_mg), 0)::bigint as high_mg
  """

// With no time, that's all of the use.
fn use_begun_since(edit tx: Tx, time: Moment?) -> Amount {
  row.required(tx.one<Amount>("""
    select {total_use} from {access.firings()}
    where started_at >= coalesce({time}::timestamptz, '-infinity')
    """))
}

// The database adds up the firings that no estimate cuts, and the rest are charged in parts.
fn load_spans(edit tx: Tx) -> List<Span> {
  checkpoints = load_checkpoints(edit tx)
  cut = tx.all<CutFiring>("""
    select thruster_id, started_at, ended_at, low_mg, best_mg, high_mg from {access.firings()}
    where id = any({checkpoints.flat_map(each => each.under_way)}) order by thruster_id, started_at
    """)

  var measured = checkpoints.map(each => Span(each.id, each.measured_at, each.held(), each.uncut))
  for own in cut.chunks_by(firing => firing.thruster_id) {
    (first, last) = (own[0], own[own.size - 1])
    rates = calibrations.rates(edit tx, first.thruster_id, first.started_at, last.ended_at)
    for firing in own { spans.charge(edit measured, firing, rates) }
  }

  measured
}

// A tank estimate, with the firings that began since the estimate before it.
data Checkpoint is Row {
  id: Int,
  measured_at: Moment,
  amount_mg: Mass,
  uncertainty_mg: Mass,
  uncut: Amount,         // the use of those that had ended
  under_way: List<Int>,  // the ids of the others
}

fn Checkpoint.held(self) -> Amount {
  claim result.is_around(@amount_mg, @uncertainty_mg)

  Amount.around(@amount_mg, @uncertainty_mg)
}

// Without `offset 0`, Postgres would work out `is_cut` again for each column.
fn load_checkpoints(edit tx: Tx) -> List<Checkpoint> {
  tx.all<Checkpoint>("""
    select id, measured_at, amount_mg, uncertainty_mg, totals.*
    from (
      select id, measured_at, amount_mg, uncertainty_mg,
        lag(measured_at, 1, '-infinity') over (order by measured_at, id) as since
      from {access.estimates()}) as taken,
    lateral (
      select coalesce(sum(low_mg) filter (where not is_cut), 0)::bigint as low_mg,
        coalesce(sum(best_mg) filter (where not is_cut), 0)::bigint as best_mg,
        coalesce(sum(high_mg) filter (where not is_cut), 0)::bigint as high_mg,
        coalesce(array_agg(begun.id) filter (where is_cut), '\{}') as under_way
      from (
        select firing.id, low_mg, best_mg, high_mg, ended_at > taken.measured_at as is_cut
        from {access.firings()}
        where started_at >= taken.since and started_at < taken.measured_at offset 0) as begun) as totals
    order by measured_at, id
    """)
}
