// How much propellant is left, worked out afresh from the records each time.
import json { Json }
import sql { Row }
import server/db { Tx }
import server/http { SignedIn }
import server/row
import server/verbs { Verbs }
import ./access
import ./craft { Craft }
import ./ledger { Event, Ledger, Reading }
import ./units { Amount, Mass }

pub fn add_routes(edit router: http.Router<Text>) { router.query("GET /propellant", show) }

data ThrusterUse is Json, Row { thruster_id: Int, name: Text, firings: Int, used: Amount }

data Report is Json {
  left: Amount,
  uncertainty_mg: Int,
  used_mg: Int,
  thrusters: List<ThrusterUse>,
  disagreeing_estimates: List<Int>,
}

fn show(_: SignedIn<Text>, edit tx: Tx) -> Report {
  figures = craft.load(edit tx)
  thrusters = tx.all<ThrusterUse>("""
    select thruster.id as thruster_id, name, count(firing.id) as firings, {total_use}
    from {access.thrusters()} left join {access.firings()} on firing.thruster_id = thruster.id
    group by thruster.id, name order by thruster.id
    """)

  report(figures, load_events(edit tx), thrusters)
}

fn report(figures: Craft, events: [Event], take thrusters: List<ThrusterUse>) -> Report {
  // One statement adds up the firings by thruster, and others by when they ended. So this fails if
  // either has left a firing out, or counted it twice.
  require thrusters.sum(thruster => thruster.used.best_mg)
    == events.sum(event => event.use().best_mg)
  require thrusters.sum(thruster => thruster.used.high_mg)
    == events.sum(event => event.use().high_mg)

  // Use sums exactly across thrusters, and with what's left makes the load until there's an
  // estimate.
  claim result.thrusters == thrusters
  claim result.used_mg == result.thrusters.sum(thruster => thruster.used.best_mg)
  claim if events.all(event => event is :used(_)) {
    result.left.best_mg + result.used_mg == figures.loaded_mg
  }

  Ledger { left, disagreeing } = ledger.reconstruct(figures.loaded(), events)
  Report {
    left,
    uncertainty_mg: max(left.best_mg - left.low_mg, left.high_mg - left.best_mg),
    used_mg: thrusters.sum(thruster => thruster.used.best_mg),
    thrusters,
    disagreeing_estimates: disagreeing,
  }
}

// The columns of an Amount, for the firings that a statement picks.
const total_use: Sql = """
  coalesce(sum(low_mg), 0)::bigint as low_mg,
  coalesce(sum(best_mg), 0)::bigint as best_mg,
  coalesce(sum(high_mg), 0)::bigint as high_mg
  """

// A tank estimate, with the use of the firings that had ended since the estimate before it.
data Checkpoint is Row {
  id: Int,
  measured_at: Moment,
  amount_mg: Mass,
  uncertainty_mg: Mass,
  used_before: Amount,
  under_way_mg: Size,  // the most that the firings that were under way can have used
}

fn load_checkpoints(edit tx: Tx) -> List<Checkpoint> {
  tx.all<Checkpoint>("""
    select id, measured_at, amount_mg, uncertainty_mg, ended.*,
      (sum(begun.high_mg - ended.high_mg) over (order by measured_at, id))::bigint as under_way_mg
    from (
      select *, lag(measured_at, 1, '-infinity') over (order by measured_at, id) as since
      from {access.estimates()}) as taken,
    lateral (
      select {total_use} from {access.firings()}
      where started_at >= taken.since and started_at < taken.measured_at) as begun,
    lateral (
      select {total_use} from {access.firings()}
      where ended_at > taken.since and ended_at <= taken.measured_at) as ended
    order by measured_at, id
    """)
}

// A firing that was under way is charged in full after the reading. So the reading has to stand for
// what the tank held without it, which may be that much more.
fn Checkpoint.reading(self) -> Reading {
  claim every truth: Int {
    if (truth - @amount_mg).abs() <= @uncertainty_mg {
      result.low_mg <= truth and truth + @under_way_mg <= result.high_mg
    }
  }

  Reading {
    id: @id,
    low_mg: @amount_mg - @uncertainty_mg,
    high_mg: @amount_mg + @uncertainty_mg + @under_way_mg,
  }
}

pub fn reconstruct(edit tx: Tx, figures: Craft) -> Ledger {
  ledger.reconstruct(figures.loaded(), load_events(edit tx))
}

fn load_events(edit tx: Tx) -> List<Event> {
  checkpoints = load_checkpoints(edit tx)
  used_since = row.required(tx.one<Amount>("""
    select {total_use} from {access.firings()}
    where ended_at > coalesce({checkpoints.last()?.measured_at}::timestamptz, '-infinity')
    """))

  var events = List<Event>()
  for checkpoint in checkpoints {
    events.push(:used(checkpoint.used_before))
    events.push(:measured(checkpoint.reading()))
  }

  events.push(:used(used_since))
  events
}
