// How much propellant is left, worked out afresh from the records each time.
import json { Json }
import sql { Row }
import server/db { Tx }
import server/http { SignedIn }
import server/row
import server/verbs { Verbs }
import ./access
import ./craft { Craft }
import ./ledger { Event, Ledger }
import ./units { Amount }

pub fn add_routes(edit router: http.Router<Text>) { router.query("GET /propellant", show) }

data ThrusterUse is Json, Row { thruster_id: Int, name: Text, firings: Int, used: Amount }

data Report is Json {
  left: Amount,
  uncertainty_mg: Int,
  used_mg: Int,
  thrusters: List<ThrusterUse>,
}

fn show(_: SignedIn<Text>, edit tx: Tx) -> Report {
  left = reconstruct(edit tx, craft.load(edit tx)).left
  thrusters = tx.all<ThrusterUse>("""
    select thruster.id as thruster_id, name, count(firing.id) as firings, {total_use}
    from {access.thrusters()} left join {access.firings()} on firing.thruster_id = thruster.id
    group by thruster.id, name order by thruster.id
    """)

  Report {
    left,
    uncertainty_mg: max(left.best_mg - left.low_mg, left.high_mg - left.best_mg),
    used_mg: thrusters.sum(thruster => thruster.used.best_mg),
    thrusters,
  }
}

// The columns of an Amount, for the firings that a statement picks.
const total_use: Sql = """
  coalesce(sum(low_mg), 0)::bigint as low_mg,
  coalesce(sum(best_mg), 0)::bigint as best_mg,
  coalesce(sum(high_mg), 0)::bigint as high_mg
  """

pub fn reconstruct(edit tx: Tx, figures: Craft) -> Ledger {
  used = row.required(tx.one<Amount>("select {total_use} from {access.firings()}"))
  ledger.reconstruct(figures.loaded(), [Event.used(used)])
}
