// How much propellant is left, worked out afresh from the records each time.
import json { Json }
import sql { Row }
import server/db { Tx }
import server/http { SignedIn }
import server/verbs { Verbs }
import ./access
import ./craft { Craft }
import ./history { History }
import ./ledger { Ledger }
import ./units { Amount }

pub fn add_routes(edit router: http.Router<Text>) { router.query("GET /propellant", show) }

data ThrusterUse is Json, Row { thruster_id: Int, name: Text, firings: Int, used: Amount }

data Report is Json {
  left: Amount,
  uncertainty_mg: Int,
  used_mg: Int,
  thrusters: List<ThrusterUse>,
  disagreeing_estimates: List<Int>,
}

fn show(_: SignedIn<Text>, edit tx: Tx) -> Report {
  figures = craft.load(edit tx)
  thrusters = tx.all<ThrusterUse>("""
    select thruster.id as thruster_id, name, count(firing.id) as firings, {history.total_use}
    from {access.thrusters()} left join {access.firings()} on firing.thruster_id = thruster.id
    group by thruster.id, name order by thruster.id
    """)

  report(figures, history.load(edit tx), thrusters)
}

fn report(figures: Craft, recorded: History, take thrusters: List<ThrusterUse>) -> Report {
  // One statement adds up the firings by thruster, and others by when they began. So this fails if
  // either has left a firing out, or counted it twice.
  require thrusters.sum(thruster => thruster.used.best_mg) == recorded.used.best_mg
  require thrusters.sum(thruster => thruster.used.high_mg) == recorded.used.high_mg

  // Use sums exactly across thrusters, and with what's left makes the load until there's an
  // estimate.
  claim result.thrusters == thrusters
  claim result.used_mg == result.thrusters.sum(thruster => thruster.used.best_mg)
  claim if recorded.readings.is_empty() {
    result.left.best_mg + result.used_mg == figures.loaded_mg
  }

  Ledger { left, disagreeing } = recorded.ledger(figures)
  Report {
    left,
    uncertainty_mg: max(left.best_mg - left.low_mg, left.high_mg - left.best_mg),
    used_mg: thrusters.sum(thruster => thruster.used.best_mg),
    thrusters,
    disagreeing_estimates: disagreeing,
  }
}
