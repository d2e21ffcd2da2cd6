// Shows the budget: the margin, each maneuver's prices, and which of them fit.
import format { Flat }
import json { Json }
import server/db { Tx }
import server/http { SignedIn }
import server/verbs { Verbs }
import ./allowances { Allowance }
import ./budget { Margin }
import ./maneuvers { Maneuver }
import ./plan { Price, SetAside }
import ./ranking
import ./units { Amount }

pub fn add_routes(edit router: http.Router<Text>) { router.query("GET /budget", show) }

data Line is Json { maneuver: Flat<Maneuver>, expected: Price, pessimistic: Price, fits: Bool }
data AllowanceLine is Json { allowance: Flat<Allowance>, set_aside: Flat<SetAside> }

data Report is Json {
  left: Amount,
  reserve_mg: Int,
  margin: Margin,
  required: List<Line>,  // in order of time
  requests: List<Line>,  // in order of priority
  allowances: List<AllowanceLine>,
}

fn show(_: SignedIn<Text>, edit tx: Tx) -> Report {
  loaded = budget.load(edit tx)
  (committed, by_priority) = (loaded.plan.committed(), ranking.by_priority(loaded))
  expected = loaded.plan.prices(:expected, committed)
  pessimistic = loaded.plan.prices(:pessimistic, committed)
  fits = loaded.plan.fitting(by_priority)
  lines = List.filled_by(loaded.entries.size, at => Line {
    maneuver: Flat(loaded.entries[at].maneuver),
    expected: expected[at],
    pessimistic: pessimistic[at],
    fits: fits[at],
  })

  Report {
    left: loaded.plan.left,
    reserve_mg: loaded.plan.reserve_mg,
    margin: loaded.margin(),
    required: lines.filter(line => line.maneuver.value.kind is :required),
    requests: by_priority.map(at => lines[at]),
    allowances: loaded.routines.map(each => AllowanceLine {
      allowance: Flat(each.allowance),
      set_aside: Flat(each.set_aside_in_all()),
    }),
  }
}
