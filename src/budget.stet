// Sets the open maneuvers and the allowances against the propellant that's left.
import format { Flat }
import json { Json }
import sql { Row }
import server/db { Tx }
import server/http { SignedIn }
import server/verbs { Verbs }
import ./allowances { Allowance }
import ./calibrations { Calibration }
import ./craft { Craft }
import ./history
import ./maneuvers { Maneuver }
import ./plan { Burn, Outlook, Plan, Price, SetAside, Standing }
import ./rocket { Effort }
import ./routine { Routine }
import ./units { Amount, Time }

pub fn add_routes(edit router: http.Router<Text>) { router.query("GET /budget", show) }

// A maneuver, with the calibration that prices it.
data Entry { maneuver: Maneuver, calibration: Calibration }

// Its size, at the lowest exhaust speed that it may be flown at.
fn Entry.worst_case(self) -> Effort {
  Effort { delta_v: @maneuver.delta_v_mm_per_s, exhaust: @calibration.lowest_exhaust() }
}

// The plan has only figures, and knows each entry by its position.
pub type Budget { entries: List<Entry>, routines: List<Routine>, plan: Plan }
  where entries.size == plan.burns.size
  // Nothing is set aside for a maneuver that's been flown or canceled.
  claim every entry in @entries { entry.maneuver.status is not :flown | :canceled }

  // Every required or approved one is a commitment, and no proposal is.
  claim every at, entry in @entries {
    match @plan.burns[at].standing {
      :required => entry.maneuver.kind is :required
      :approved => entry.maneuver.kind is :optional and entry.maneuver.status is :approved
      :proposed => entry.maneuver.kind is :optional and entry.maneuver.status is :proposed
    }
  }

pub fn load(edit tx: Tx) -> Budget { load_at(edit tx, Clock.now()) }

pub fn load_at(edit tx: Tx, now: Moment) -> Budget {
  figures = craft.load(edit tx)
  entries = load_entries(edit tx, now)
  left = history.load(edit tx).ledger(figures).left
  Budget(figures, left, entries, allowances.routines(edit tx))
}

fn load_entries(edit tx: Tx, now: Moment) -> List<Entry> {
  open = tx.all<Maneuver>("select * from {maneuvers.open()} order by planned_at, id")

  // One that's overdue can't be flown before now, so an older calibration would be the wrong one.
  times = open.map(maneuver => (maneuver.thruster_id, Time(max(maneuver.planned_at, now))))
  in_force = calibrations.in_force(edit tx, times)
  List.filled_by(open.size, at => Entry { maneuver: open[at], calibration: in_force[at] })
}

fn Budget.new(figures: Craft, left: Amount, entries: [Entry], routines: [Routine]) -> Budget {
  claim result.plan.dry_mg == figures.dry_mass_mg and result.plan.reserve_mg == figures.reserve_mg
  claim result.plan.left == left

  // Each maneuver that's still to be flown is planned once.
  claim result.entries == entries.filter(each => each.maneuver.status is not :flown | :canceled)

  // Every allowance counts in full, and lightens each maneuver by what's due at its planned time.
  claim result.routines == routines
  claim every outlook: Outlook {
    result.plan.set_aside.mg(outlook)
      == routines.sum(each => each.due(outlook, each.allowance.ends_at))
  }

  claim every at, entry in result.entries {
    is_due(result.plan.burns[at].set_aside, routines, entry.maneuver.planned_at)
  }

  // A flown maneuver's firings have already been taken from `left`. `load` leaves those maneuvers
  // out too, but only to save reading them.
  open = entries.filter(each => each.maneuver.status is :proposed | :approved)
  Budget {
    entries: open,
    routines,
    plan: Plan {
      dry_mg: figures.dry_mass_mg,
      reserve_mg: figures.reserve_mg,
      left,
      burns: open.map(entry => entry.burn(routines)),
      set_aside: routine.total(routines.map(each => each.set_aside_in_all())),
    },
  }
}

spec fn is_due(set_aside: SetAside, routines: [Routine], by: Time) -> Bool {
  set_aside.expected_mg == routines.sum(each => each.due(:expected, by))
    and set_aside.pessimistic_mg == routines.sum(each => each.due(:pessimistic, by))
}

fn Entry.burn(self, routines: [Routine]) -> Burn {
  claim is_due(result.set_aside, routines, @maneuver.planned_at)

  delta_v = @maneuver.delta_v_mm_per_s
  Burn {
    standing: standing_of(@maneuver),
    expected: rocket.share_burned(delta_v, @calibration.exhaust_m_per_s),
    worst: rocket.share_burned(delta_v, @calibration.lowest_exhaust()),
    set_aside: routine.total(routines.map(each => each.set_aside(@maneuver.planned_at))),
  }
}

fn standing_of(maneuver: Maneuver) -> Standing {
  if maneuver.kind is :required { return :required }
  if maneuver.status is :approved { :approved } else { :proposed }
}

pub fn Budget.can_afford(self, id: Int) -> Bool {
  claim any at, entry in @entries {
    entry.maneuver.id.value == id and result == @plan.is_covered(@plan.committed_and(at))
  }

  @plan.can_approve(@position(id))
}

fn Budget.position(self, id: Int) -> Size {
  @entries.find_where(entry => entry.maneuver.id.value == id) else panic("it isn't open")
}

fn Budget.entry(self, id: Int) -> read Entry { @entries[@position(id)] }

// Whether an approval still stands after its maneuver has been changed. If the commitments weren't
// covered before, they needn't be now, but they mustn't be further from it. Nor may the maneuver
// burn more, which the margin doesn't show once the plan takes the whole craft.
pub fn keeps_approval(before: Budget, after: Budget, id: Int) -> Bool {
  spec has_grown = after.entry(id).worst_case().burns_more_than(before.entry(id).worst_case())
  claim result
    == (after.shortfall_mg() == 0
      or (after.shortfall_mg() <= before.shortfall_mg() and not has_grown))

  // No change takes the commitments from covered to uncovered.
  claim if before.plan.is_covered(before.plan.committed()) {
    result == after.plan.is_covered(after.plan.committed())
  }

  burns_more = after.entry(id).worst_case().burns_more_than(before.entry(id).worst_case())
  margin_mg = after.margin().pessimistic_mg
  margin_mg >= 0 or (margin_mg >= before.margin().pessimistic_mg and not burns_more)
}

// How much more the pessimistic estimate would have to leave, to cover the commitments.
spec fn Budget.shortfall_mg(self) -> Int {
  flown = @plan.burns.map(burn => burn.standing is :required | :approved)
  left_mg = @plan.left_after(:pessimistic, flown, @plan.burns.size)
  max(@plan.set_aside.pessimistic_mg + @plan.reserve_mg - left_mg, 0)
}

// A required or approved maneuver, with its expected cost.
pub data Commitment { maneuver_id: Int, cost_mg: Int }

pub fn Budget.commitments(self) -> List<Commitment> {
  claim every at, entry in @entries {
    if entry.maneuver.kind is :required or entry.maneuver.status is :approved {
      any commitment in result { @is_commitment(at, commitment) }
    }
  }

  claim every commitment in result {
    any at in 0..@entries.size { @is_commitment(at, commitment) }
  }

  prices = @plan.prices(:expected, @plan.committed())
  var commitments = List<Commitment>()
  for at, entry in @entries {
    if @plan.burns[at].is_committed() {
      commitment = Commitment { maneuver_id: entry.maneuver.id.value, cost_mg: prices[at].cost_mg }
      prove @is_commitment(at, commitment)
      commitments.push(commitment)
    }
  }

  commitments
}

// Whether that's the maneuver at this position, and costs what the expected outlook spends on it.
spec fn Budget.is_commitment(self, at: Int, commitment: Commitment) -> Bool {
  maneuver = @entries.get(at)?.maneuver else return false
  flown = @plan.burns.map(burn => burn.standing is :required | :approved)
  (maneuver.kind is :required or maneuver.status is :approved)
    and commitment.maneuver_id == maneuver.id.value
    and commitment.cost_mg
      == @plan.left_after(:expected, flown, at) - @plan.left_after(:expected, flown, at + 1)
}

// The positions of the optional maneuvers, with the highest priority first.
fn Budget.by_priority(self) -> List<Size> {
  claim result.all_distinct(at => at) and every at in result { at < @entries.size }
  claim every at, entry in @entries { result.has(at) == (entry.maneuver.kind is :optional) }
  claim every lower in 0..result.size {
    every higher in 0..lower {
      not outranks(@entries[result[lower]].maneuver, @entries[result[higher]].maneuver)
    }
  }

  positions = List.filled_by(@entries.size, at => Size(at))
  positions.filter(at => @entries[at].maneuver.kind is :optional).sorted_by(at => {
    maneuver = @entries[at].maneuver
    (maneuver.priority is none, maneuver.priority else 0, maneuver.id.value)
  })
}

// Priority 1 is the highest, a request without one comes last, and a tie goes to the earlier one.
spec fn outranks(a: Maneuver, b: Maneuver) -> Bool {
  if a.priority == b.priority { return a.id.value < b.id.value }
  priority = a.priority else return false
  other = b.priority else return true
  priority < other
}

// What the allowances and the required and approved maneuvers leave above the reserve.
pub data Margin is Json { expected_mg: Int, pessimistic_mg: Int }

pub fn Budget.margin(self) -> Margin {
  committed = @plan.committed()
  Margin {
    expected_mg: @plan.margin(:expected, committed),
    pessimistic_mg: @plan.margin(:pessimistic, committed),
  }
}

// What a change did to the budget. The margins are the pessimistic ones.
pub data Impact is Json, Row {
  put_at_risk: List<Int>,  // the maneuvers that fitted before it, and didn't after it
  margin_before_mg: Int,
  margin_after_mg: Int,
}

pub fn impact(before: Budget, after: Budget) -> Impact {
  still_fitting = Set.of(after.fitting_ids())
  Impact {
    put_at_risk: before.fitting_ids().filter(id => not still_fitting.has(id)),
    margin_before_mg: before.margin().pessimistic_mg,
    margin_after_mg: after.margin().pessimistic_mg,
  }
}

fn Budget.fitting_ids(self) -> List<Int> {
  var ids = List<Int>()
  for at, fits in @plan.fitting(@by_priority()) {
    if fits { ids.push(@entries[at].maneuver.id.value) }
  }

  ids
}

data Line is Json { maneuver: Flat<Maneuver>, expected: Price, pessimistic: Price, fits: Bool }
data AllowanceLine is Json { allowance: Flat<Allowance>, set_aside: Flat<SetAside> }

data Report is Json {
  left: Amount,
  reserve_mg: Int,
  margin: Margin,
  required: List<Line>,  // in order of time
  requests: List<Line>,  // in order of priority
  allowances: List<AllowanceLine>,
}

fn show(_: SignedIn<Text>, edit tx: Tx) -> Report {
  budget = load(edit tx)
  (committed, by_priority) = (budget.plan.committed(), budget.by_priority())
  expected = budget.plan.prices(:expected, committed)
  pessimistic = budget.plan.prices(:pessimistic, committed)
  fits = budget.plan.fitting(by_priority)
  lines = List.filled_by(budget.entries.size, at => Line {
    maneuver: Flat(budget.entries[at].maneuver),
    expected: expected[at],
    pessimistic: pessimistic[at],
    fits: fits[at],
  })

  Report {
    left: budget.plan.left,
    reserve_mg: budget.plan.reserve_mg,
    margin: budget.margin(),
    required: lines.filter(line => line.maneuver.value.kind is :required),
    requests: by_priority.map(at => lines[at]),
    allowances: budget.routines.map(each => AllowanceLine {
      allowance: Flat(each.allowance),
      set_aside: Flat(each.set_aside_in_all()),
    }),
  }
}
