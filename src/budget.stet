// Sets the open maneuvers and the allowances against the propellant that's left.
import json { Json }
import server/db { Tx }
import ./allowances
import ./calibrations { Calibration }
import ./craft { Craft }
import ./history
import ./maneuvers { Maneuver }
import ./plan { Burn, Outlook, Plan, SetAside, Standing }
import ./rocket { Effort }
import ./routine { Routine }
import ./units { Amount, Time }

// A maneuver, with the calibration that prices it.
pub data Entry { maneuver: Maneuver, calibration: Calibration }

// Its size, at the lowest exhaust speed that it may be flown at.
pub fn Entry.worst_case(self) -> Effort {
  Effort { delta_v: @maneuver.delta_v_mm_per_s, exhaust: @calibration.lowest_exhaust() }
}

// The plan has only figures, and knows each entry by its position.
pub type Budget {
  pub readonly entries: List<Entry>,
  pub readonly routines: List<Routine>,
  pub readonly plan: Plan,
} where entries.size == plan.burns.size
  // Nothing is set aside for a maneuver that's been flown or canceled.
  claim every entry in @entries { entry.maneuver.status is not :flown | :canceled }

  // Every required or approved one is a commitment, and no proposal is.
  claim every at, entry in @entries {
    match @plan.burns[at].standing {
      :required => entry.maneuver.kind is :required
      :approved => entry.maneuver.kind is :optional and entry.maneuver.status is :approved
      :proposed => entry.maneuver.kind is :optional and entry.maneuver.status is :proposed
    }
  }

pub fn load(edit tx: Tx) -> Budget { load_at(edit tx, Clock.now()) }

pub fn load_at(edit tx: Tx, now: Moment) -> Budget {
  figures = craft.load(edit tx)
  entries = load_entries(edit tx, now)
  left = history.load(edit tx).ledger(figures).left
  Budget(figures, left, entries, allowances.routines(edit tx))
}

fn load_entries(edit tx: Tx, now: Moment) -> List<Entry> {
  open = tx.all<Maneuver>("select * from {maneuvers.open()} order by planned_at, id")

  // One that's overdue can't be flown before now, so an older calibration would be the wrong one.
  times = open.map(maneuver => (maneuver.thruster_id, Time(max(maneuver.planned_at, now))))
  in_force = calibrations.in_force(edit tx, times)
  List.filled_by(open.size, at => Entry { maneuver: open[at], calibration: in_force[at] })
}

fn Budget.new(figures: Craft, left: Amount, entries: [Entry], routines: [Routine]) -> Budget {
  claim result.plan.dry_mg == figures.dry_mass_mg and result.plan.reserve_mg == figures.reserve_mg
  claim result.plan.left == left

  // Each maneuver that's still to be flown is planned once.
  claim result.entries == entries.filter(each => each.maneuver.status is not :flown | :canceled)

  // Every allowance counts in full, and lightens each maneuver by what's due at its planned time.
  claim result.routines == routines
  claim every outlook: Outlook {
    result.plan.set_aside.mg(outlook)
      == routines.sum(each => each.due(outlook, each.allowance.ends_at))
  }

  claim every at, entry in result.entries {
    is_due(result.plan.burns[at].set_aside, routines, entry.maneuver.planned_at)
  }

  // A flown maneuver's firings have already been taken from `left`. `load` leaves those maneuvers
  // out too, but only to save reading them.
  open = entries.filter(each => each.maneuver.status is :proposed | :approved)
  Budget {
    entries: open,
    routines,
    plan: Plan {
      dry_mg: figures.dry_mass_mg,
      reserve_mg: figures.reserve_mg,
      left,
      burns: open.map(entry => entry.burn(routines)),
      set_aside: routine.total(routines.map(each => each.set_aside_in_all())),
    },
  }
}

spec fn is_due(set_aside: SetAside, routines: [Routine], by: Time) -> Bool {
  set_aside.expected_mg == routines.sum(each => each.due(:expected, by))
    and set_aside.pessimistic_mg == routines.sum(each => each.due(:pessimistic, by))
}

fn Entry.burn(self, routines: [Routine]) -> Burn {
  claim is_due(result.set_aside, routines, @maneuver.planned_at)

  delta_v = @maneuver.delta_v_mm_per_s
  Burn {
    standing: standing_of(@maneuver),
    expected: rocket.share_burned(delta_v, @calibration.exhaust_m_per_s),
    worst: rocket.share_burned(delta_v, @calibration.lowest_exhaust()),
    set_aside: routine.total(routines.map(each => each.set_aside(@maneuver.planned_at))),
  }
}

fn standing_of(maneuver: Maneuver) -> Standing {
  if maneuver.kind is :required { return :required }
  if maneuver.status is :approved { :approved } else { :proposed }
}

pub fn Budget.position(self, id: Int) -> Size {
  @entries.find_where(entry => entry.maneuver.id.value == id) else panic("it isn't open")
}

pub fn Budget.entry(self, id: Int) -> read Entry { @entries[@position(id)] }

// A required or approved maneuver, with its expected cost.
pub data Commitment { maneuver_id: Int, cost_mg: Int }

pub fn Budget.commitments(self) -> List<Commitment> {
  claim every at, entry in @entries {
    if entry.maneuver.kind is :required or entry.maneuver.status is :approved {
      any commitment in result { @is_commitment(at, commitment) }
    }
  }

  claim every commitment in result {
    any at in 0..@entries.size { @is_commitment(at, commitment) }
  }

  prices = @plan.prices(:expected, @plan.committed())
  var commitments = List<Commitment>()
  for at, entry in @entries {
    if @plan.burns[at].is_committed() {
      commitment = Commitment { maneuver_id: entry.maneuver.id.value, cost_mg: prices[at].cost_mg }
      prove @is_commitment(at, commitment)
      commitments.push(commitment)
    }
  }

  commitments
}

// Whether that's the maneuver at this position, and costs what the expected outlook spends on it.
spec fn Budget.is_commitment(self, at: Int, commitment: Commitment) -> Bool {
  maneuver = @entries.get(at)?.maneuver else return false
  flown = @plan.burns.map(burn => burn.standing is :required | :approved)
  (maneuver.kind is :required or maneuver.status is :approved)
    and commitment.maneuver_id == maneuver.id.value
    and commitment.cost_mg
      == @plan.left_after(:expected, flown, at) - @plan.left_after(:expected, flown, at + 1)
}

// What the allowances and the required and approved maneuvers leave above the reserve.
pub data Margin is Json { expected_mg: Int, pessimistic_mg: Int }

pub fn Budget.margin(self) -> Margin {
  committed = @plan.committed()
  Margin {
    expected_mg: @plan.margin(:expected, committed),
    pessimistic_mg: @plan.margin(:pessimistic, committed),
  }
}
