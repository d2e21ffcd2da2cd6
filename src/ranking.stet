// The order in which requests are served.
import ./budget { Budget }
import ./maneuvers { Maneuver }

// The positions of the optional maneuvers, with the highest priority first.
pub fn by_priority(budget: Budget) -> List<Size> {
  claim result.all_distinct(at => at) and every at in result { at < budget.entries.size }
  claim every at, entry in budget.entries { result.has(at) == (entry.maneuver.kind is :optional) }
  claim every lower in 0..result.size {
    every higher in 0..lower {
      not outranks(budget.entries[result[lower]].maneuver, budget.entries[result[higher]].maneuver)
    }
  }

  positions = List.filled_by(budget.entries.size, at => Size(at))
  positions.filter(at => budget.entries[at].maneuver.kind is :optional).sorted_by(at => {
    maneuver = budget.entries[at].maneuver
    (maneuver.priority is none, maneuver.priority else 0, maneuver.id.value)
  })
}

// Priority 1 is the highest, a request without one comes last, and a tie goes to the earlier one.
spec fn outranks(a: Maneuver, b: Maneuver) -> Bool {
  if a.priority == b.priority { return a.id.value < b.id.value }
  priority = a.priority else return false
  other = b.priority else return true
  priority < other
}
