// How much the allowances set aside for routine use that hasn't been entered yet.
import sql { Row }
import ./allowances { Allowance }
import ./plan { Outlook, SetAside }
import ./units { Time }

const us_per_day = 86_400_000_000

// An allowance, with the recorded use of its routine firings, and when the latest of them ended.
pub data Routine is Row { allowance: Allowance, used_mg: Size, last_ended_at: Time? }
  where if last_ended_at is some(last) { last > allowance.logged_until } else { used_mg == 0 }

pub spec fn Routine.rate(self, outlook: Outlook) -> Int {
  @allowance.rate_mg_per_day
    + if outlook is :pessimistic { @allowance.uncertainty_mg_per_day } else { 0 }
}

// The rate times the microseconds between two times, leaving out any after the allowance's end.
pub spec fn Routine.allowed(self, outlook: Outlook, from: Moment, until: Moment) -> Int {
  @rate(outlook) * max(min(until.micros(), @allowance.ends_at.micros()) - from.micros(), 0)
}

// That figure for a number of milligrams.
pub spec fn scaled(mg: Int) -> Int { mg * 86_400 * 1_000_000 }

// The milligrams that it has to set aside by a time.
pub spec fn Routine.due(self, outlook: Outlook, by: Time) -> Int {
  since_last = if @last_ended_at is some(ended_at) { @allowed(outlook, ended_at, by) } else { 0 }
  max(
    @allowed(outlook, @allowance.logged_until, by).ceil_div(scaled(1)) - @used_mg,
    since_last.ceil_div(scaled(1)),
  )
}

pub fn Routine.set_aside(self, by: Time) -> SetAside {
  claim result.expected_mg == @due(:expected, by)
  claim result.pessimistic_mg == @due(:pessimistic, by)

  rate = @allowance.rate_mg_per_day
  SetAside {
    expected_mg: @at_rate(rate, by),
    pessimistic_mg: @at_rate(rate + @allowance.uncertainty_mg_per_day, by),
  }
}

pub fn Routine.set_aside_in_all(self) -> SetAside { @set_aside(@allowance.ends_at) }

// Firings replace what was set aside, but overspending never borrows from later days.
fn Routine.at_rate(self, mg_per_day: Int, by: Time) -> Int {
  until = Time(min(by, @allowance.ends_at))
  unspent_mg = accrued(mg_per_day, @allowance.logged_until, until) - @used_mg
  last_ended_at = @last_ended_at else return unspent_mg
  max(unspent_mg, accrued(mg_per_day, last_ended_at, until))
}

fn accrued(mg_per_day: Int, from: Time, until: Time) -> Int {
  span_us = max(until.micros() - from.micros(), 0)
  span_us.mul_div(mg_per_day, us_per_day, :ceiling) else panic("a microsecond takes under 1 mg")
}

pub fn total(parts: [SetAside]) -> SetAside {
  SetAside {
    expected_mg: parts.sum(part => part.expected_mg),
    pessimistic_mg: parts.sum(part => part.pessimistic_mg),
  }
}

// ## Harms

// However much was fired, and wherever it's logged to, the time ahead keeps its whole rate. So does
// each stretch of it, but for the rounding at its start.
pub proof fn time_to_come_is_set_aside(
  routine: Routine,
  outlook: Outlook,
  from: Time,
  until: Time,
) {
  require routine.allowance.logged_until <= from <= until
  require if routine.last_ended_at is some(ended_at) { ended_at <= from }

  spec allowed = routine.allowed(outlook, from, until)
  claim scaled(routine.due(outlook, until)) >= allowed
  claim scaled(routine.due(outlook, until) - routine.due(outlook, from) + 1) > allowed
}

// Firings that have kept within the rate, and what's still set aside, come to just what would be
// set aside without them.
pub proof fn firings_are_charged_once(routine: Routine, outlook: Outlook, last: Time, by: Time) {
  require routine.last_ended_at == last, by >= last or by >= routine.allowance.ends_at
  require scaled(routine.used_mg) <= routine.allowed(outlook, routine.allowance.logged_until, last)

  spec unfired = Routine { ..routine, used_mg: 0, last_ended_at: none }
  claim routine.used_mg + routine.due(outlook, by) == unfired.due(outlook, by)
}

// No stretch of routine use puts propellant back.
pub proof fn set_aside_only_grows(routine: Routine, outlook: Outlook, earlier: Time, later: Time) {
  require earlier <= later
  claim 0 <= routine.due(outlook, earlier) <= routine.due(outlook, later)
}
