// How much the allowances set aside for routine use that hasn't been entered yet.
import sql { Row }
import ./allowances { Allowance }
import ./plan { SetAside }
import ./units { Time }

const us_per_day = 86_400_000_000

// An allowance, with the recorded use of its routine firings, and when the latest of them ended.
pub data Routine is Row { allowance: Allowance, used_mg: Size, last_ended_at: Time? }
  where last_ended_at is not none or used_mg == 0

pub fn Routine.set_aside(self, by: Time) -> SetAside {
  rate = @allowance.rate_mg_per_day
  SetAside {
    expected_mg: @at_rate(rate, by),
    pessimistic_mg: @at_rate(rate + @allowance.uncertainty_mg_per_day, by),
  }
}

pub fn Routine.set_aside_in_all(self) -> SetAside { @set_aside(@allowance.ends_at) }

// Firings replace what was set aside, but overspending never borrows from later days.
fn Routine.at_rate(self, mg_per_day: Int, by: Time) -> Int {
  until = Time(min(by, @allowance.ends_at))
  unspent_mg = accrued(mg_per_day, @allowance.logged_until, until) - @used_mg
  last_ended_at = @last_ended_at else return unspent_mg
  max(unspent_mg, accrued(mg_per_day, last_ended_at, until))
}

fn accrued(mg_per_day: Int, from: Time, until: Time) -> Int {
  span_us = max(until.micros() - from.micros(), 0)
  span_us.mul_div(mg_per_day, us_per_day, :ceiling) else panic("a microsecond takes under 1 mg")
}

pub fn total(parts: [SetAside]) -> SetAside {
  SetAside {
    expected_mg: parts.sum(part => part.expected_mg),
    pessimistic_mg: parts.sum(part => part.pessimistic_mg),
  }
}
