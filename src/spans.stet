// The tank estimates divide the mission into spans, and cut any firing that was under way.
import sql { Row }
import ./flow { Rate }
import ./units { Amount }

// The time up to a tank estimate, since the one before it or the load.
pub data Span {
  estimate_id: Int,
  measured_at: Moment,
  held: Amount,
  begun: Amount,          // the whole use of the firings that began in it
  burned: Amount,         // the use that fell within it
  still_to_burn: Amount,  // by the firings that were under way at its end
}

// `uncut` is the use of the firings that both began and ended in it.
pub fn Span.new(estimate_id: Int, measured_at: Moment, held: Amount, uncut: Amount) -> Span {
  nothing = Amount.around(0, 0)
  Span { estimate_id, measured_at, held, begun: uncut, burned: uncut, still_to_burn: nothing }
}

// A firing that was under way when a tank estimate was taken.
pub data CutFiring is Row { thruster_id: Int, started_at: Moment, ended_at: Moment, used: Amount }

// Adds the firing to the span that it began in, and each of its parts to the span that it fell in.
// The spans are in order of time.
pub fn charge(edit spans: [Span], firing: CutFiring, rates: [Rate]) {
  first = spans.partition_point(span => span.measured_at <= firing.started_at)
  spans[first].begun = spans[first].begun.plus(firing.used)

  var from = firing.started_at
  for edit span in spans[first..] {
    until = min(span.measured_at, firing.ended_at)
    span.burned = span.burned.plus(part(rates, from, until))
    if until == firing.ended_at { return }

    span.still_to_burn = span.still_to_burn.plus(part(rates, until, firing.ended_at))
    from = until
  }
}

// Leaves out the later rates, since flow.used would go through them all.
fn part(rates: [Rate], from: Moment, until: Moment) -> Amount {
  flow.used(rates[..rates.partition_point(rate => rate.effective_from < until)], from, until)
}
