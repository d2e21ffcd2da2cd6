# Notes

## What must always hold

These hold even when people act at the same moment.

1. An optional maneuver is approved only if the pessimistic estimate still covers it, every required
   maneuver, every other approved one, every allowance and the reserve. Changing an approved one's
   time or size is no way around that. A plan that's covered never dips into the reserve, if the tank
   holds at least the pessimistic estimate, and no burn or stretch of routine use takes more than its
   worst case.
2. An approval that names figures never commits others.
3. Nothing is charged twice. A completed firing replaces its maneuver's planned cost, a routine firing
   within its allowance replaces what was set aside for it, and a firing that's entered again is
   refused.
4. Every firing is accounted for, in whole milligrams, with each part of it at the calibration in
   force during that part, and the thrusters' use adds up exactly to the total.
5. If every figure that was entered is within its uncertainty, the tank holds no less than the
   pessimistic estimate. Whatever tank estimates are entered, and whenever they were taken:
   - the pessimistic estimate is never more than the load and the firings allow, or than any tank
     estimate does;
   - the expected figure is within the range, and never more than the load and the firings allow;
   - adding an estimate never raises the pessimistic one, if any then disagrees.
6. The requests that are shown to fit can all be flown together, and none takes the place of a
   request of higher priority, unless the manager has approved it.
7. Entering firings never completes a required or approved maneuver for less than 90% of its expected
   cost.
8. Whatever is entered or logged, an allowance sets aside its full rate for the time that's still to
   come.
9. A change of plan alters only that maneuver's time and size, and the budget then has it once, at
   its new figures. A change that's refused alters nothing, and a maneuver that's been flown or
   canceled is never changed.
10. Only engineers and the manager enter measurements and allowances, and only the manager approves a
    maneuver or deletes an allowance.

## Other rules

README.md has the rest.

### Figures and times

- The service follows one craft, with one tank. Its dry mass is taken as exact.
- Every uncertainty is a hard bound, so a team that wants three sigma enters three sigma.
- Figures go below zero if the records or the plan use more than there is.
- A day is 86,400 s, and a leap second is read as the second after it.
- A deleted calibration, firing, tank estimate or allowance stays in the database, but no longer
  counts, even for overlaps or a quota, and isn't listed.

### Calibrations and firings

- A calibration is in force from its `effective_from` until the thruster's next one. Of two with the
  same time, the one entered last wins, which is how a wrong one is corrected.
- A calibration that's dated in the past reprices the firings that it covers any part of, and its
  impact includes that. A firing's `calibration_id` is the one in force when it began.
- The craft's figures have to be set before the first calibration or allowance, since each is saved
  with its impact. That never changes afterwards, and a deletion saves none.
- A firing or a new maneuver is refused if the thruster has no calibration in force at its time.
- A firing's parts are timed to the microsecond, added exactly and rounded once. Half a milligram goes
  up in its recorded use, and its bounds are rounded outward.
- A thruster's firing may begin as another ends, and so may its allowance.
- A firing has to have ended, and a tank estimate to have been taken, before it's entered.
- A firing may name a proposed, canceled or flown maneuver, however little it used, since it has
  happened anyway.
- A request is only refused as a `short_burn` if there's no other reason to refuse it. If it's short
  for several maneuvers, the message gives the one that's planned first.

### Tank estimates

- Where an estimate cuts a firing, each part goes by the calibrations in force during it, and is
  rounded as a firing is. What a record leaves now goes by its own use since, in which a firing is cut
  at most once. So rounding the parts never widens the range while the records agree.
- An estimate disagrees if it's outside the range that the records before it give for its time. One
  that only fits by the rounding of several parts disagrees too, if what it leaves now is outside the
  range that they alone would report.
- When an estimate disagrees, the range that later ones are compared with grows to cover both it and
  the other records, so deleting one that's listed can bring another to light. From then on, its low
  end isn't raised. Its high end, less the least use since, is the one that's reported.
- While the estimates all agree, the expected figure is the middle of the range at the latest, less
  the use since, and kept within the range.

### Prices and requests

- A maneuver is priced with the calibration in force at its time, or now if it's overdue. It's then
  charged until it's flown or canceled, and its mass still goes by what's set aside by its planned
  time.
- A pessimistic price is for the emptiest tank, and a lighter craft burns less. So it can be below the
  expected price, though it never leaves more, apart from the rounding of what's set aside.
- A required maneuver or an allowance is accepted whether or not it's affordable. If those together
  aren't covered, nothing fits.
- Priority 1 is the highest. Requests without one come last, and ties go to the earlier request.
- A request that doesn't fit is skipped, so a cheaper one below it may still fit.
- The manager may approve out of priority order, as long as rule 1 holds. Approved requests are then
  served before proposed ones, and are charged even if they no longer fit.
- Scientists share one quota, so one who makes 1,000 proposals keeps the others from making any until
  some are canceled.

### Approvals and changes of plan

- An approval is refused for the first of these that applies: 403, 400, 404, `required`, `closed`,
  `changed` and `unaffordable`. Its figures are compared as instants and sizes, even if it's already
  approved. Only a body of no bytes names none, so `{}` and `null` are 400.
- A change of plan is refused for the first of these that applies: 400, 404, 403, `closed`,
  `not_calibrated` and `unaffordable`. Whoever proposed a maneuver that's since been flown or canceled
  gets `closed`, even if it had been approved.
- When an approved request is changed, its shares of the craft's mass are compared exactly, as its size
  over the lowest exhaust speed of the calibration that prices it. So one that's no longer covered may
  still be made cheaper, or sent as it is.
- A change of plan may be to a time in the past. The earlier figures aren't kept, and no impact is
  saved.

### Allowances

- An allowance's routine firings are its thruster's that name no maneuver, and begin at or after
  `logged_until` and before `ends_at`. They count as they now stand, in whatever order they came.
- By any time up to `ends_at`, an allowance sets aside the larger of its rate from `logged_until` less
  the recorded use of all its routine firings, and its rate from the end of the latest of them. The
  pessimistic outlook adds the uncertainty to the rate, and subtracts the same use. Each of those spans
  is timed to the microsecond, a backward one counts as nothing, and each amount is rounded up once.
- Routine firings are within their allowance if they used no more than its rate from `logged_until` to
  the end of the latest, or to `ends_at` if that's earlier. Any more is charged on top.
- Both margins are after all that's set aside, even for use that follows the last maneuver. A tank
  estimate frees none of it.
- `logged_until` may move either way within the allowance's span, but never to a future time, so an
  allowance that hasn't begun can't be logged.
- Once there are 100 allowances, even one that overlaps another is refused as over the `quota`.
