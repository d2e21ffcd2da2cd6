# Propellant Left for Science

A space probe has no fuel gauge. This HTTP service works out how much propellant it has left from its thruster firings, and which of the scientists' proposed maneuvers it can still afford.

Engineers enter the firings, each thruster's calibrations, and any independent estimates of what the tank held. Scientists propose maneuvers. The mission manager can approve one only if, even in the worst case, there's enough for it, everything that's already required or approved, and a reserve.

## Running it

You need Postgres 14 or later, with an empty database. This builds the service and starts it:

    stet build
    export ADMIN_TOKEN=$(openssl rand -hex 16)
    DATABASE_URL=postgres://localhost/propellant tmp/main &

To try it without a database of your own, start it with `kit/bin/with-database tmp/main &` instead. It serves http://127.0.0.1:8080, unless HOST or PORT is set. ADMIN_TOKEN signs in the first manager.

To upgrade, stop every old copy first. The new build brings the stored firings' figures up to date as it starts. A build from before calibrations could be deleted won't start after that, since it would go on using them.

## An example

Here the first manager does everyone's job. Paste the commands into bash, in the shell that has ADMIN_TOKEN. The replies are shortened. Masses are in milligrams, so 1000000 is a kilogram.

    api() {
      curl -s -w '\n' --retry 5 --retry-connrefused "127.0.0.1:8080$1" \
        -H "Authorization: Bearer $ADMIN_TOKEN" "${@:2}"
    }

### What's left?

The craft weighs 900 kg empty, was loaded with 100 ± 0.5 kg, and has to keep 10 kg in reserve. Its thruster burns 2 g a second, and has fired for 9,000 s. A month later, the tank's pressure suggested 83 ± 1.5 kg.

    api /craft -X PUT --json '{"dry_mass_mg": 900000000, "loaded_mg": 100000000,
      "loaded_uncertainty_mg": 500000, "reserve_mg": 10000000}'
    api /thrusters --json '{"name": "main"}'
    api /calibrations --json '{"thruster_id": 1, "effective_from": "2026-01-01T00:00:00Z",
      "flow_ug_per_s": 2000000, "flow_uncertainty_ug_per_s": 40000,
      "exhaust_m_per_s": 2200, "exhaust_uncertainty_m_per_s": 30}'
    api /firings --json '{"firings": [
      {"thruster_id": 1, "started_at": "2026-03-01T12:00:00Z", "duration_ms": 9000000}]}'
    api /estimates --json '{"measured_at": "2026-04-01T00:00:00Z", "amount_mg": 83000000,
      "uncertainty_mg": 1500000, "method": "pressure and temperature"}'
    api /propellant

```json
{"left": {"low_mg": 81500000, "best_mg": 82180000, "high_mg": 82860000},
 "uncertainty_mg": 680000, "used_mg": 18000000, "disagreeing_estimates": []}
```

The firing used 18 kg, and the tank now holds between 81.5 and 82.86 kg. The middle figure, 82.18 kg, is the *expected* one. The low end is the *pessimistic estimate*, for which every uncertainty goes against the craft at once. Approvals go by that.

### Which requests fit?

The mission requires a disposal burn, and there are requests for two optional maneuvers.

    api /maneuvers --json '{"name": "disposal", "kind": "required", "thruster_id": 1,
      "planned_at": "2031-01-01T00:00:00Z", "delta_v_mm_per_s": 100000}'
    api /maneuvers --json '{"name": "plume flyby", "thruster_id": 1,
      "planned_at": "2030-06-01T00:00:00Z", "delta_v_mm_per_s": 60000}'
    api /maneuvers --json '{"name": "ring crossing", "thruster_id": 1,
      "planned_at": "2030-09-01T00:00:00Z", "delta_v_mm_per_s": 40000}'
    api /budget

```json
{"margin": {"expected_mg": 28534902, "pessimistic_mg": 27295934},
 "required": [{"id": 1, "pessimistic": {"cost_mg": 44204066}, "fits": true}],
 "requests": [{"id": 2, "pessimistic": {"cost_mg": 26766500}, "fits": true},
              {"id": 3, "pessimistic": {"cost_mg": 17926438}, "fits": false}]}
```

The required and approved maneuvers are the *commitments*, and the *margin* is what they leave above the reserve. Here the pessimistic margin is 27.3 kg, which is 81.5 kg less 44.2 kg for the disposal and the 10 kg reserve. Maneuvers are *covered* if flying them all would leave that margin at zero or more.

The requests are listed in priority order, which is oldest first until the manager ranks them. A request *fits* if it's covered along with the commitments, and with the requests above it that fit. The flyby's 26.8 kg fits, and that leaves too little for the ring crossing.

The manager approves the flyby, at the time and size that they read. The ring crossing is then refused as `unaffordable`.

    api /maneuvers/2/approval -X PUT --json '{"planned_at": "2030-06-01T00:00:00Z",
      "delta_v_mm_per_s": 60000}'
    api /maneuvers/3/approval -X PUT

### What does a new calibration put at risk?

The thruster turns out to be weaker than was thought.

    api /calibrations --json '{"thruster_id": 1, "effective_from": "2026-06-01T00:00:00Z",
      "flow_ug_per_s": 2000000, "flow_uncertainty_ug_per_s": 40000,
      "exhaust_m_per_s": 2000, "exhaust_uncertainty_m_per_s": 30}'

```json
{"id": 2, "impact": {"put_at_risk": [2], "margin_before_mg": 1734924, "margin_after_mg": -5064439}}
```

A calibration's *impact* is what it did to the budget when it was entered, and `put_at_risk` lists the maneuvers that fitted just before and don't just after. Here the pessimistic margin fell from 1.7 kg to -5.1 kg, so the flyby no longer fits. It stays approved, since its commands may already be on the craft. Nothing more can be approved until the commitments are covered again, so the manager should withdraw that approval or make the flyby smaller.

## Routes

Anyone who's signed in may read everything. An engineer may do all that a scientist may, and a manager all that an engineer may.

| Route | Who | What it does |
|-|-|-|
| `GET /propellant` | anyone | Shows what's left, its uncertainty, each thruster's use, and the tank estimates that disagree. `left.low_mg` is the pessimistic estimate |
| `GET /budget` | anyone | Shows the margin, the required maneuvers, and the requests in priority order, each with its prices and whether it `fits`. Its `allowances` say what each sets aside |
| `GET /craft`, `/thrusters`, `/calibrations`, `/firings`, `/estimates`, `/maneuvers`, `/maneuvers/:id` | anyone | Shows the records. Each calibration has its `impact`. A long list has a `next`, to send as `?after=` |
| `GET /allowances` | anyone | Lists the allowances for routine use, by `starts_at`, each with its `impact` |
| `POST /maneuvers` | scientist | Proposes one. Only a manager may give the `kind` "required" |
| `PUT /maneuvers/:id/plan` | scientist | Takes `planned_at` and `delta_v_mm_per_s`, to move or resize their own proposal. A manager may change any that's still to be flown |
| `DELETE /maneuvers/:id` | scientist | Cancels their own proposal. A manager may cancel any that hasn't been flown |
| `POST /thrusters`, `/calibrations`, `/estimates`, `/allowances` | engineer | Adds one |
| `POST /firings` | engineer | Records up to 1,000, or none if one is refused. A firing's `maneuver_id` says which maneuver it completed. If it used too little for that, the refusal is 409, with the `code` "short_burn" |
| `DELETE /firings/:id`, `/estimates/:id` | engineer | Takes back a mistake |
| `DELETE /calibrations/:id` | engineer | Takes back one that's dated in the future. It's 409 "in_use" if its time has come, or its thruster has no other dated at or before it. Approvals don't lapse, so look at the budget afterwards |
| `PUT /allowances/:id/logged` | engineer | Takes `{"until": time}`, to say that all earlier firings have been entered |
| `DELETE /allowances/:id` | manager | Stops it counting or being listed |
| `PUT /craft` | manager | Sets the dry mass, the load and the reserve |
| `PUT /maneuvers/:id/priority` | manager | Takes `{"priority": 1}` |
| `PUT`, `DELETE /maneuvers/:id/approval` | manager | Approves, or withdraws that. Send the `planned_at` and `delta_v_mm_per_s` that you read, and it's 409 "changed" if they aren't the maneuver's. With no body, it approves whatever they now are. One that isn't covered is 409 "unaffordable" |
| `POST /accounts`, `/accounts/:id/token` | manager | Adds `{"name": "ann", "role": "scientist"}`, and gives them a token in place of their last. The first manager's is only replaced by changing ADMIN_TOKEN |

Calibrations and firings can be filtered by `?thruster_id=`, firings by `?maneuver_id=`, and maneuvers by `?status=`. A change that's sent again with the same Idempotency-Key header is made once. NOTES.md has the finer rules, such as how figures are rounded and ties are settled.

## Tank estimates

An estimate narrows the range of what's left, if it agrees with the records before it. One that's taken during a firing includes what that had burned by then, and only the rest is charged after it.

`GET /propellant` lists the estimates that disagree. Nothing says which record is wrong, so while any is listed, the load and every estimate are each taken alone. The pessimistic figure is the lowest of their low ends, and the expected figure the lowest of their amounts, each less the use since.

**A loose estimate may then set the figures, until the disagreement is cleared,** even if it isn't listed itself. One of 50 ± 50 kg takes the pessimistic figure to zero, less the use since. To clear the disagreement, delete the estimate that's wrong, or correct the other records.

## Routine use

An *allowance* sets propellant aside for what a thruster spends every day. That comes out of the margin, so it has to be covered just as a required maneuver does. A new allowance has an impact, as a calibration has. To go on with the example:

    api /allowances --json '{"name": "attitude control", "thruster_id": 1,
      "starts_at": "2026-07-01T00:00:00Z", "ends_at": "2030-07-01T00:00:00Z",
      "rate_mg_per_day": 5000, "uncertainty_mg_per_day": 1000}'
    api /budget  # It sets aside 7,305,000 mg, or 8,766,000 at worst.

    # A firing that names no maneuver is routine. This one's 120,000 mg come out of the allowance.
    api /firings --json '{"firings": [
      {"thruster_id": 1, "started_at": "2026-08-30T12:00:00Z", "duration_ms": 60000}]}'
    api /budget  # It sets aside 7,185,000 mg, or 8,646,000 at worst.

    # There were no others before September, so this frees the rest of July and August.
    api /allowances/1/logged -X PUT --json '{"until": "2026-09-01T00:00:00Z"}'
    api /budget  # It sets aside 6,995,000 mg, or 8,394,000 at worst.

**That time, `logged_until`, is taken on trust.** Nothing checks that the earlier firings have all been entered. If some are missing, the budget shows more than there is, until they're entered or it's moved back. Time passing frees nothing, since telemetry comes late, so even an allowance that's over counts until it's logged.

## Changing a maneuver

A maneuver can be moved or resized where it stands, and keeps its id, its status and its place in the queue. To go on with the flyby, which is approved but no longer fits:

    api /maneuvers/2/plan -X PUT --json '{"planned_at": "2030-07-01T00:00:00Z",
      "delta_v_mm_per_s": 30000}'
    api /budget  # It fits again.

    # This is refused as "unaffordable", and changes nothing.
    api /maneuvers/2/plan -X PUT --json '{"planned_at": "2030-07-01T00:00:00Z",
      "delta_v_mm_per_s": 60000}'

**An approved request can't outgrow the budget,** but for the first of the limits below. Its change is refused if it leaves the pessimistic margin below zero, and either lowers that margin or raises the share of the craft's mass that the request burns at worst, by its size or by its calibration. To make such a change, withdraw the approval first. A proposal or a required maneuver may be made any size, even if approved requests then don't fit.

A flown or canceled maneuver is 409 "closed", and a time at which its thruster has no calibration is 409 "not_calibrated". `GET /maneuvers` is paged by time, so one that's moved between two pages can be missed, or listed twice.

## Completing a maneuver

A maneuver is flown once a firing names it, and nothing is then set aside for it. So if it's required or approved, the firings that name it have to come in one request, and their recorded use has to be at least 90% of the expected cost that `GET /budget` shows just before. Firings on any thruster count, and the rule binds the manager too. A refusal gives the maneuver, the use and the least that would do, and records nothing.

After an aborted burn, the manager plans the rest as a new maneuver and cancels the original. The firing may then name the original, however little it used. Its use isn't charged until it's entered.

## Limits, and what to do about them

- **An approved request can grow past a mistyped calibration.** If one is entered as far too weak, a request that it prices can be moved to a sound one and made much larger, since it then burns a smaller share. It stays approved without cover, because the service can't know that a calibration is mistyped. Correct or delete the mistake before you change any plan. Then read `GET /budget`, and withdraw any approval that doesn't fit.
- **A full burn can be refused as a `short_burn`.** That happens if it takes over 1,000 pulses, and the 1,000 that one request can hold fall short. It also happens if it's entered after a much weaker calibration has begun, since an overdue maneuver is priced at today's. In either case, the manager cancels the maneuver, and the firings can then name it, in as many requests as they need. Approve nothing until they're all in. Don't get round it by leaving out `maneuver_id`, or the burn is charged twice.
- **An aborted burn that names no maneuver can be absorbed by an allowance.** It counts as routine, so it may use up what was set aside and leave the margin as it was. Have it name the canceled maneuver. If it's already been entered without that, delete it and enter it again.
- **A maneuver can be flown for less than its cost.** Up to a tenth of it may go unflown, so plan any rest as a new maneuver. The 90% is also only checked on entry, so a maneuver stays flown while any firing names it, even if the others are deleted or a calibration lowers their use. To have it planned again, delete them all.
- **A coming calibration's impact leaves out overdue maneuvers.** Those are priced at the calibration in force now, so the margin can fall without warning when the new one begins. Move each overdue maneuver to the time that it will really be flown, or read the budget again once the calibration has begun.
- **A required maneuver's growth saves no impact.** It may leave approved requests uncovered, and the reply doesn't say so. Read `GET /budget` after such a change, and look for requests that no longer fit.
- **An estimate that only just agrees makes the figure look exact.** With a load of 100 ± 1 kg, an estimate of 90 ± 9 kg gives just 99 kg, with an uncertainty of 0, and isn't listed. A milligram less would be listed, and make the pessimistic figure 81 kg. If `uncertainty_mg` is far below any record's own, check the records. Delete a doubtful estimate, or enter it again with a wider uncertainty.
- **Tiny pulses can be recorded as nothing.** Each firing's use is rounded to the nearest milligram, so 1,000 pulses of 0.4 mg add nothing to `used_mg`. The bounds still hold, so go by `left.low_mg`. To have such pulses counted, enter a train of them as one firing of their total duration.
- **No route lists or removes accounts, or changes a role.** Keep your own list of the ids that `POST /accounts` returns, or read the database's `account` table, which also has those that other managers added. To shut someone out, give their account a new token and discard it. To change their role, do that and add a new account.
- **A repeat with an Idempotency-Key gets its first reply,** even if the record has since been deleted. It's told 201, and nothing is saved. To enter a deleted record again, use a new key, so don't make keys from what you send.

## Size and speed

These quotas apply, and src/units.stet has each figure's range.

| Record | At most |
|-|-|
| Thrusters | 100 |
| Allowances | 100 |
| Tank estimates | 20,000 |
| Open maneuvers | 1,000 required and 1,000 optional |

With the quotas full and 200,000 firings, reading the budget takes up to a second or two. Adding an allowance or changing an approved request takes twice that. A calibration that reprices every firing takes about a minute. One that reprices few may still take five seconds, if it's dated before them all.

Changes to the records take turns, so a slow one keeps the others waiting, for up to two minutes. Each waiting change holds a database connection. If a dozen or more pile up, reading the budget has to wait too.

## What's proved

The compiler proves the rules below for every input. Each says what it leaves to tests, and all of them share three gaps:

- A proof can't see what a SQL statement does, so each rule is about the rows that were read.
- The range of what's left and the budget are proved separately. Handing that range to the budget, and putting either in a reply, are only tested.
- The maneuvers' order in time is only tested. So is the share of the craft's mass that each burns, both expected and at worst, which comes from its calibration and the rocket equation.

### What's left

- **Each microsecond of a firing is charged at the last calibration that had begun,** given its thruster's calibrations in order. The use of a firing, or of any part of one, is the nearest milligram to that sum, and its bounds are the closest that hold. That they're the right calibrations, in the right order, is checked by the database for a whole firing, and only tested for a part.
- **The use that's reported is exactly the sum of the thrusters' own.** Until there's a tank estimate, it and the expected propellant add up to the load. The firings themselves are added up in SQL, which is checked as it runs and tested.
- **With honest figures, the true amount is in the range.** That holds if every firing has been entered, and the load, the use and the tank estimates are within their uncertainties. No estimate is then said to disagree. While none disagrees, the range is inside the one that the load gives alone, and each that an estimate does. Working out the use before and since each estimate, including how a firing that was under way is shared between them, is only tested.
- **The pessimistic figure is never more than the load or any one estimate allows,** less the use since, whatever estimates are entered. While any disagrees, the pessimistic and the expected figure are exactly the lowest that those records give alone. So adding estimates never raises the pessimistic figure if any then disagrees, given that it doesn't change the use since the others, which is only tested. Which estimates are listed, and the high end while any is, are only tested.
- **The expected figure is within the range,** and never more than the load and the firings allow, whatever estimates are entered. Where it lies in the range while the estimates agree is only tested.

### The budget

- **An allowance sets aside just what NOTES.md says,** given the use of its routine firings and when the latest ended. It never sets aside less by a later time. The plan counts all of that, for every allowance that was read. Finding those firings and adding them up are only tested.
- **A routine firing is charged once.** If an allowance's firings have kept within its rate, their recorded use and what it still sets aside add up to what it would set aside without them.
- **Time to come keeps its rate.** An allowance sets aside its full rate for all the time that's after both `logged_until` and its latest routine firing. Each stretch of that time gets its own share, less under a milligram of rounding. The route never logs an allowance to a future time. That a new one is logged to its start, and that a firing can't end in the future, are only tested.
- **Each maneuver costs its share of the craft's mass, rounded up.** That mass is what's left after the maneuvers before it, and after what's set aside by its planned time. That `GET /budget` counts just the commitments among those earlier maneuvers is only tested.
- **A firing replaces its planned cost.** The budget plans each open maneuver that was read once, and none that's flown or canceled. If the next burn is flown and takes just its price from the tank, the plan leaves what it did before, and if it takes less, at least as much. That a maneuver reads as flown exactly when a firing names it, and burns that are flown out of order, are only tested.
- **A plan that's covered never dips into the reserve,** at any point. That holds if the tank has at least the pessimistic estimate, and no burn or stretch of routine use takes more than its worst case. A stretch's worst case is what the pessimistic outlook sets aside for it.
- **The requests that fit are covered all together,** with every required maneuver and allowance. While the commitments are covered they all fit, and a proposal fits exactly when it's covered along with them and the proposals of higher priority that fit. Once they aren't, no proposal fits, and the approved requests are served in the same way after the required ones. Every request is ranked once, by priority and then by age.

### Approvals and other changes

- **The check for approval passes exactly when the maneuver is covered,** along with every commitment, every allowance and the reserve. If it passes, the route goes on to approve the maneuver, and if not, the request fails.
- **No route skips that check.** The right to approve a maneuver is only given once the check has passed for it, on a budget that was loaded in the same transaction and since any other approval. Until then, that transaction has written nothing else that the budget depends on. That nothing approves without that right is checked on every write.
- **An approval that names figures never commits others.** If the request has a body, the route only gets the right to approve a maneuver that it found with just that time and size. That the right figures are accepted is only tested.
- **Changing an approved request is checked.** It only succeeds if it passes a check that compares two budgets, and no other maneuver is put to that check. If the commitments are covered in the first, it passes exactly when they are in the second. If they aren't, it passes exactly when the second has no shortfall, or one that's no larger while the request burns no larger a share. That these are the budgets without and with the change is only tested, as are finding the request's size and exhaust speed in each, and that a refusal changes nothing.
- **A flown or canceled maneuver isn't moved or resized.** Only `PUT /maneuvers/:id/plan` gets the right to change a time or a size, and never for a maneuver that it found flown or canceled. That it saves the figures that were sent, and that the budget then has the maneuver once at those figures, are only tested.
- **No short burn completes a maneuver.** Firings are refused as a short burn exactly when they name a commitment, and together use less than 90% of its expected cost. `POST /firings` checks that against the budget from before it saved any, unless the database says that they name no commitment. The database's answer, and that `GET /budget` shows the same cost, are only tested.
- **Changes take turns.** A change asks for its turn before it writes any of the mission's records, and reads none before that. That the database's lock then keeps the others out is only tested.

## What's checked as it runs

These aren't proved, but a request that would break one fails and changes nothing.

- At every commit, the database checks that each firing's use and bounds are those of the calibrations in force during it, and that it names the one in force when it began, unless it's been deleted. So a calibration can't be saved without repricing the firings that it covers any part of, and a deleted one prices none.
- It also checks that a firing's end matches its duration, and that a thruster's firings don't overlap.
- It checks that a thruster's allowances don't overlap either, and that each is logged to a time within its span.
- Each of the service's writes to a maneuver, other than an approval, is refused if it would approve an optional one. That doesn't bind someone who writes to the database directly.
- A change of plan only reaches that one maneuver, while it's still to be flown, and is refused if it would alter more than its time and size. The service's other writes are refused if they'd alter either.
- `GET /propellant` adds up the recorded and the worst-case use twice, by thruster and between estimates, and fails if the totals differ. The budget uses the second sum without comparing them.

## What's only tested

Everything else is only tested. That includes which maneuvers a calibration or an allowance puts at risk, which calibrations may be deleted, who may do what, and callers who act at the same time or retry.

- src/model.tests runs generated missions on the server and on plain lists, and compares the propellant and the whole budget after each step.
- src/propellant.tests follows a real tank, to see that the truth stays in the range.
- src/limits.tests shows most of the limits above, with their figures.
- test/largest.py races two copies of the built program, reprices while every kind of write goes on, and fills the quotas. slow/long_mission.sh does the same with 200,000 firings.

To check all of this but slow/long_mission.sh, run `stet prove --thorough`, and then `stet test --thorough --scripts`.
