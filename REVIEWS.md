# Reviews

## 2027-01-08, at d0cc47a

One bug was found. All of this was seen in the built program, on Postgres.

### Bug: a tank estimate that's taken during a firing can be ignored without warning

**Input.** The dry mass is 900 kg, the load 100 ± 1 kg and the reserve 10 kg. Thruster 1 is calibrated from 2026-01-01 at 2,000,000 ± 0 µg/s and 2,200 ± 0 m/s. Then, with README.md's `api`:

    api /firings --json '{"firings": [
      {"thruster_id": 1, "started_at": "2026-03-01T12:00:00Z", "duration_ms": 10000000}]}'
    api /estimates --json '{"measured_at": "2026-03-01T12:00:01Z", "amount_mg": 85000000,
      "uncertainty_mg": 1000000, "method": "pvt"}'
    api /maneuvers --json '{"name": "m", "kind": "required", "thruster_id": 1,
      "planned_at": "2031-01-01T00:00:00Z", "delta_v_mm_per_s": 100000}'
    api /maneuvers --json '{"name": "m", "thruster_id": 1,
      "planned_at": "2030-01-01T00:00:00Z", "delta_v_mm_per_s": 55000}'
    api /propellant
    api /maneuvers/2/approval -X PUT

**The right answer.** The estimate says that the tank held at most 86 kg, one second into a 20 kg firing that had 19.998 kg still to burn. So it allows at most 66.002 kg now, and by rule 4 in NOTES.md the pessimistic figure is never more than any estimate allows. The other records put the tank at about 99 to 101 kg at that second, so the estimate should be listed as disagreeing. The two maneuvers and the reserve need about 76 kg, so the approval should be 409 `unaffordable`.

**What the program did.** `left.low_mg` is 79,000,000, as if there were no estimate, and `disagreeing_estimates` is empty. The approval is 204, with a pessimistic margin of 2,398,727. With the same estimate one second earlier, `left.low_mg` is 64,000,000, the estimate is listed, and the approval is refused.

It shows in two more ways, with the same firing and another estimate in place of that one:
- 81 ± 1 kg halfway through (13:23:20), when the records give 89 to 91 kg, allows at most 72 kg now. The program says 79 kg, and lists nothing.
- With a load of 100 ± 5 kg, 100 ± 0.1 kg at 12:00:01 confirms the records, which expect 80 kg, and allows at most 80.102 kg. It raises the expected figure to 82.45 kg.

### Gaps for the owner to decide

These follow the written rules, so they aren't counted as bugs, but each could hurt a user. The figures are for that craft, calibration and required maneuver, with no firing or estimate. The pessimistic margin is then 44.6 kg.

1. **The manager can approve figures that they never saw.** The budget showed a proposal of 1 m/s, costing 0.45 kg. Its scientist changed it to 100 m/s, and the manager's approval was 204, for 44.4 kg. Its earlier figures aren't kept.
2. **A required maneuver can stay flown with almost nothing charged.** An engineer deleted its 44.6 kg firing, while one of 1 ms also named it. It stayed flown, and the margin rose to 89.0 kg. Correcting a flow that was 100 times too high left it flown for 0.45 kg.
3. **Up to a tenth of a required maneuver can go unflown.** A burn of just 90% raised the margin by 4.4 kg. One of 30 kg was refused, so that use went uncharged, and an approval went through meanwhile.
4. **Growing a required maneuver uncovers approvals silently.** With 60 m/s approved, a change to 150 m/s was a bare 204, and the margin became -1.9 kg. Only `GET /budget` shows it.
5. **An approved request can grow while a required maneuver is far too large.** With that mistyped as 100 km/s, the margin can't fall further, so an approved 1 m/s was changed to 200 m/s. With the mistake undone, it was still approved, at a margin of -38.3 kg.
6. **Otherwise the manager can't grow an approved request past the budget,** though the ticket lets them change any. That's the open question in NOTES.md.
7. **`logged_until` is taken on trust.** An engineer logged a year of a 5 ± 1 g a day allowance with no firing entered, which freed 2.1 kg.
8. **One stray low estimate outweighs any number of good ones.** After 10 ± 1 kg, three of 100 ± 0.1 kg left the pessimistic figure at 9 kg. The stray one is listed.
9. **One scientist can fill the quota of requests,** and another's proposal is then refused.
10. **Paging can miss a maneuver.** The required one was moved earlier between two pages of `GET /maneuvers`, and was on neither.

### What else was tried, with nothing found

- 3,000 random steps of proposing, changing, approving, ranking and canceling, against a separate model with 50-digit arithmetic. They had tied times, overdue maneuvers, three calibrations and an allowance. Every price, margin, rank, `fits` and refusal matched exactly.
- Strangers, wrong tokens, a scientist and an engineer on 18 routes.
- Offsets, leap seconds, the year 9999, numbers at and past their limits, odd names and bad page cursors.
- Eight copies of a request at once, with and without an Idempotency-Key, and a key used again for another request or by another person.
- A change of plan racing an approval, a cancellation or a firing, 60 times.
- Killing the server. After a restart, the budget, a scientist's token and a repeated request's reply were the same.
- slow/long_mission.sh, which passed, and 2,000 calibrations of one thruster. Repricing 200,000 firings took about a minute, as README.md says.

## 2027-01-08, at ee85fb3

This review looked where the one above didn't: at estimates, firings, calibrations and allowances together, at upgrades, and at failures while busy. One more bug was found. All of this was seen in the built program, on Postgres. The code is the same, so the bug above is still open.

### Bug: a mistyped high estimate can raise the pessimistic figure, and get a refused maneuver approved

**Input.** The dry mass is 900 kg, the load 100 ± 5 kg and the reserve 10 kg. Thruster 1 is calibrated from 2026-01-01 at 2,000,000 ± 0 µg/s and 2,200 ± 0 m/s. There are no firings. Maneuver 1 is required, 100 m/s on 2031-01-01, and maneuver 2 is proposed, 85 m/s on 2030-01-01.

    api /estimates --json '{"measured_at": "2026-02-02T00:00:00Z", "amount_mg": 100000000,
      "uncertainty_mg": 1000000, "method": "pvt"}'
    api /estimates --json '{"measured_at": "2026-02-03T00:00:00Z", "amount_mg": 90000000,
      "uncertainty_mg": 6000000, "method": "pvt"}'
    api /propellant                   # low_mg is 84,000,000, and estimate 2 disagrees.
    api /maneuvers/2/approval -X PUT  # 409 unaffordable

    # An older estimate of 100 kg is entered with a zero too many.
    api /estimates --json '{"measured_at": "2026-02-01T00:00:00Z", "amount_mg": 1000000000,
      "uncertainty_mg": 1000000, "method": "pvt"}'
    api /propellant
    api /maneuvers/2/approval -X PUT

**The right answer.** The pessimistic figure stays at 84 kg, and the approval is refused again, as it is if that estimate is typed correctly or deleted. README.md says of the figure, under "What's proved", that "an estimate that's wholly above the range doesn't raise it". NOTES.md says that a low estimate holds up approvals. It does allow one disagreement to keep another off the list, but not a typing mistake to pay for a maneuver.

**What the program did.** `left.low_mg` rose from 84,000,000 to 95,000,000, and `disagreeing_estimates` became `[3]`. The approval was 204, with a pessimistic margin of 4,750,936.

An estimate that's dated before one that disagrees shows it in two more ways, with a load of 100 ± 1 kg:
- After 85 ± 10 kg on February 3, the pessimistic figure is 75 kg, and the approval is refused. Adding 94 ± 1 kg on February 1, which also disagrees, raises it to 93 kg, and the approval is 204. If the two have the same time, it's 75 or 93 kg by which was entered first.
- After 20 ± 1 kg on February 3, adding 1,000 ± 1 kg on February 1 raises the expected figure from 60 to 100 kg.

### Gaps for the owner to decide

These follow the written rules, but each could hurt a user. The figures are for the same mission with a load of 100 ± 1 kg, no estimates and just the required maneuver, which costs 44.4 kg.

11. **A calibration with the wrong date can't be taken back, and hides newer ones.** One was dated 2027-12-01 for 2026-12-01, and then entered correctly. A new one of 1,800 m/s from 2027-01-05 put nothing at risk, and 90 m/s in 2030 was approved with 6.3 kg to spare. At 1,800 m/s it's 11.1 kg short. Each new calibration has to be entered at the wrong date too.
12. **A maneuver of many pulses can't be completed.** 2,000 pulses that together used its whole cost were 400 as one request, and each half was 409 `short_burn`. The manager has to cancel or shrink it first.
13. **A full burn can be refused if it's entered late.** The maneuver was moved to 2026-03-01 and flown then, for exactly its price. Once there was a calibration of 1,900 m/s from 2026-04-01, that firing was a `short_burn`. Entered without the maneuver's id, it's charged twice, and the margin is -4.4 kg.
14. **An aborted burn can be paid for by an allowance.** README.md says that it can be entered at once if it names no maneuver, but it's then routine. With 5 ± 1 g a day on that thruster and a year unlogged, a burn of 1.8 kg left the margin unchanged, at 31.9 kg. Naming a canceled maneuver, it left 30.2 kg.
15. **A coming calibration doesn't show what it will do to overdue maneuvers.** With the required one and 90 m/s both overdue, one of 1,800 m/s that began two seconds later put nothing at risk, and the approval was 204. The margin then went from 6.3 to -11.1 kg with no request made, and no impact records it.
16. **An estimate that only just agrees makes the figure look exact.** 90 ± 9 kg gave 99 kg with an uncertainty of 0, and wasn't listed. With a milligram less it was listed, and the pessimistic figure was 81 kg.
17. **Very small pulses are recorded as nothing.** 5,000 of 0.4 mg had a recorded use of 0, and not 2,000 mg. The pessimistic figure does cover them.
18. **Nobody can see who has an account.** A second manager made another manager's account, named "admin". After their own token was replaced, they used that one to set the reserve to 0. No route lists or removes accounts, or says whose an `entered_by` is.
19. **A repeat is told that a deleted record was saved.** A 20 kg firing was entered with an Idempotency-Key, deleted, and sent again with that key. The reply was the first 201, and nothing was charged. Estimates and allowances do the same. That matters if an importer makes its keys from what it sends.

### What else was tried, with nothing found

- About 3,500 random steps of adding and deleting firings, estimates and allowances, backdating calibrations and logging, against a separate model of NOTES.md. They had tied times, times a microsecond apart, and missions that cross 1970. Every firing's use, range, amount set aside, pessimistic margin, `fits` and impact matched. The model folds in estimates as the program does, so it can't see either bug.
- Paging firings, estimates and calibrations a few at a time, with ties and filters, and all of 200,000 firings.
- 9,000 reads each of the budget and the propellant on one copy, while another entered and deleted firings. None saw a charge twice or not at all.
- Upgrading 200,000 firings that the build at 1aee58f had stored. It took five seconds, repriced a firing that spans two calibrations, and kept the impacts and a token. The old build then refused to start.
- Killing the server during a repricing, and cutting its database connection during another. Neither left anything behind, and the retry was made once.
- 40 people reading the budget at once during a calibration, with the quotas of maneuvers and allowances full.
- A repeat of 1,000 firings, times in nanoseconds, a firing that would end after 9999, and 5,000 of the largest firings.
- A million firings on one thruster. The budget took 0.1 s. Repricing them all took six minutes, in line with README.md, though that's longer than the two that other changes will wait.
