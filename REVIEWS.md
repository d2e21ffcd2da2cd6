# Reviews

## 2027-01-08, at d0cc47a

One bug was found. All of this was seen in the built program, on Postgres.

### Bug: a tank estimate that's taken during a firing can be ignored without warning

**Input.** The dry mass is 900 kg, the load 100 ± 1 kg and the reserve 10 kg. Thruster 1 is calibrated from 2026-01-01 at 2,000,000 ± 0 µg/s and 2,200 ± 0 m/s. Then, with README.md's `api`:

    api /firings --json '{"firings": [
      {"thruster_id": 1, "started_at": "2026-03-01T12:00:00Z", "duration_ms": 10000000}]}'
    api /estimates --json '{"measured_at": "2026-03-01T12:00:01Z", "amount_mg": 85000000,
      "uncertainty_mg": 1000000, "method": "pvt"}'
    api /maneuvers --json '{"name": "m", "kind": "required", "thruster_id": 1,
      "planned_at": "2031-01-01T00:00:00Z", "delta_v_mm_per_s": 100000}'
    api /maneuvers --json '{"name": "m", "thruster_id": 1,
      "planned_at": "2030-01-01T00:00:00Z", "delta_v_mm_per_s": 55000}'
    api /propellant
    api /maneuvers/2/approval -X PUT

**The right answer.** The estimate says that the tank held at most 86 kg, one second into a 20 kg firing that had 19.998 kg still to burn. So it allows at most 66.002 kg now, and by rule 4 in NOTES.md the pessimistic figure is never more than any estimate allows. The other records put the tank at about 99 to 101 kg at that second, so the estimate should be listed as disagreeing. The two maneuvers and the reserve need about 76 kg, so the approval should be 409 `unaffordable`.

**What the program did.** `left.low_mg` is 79,000,000, as if there were no estimate, and `disagreeing_estimates` is empty. The approval is 204, with a pessimistic margin of 2,398,727. With the same estimate one second earlier, `left.low_mg` is 64,000,000, the estimate is listed, and the approval is refused.

It shows in two more ways, with the same firing and another estimate in place of that one:
- 81 ± 1 kg halfway through (13:23:20), when the records give 89 to 91 kg, allows at most 72 kg now. The program says 79 kg, and lists nothing.
- With a load of 100 ± 5 kg, 100 ± 0.1 kg at 12:00:01 confirms the records, which expect 80 kg, and allows at most 80.102 kg. It raises the expected figure to 82.45 kg.

### Gaps for the owner to decide

These follow the written rules, so they aren't counted as bugs, but each could hurt a user. The figures are for that craft, calibration and required maneuver, with no firing or estimate. The pessimistic margin is then 44.6 kg.

1. **The manager can approve figures that they never saw.** The budget showed a proposal of 1 m/s, costing 0.45 kg. Its scientist changed it to 100 m/s, and the manager's approval was 204, for 44.4 kg. Its earlier figures aren't kept.
2. **A required maneuver can stay flown with almost nothing charged.** An engineer deleted its 44.6 kg firing, while one of 1 ms also named it. It stayed flown, and the margin rose to 89.0 kg. Correcting a flow that was 100 times too high left it flown for 0.45 kg.
3. **Up to a tenth of a required maneuver can go unflown.** A burn of just 90% raised the margin by 4.4 kg. One of 30 kg was refused, so that use went uncharged, and an approval went through meanwhile.
4. **Growing a required maneuver uncovers approvals silently.** With 60 m/s approved, a change to 150 m/s was a bare 204, and the margin became -1.9 kg. Only `GET /budget` shows it.
5. **An approved request can grow while a required maneuver is far too large.** With that mistyped as 100 km/s, the margin can't fall further, so an approved 1 m/s was changed to 200 m/s. With the mistake undone, it was still approved, at a margin of -38.3 kg.
6. **Otherwise the manager can't grow an approved request past the budget,** though the ticket lets them change any. That's the open question in NOTES.md.
7. **`logged_until` is taken on trust.** An engineer logged a year of a 5 ± 1 g a day allowance with no firing entered, which freed 2.1 kg.
8. **One stray low estimate outweighs any number of good ones.** After 10 ± 1 kg, three of 100 ± 0.1 kg left the pessimistic figure at 9 kg. The stray one is listed.
9. **One scientist can fill the quota of requests,** and another's proposal is then refused.
10. **Paging can miss a maneuver.** The required one was moved earlier between two pages of `GET /maneuvers`, and was on neither.

### What else was tried, with nothing found

- 3,000 random steps of proposing, changing, approving, ranking and canceling, against a separate model with 50-digit arithmetic. They had tied times, overdue maneuvers, three calibrations and an allowance. Every price, margin, rank, `fits` and refusal matched exactly.
- Strangers, wrong tokens, a scientist and an engineer on 18 routes.
- Offsets, leap seconds, the year 9999, numbers at and past their limits, odd names and bad page cursors.
- Eight copies of a request at once, with and without an Idempotency-Key, and a key used again for another request or by another person.
- A change of plan racing an approval, a cancellation or a firing, 60 times.
- Killing the server. After a restart, the budget, a scientist's token and a repeated request's reply were the same.
- slow/long_mission.sh, which passed, and 2,000 calibrations of one thruster. Repricing 200,000 firings took about a minute, as README.md says.
