# Propellant Left for Science

An HTTP service that works out how much propellant a space probe has left from its thruster firings, and which proposed maneuvers it can still afford. It keeps its data in Postgres 14 or later. NOTES.md has the rules, and the questions that the spec leaves open.

## Running it

Build it with `stet build`, and give it an empty database:

    export ADMIN_TOKEN=$(openssl rand -hex 16)
    DATABASE_URL=postgres://localhost/propellant tmp/main &

It serves http://127.0.0.1:8080, unless HOST or PORT is set. ADMIN_TOKEN signs in the first manager. Here they do everyone's job:

    api() { curl -s -w '\n' "127.0.0.1:8080$1" -H "Authorization: Bearer $ADMIN_TOKEN" "${@:2}"; }

    api /craft -X PUT --json '{"dry_mass_mg": 900000000, "loaded_mg": 100000000,
      "loaded_uncertainty_mg": 500000, "reserve_mg": 10000000}'
    api /thrusters --json '{"name": "main"}'
    api /calibrations --json '{"thruster_id": 1, "effective_from": "2026-01-01T00:00:00Z",
      "flow_ug_per_s": 2000000, "flow_uncertainty_ug_per_s": 40000,
      "exhaust_m_per_s": 2200, "exhaust_uncertainty_m_per_s": 30}'
    api /firings --json '{"firings": [
      {"thruster_id": 1, "started_at": "2026-03-01T12:00:00Z", "duration_ms": 9000000}]}'
    api /estimates --json '{"measured_at": "2026-04-01T00:00:00Z", "amount_mg": 83000000,
      "uncertainty_mg": 1500000, "method": "pressure and temperature"}'
    api /propellant

    api /maneuvers --json '{"name": "disposal", "kind": "required", "thruster_id": 1,
      "planned_at": "2031-01-01T00:00:00Z", "delta_v_mm_per_s": 100000}'
    api /maneuvers --json '{"name": "plume flyby", "thruster_id": 1,
      "planned_at": "2030-06-01T00:00:00Z", "delta_v_mm_per_s": 60000}'
    api /maneuvers/2/approval -X PUT
    api /budget

    # The thruster is weaker than was thought, so this replies with "put_at_risk":[2].
    api /calibrations --json '{"thruster_id": 1, "effective_from": "2026-06-01T00:00:00Z",
      "flow_ug_per_s": 2000000, "flow_uncertainty_ug_per_s": 40000,
      "exhaust_m_per_s": 2000, "exhaust_uncertainty_m_per_s": 30}'

## Routes

Anyone who's signed in may read everything. An engineer may do all that a scientist may, and a manager all that an engineer may.

| Route | Who | What it does |
|-|-|-|
| `GET /propellant` | | What's left, its uncertainty, each thruster's use, and the tank estimates that disagree. `left.low_mg` is the pessimistic estimate |
| `GET /budget` | | The margin above the reserve, the required maneuvers, and the requests in priority order, each with its prices and whether it `fits` |
| `GET /craft`, `/thrusters`, `/calibrations`, `/firings`, `/estimates`, `/maneuvers`, `/maneuvers/:id` | | The records. Each calibration has its `impact`. A long list has a `next`, to send as `?after=` |
| `POST /maneuvers` | scientist | Proposes one. Only a manager may give the `kind` "required" |
| `DELETE /maneuvers/:id` | scientist | Cancels their own proposal. A manager may cancel any that hasn't been flown |
| `POST /thrusters`, `/calibrations`, `/estimates` | engineer | Adds one |
| `POST /firings` | engineer | Records up to 1,000, or none if one is refused. A firing's `maneuver_id` says which maneuver it completed |
| `DELETE /firings/:id`, `/estimates/:id` | engineer | Takes back a mistake |
| `PUT /craft` | manager | Sets the dry mass, the load and the reserve |
| `PUT /maneuvers/:id/priority` | manager | Takes `{"priority": 1}` |
| `PUT`, `DELETE /maneuvers/:id/approval` | manager | Approves, or withdraws that. A refusal is 409, with the `code` "unaffordable" |
| `POST /accounts`, `/accounts/:id/token` | manager | Adds `{"name": "ann", "role": "scientist"}`, and gives them a token in place of their last |

Calibrations and firings can be filtered by `?thruster_id=`, firings by `?maneuver_id=`, and maneuvers by `?status=`. A change that's sent again with the same Idempotency-Key header is made once. The quotas are 100 thrusters, 20,000 tank estimates, and 1,000 open maneuvers of each kind, and src/units.stet has each figure's range. With those full and 200,000 firings, the budget takes about a second, and repricing every firing half a minute.

## What's proved

- Given its calibration, a firing's use is the nearest milligram, and its bounds are the closest that hold. Choosing the calibration, and repricing, are only tested.
- If the load, the use and the tank estimates are within their uncertainties, the true amount is in the range that's worked out, and no estimate is said to disagree. One that's wholly above the range never raises the pessimistic figure. Adding up the firings between estimates, and how narrow the range is, are only tested.
- Each maneuver is priced at the mass that the ones flown before it leave, rounded up. The share of that mass that it burns comes from the rocket equation in floats, and is only tested.
- The check for approval passes exactly when the pessimistic estimate covers that maneuver, every required and approved one, and the reserve. The function that saves an approval is only called after it has passed in the same transaction. Reading the plan from the database is only tested.
- A plan that's covered never dips into the reserve, at any point, if the tank holds at least the pessimistic estimate and no burn is worse than its worst case.
- The maneuvers that fit are covered all together, with every required one. While the commitments are covered they all fit, and once they aren't, no proposal does. That requests are served in priority order is only tested.

Also only tested: that a firing replaces its planned cost, that use sums exactly across thrusters, which maneuvers a calibration puts at risk, who may do what, and callers who act at the same time or retry. The database checks on every write that a thruster's firings don't overlap.
