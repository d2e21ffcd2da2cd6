#!/usr/bin/env python3
"""Runs two copies of the built program on one database. It races their approvals and changes of
plan, and then fills the quotas and sends the largest requests. FIRINGS and ESTIMATES set how many of
each it enters."""
import http.client
import json
import os
import subprocess
import time
from concurrent.futures import ThreadPoolExecutor
from datetime import datetime, timedelta, timezone

FIRINGS = int(os.environ.get("FIRINGS", 25_000))
ESTIMATES = int(os.environ.get("ESTIMATES", 200))
PORTS = [int(os.environ["PORT"]), int(os.environ["PORT"]) + 1]
TOKEN = os.urandom(16).hex()
KG = 1_000_000
VAGUE_ESTIMATE = dict(amount_mg=50 * KG, uncertainty_mg=50 * KG, method="heat")


def send(method, path, body=None, port=PORTS[0]):
    connection = http.client.HTTPConnection("127.0.0.1", port, timeout=600)
    headers = {"Authorization": f"Bearer {TOKEN}", "Content-Type": "application/json"}
    connection.request(method, path, None if body is None else json.dumps(body), headers)
    reply = connection.getresponse()
    text = reply.read()
    connection.close()
    return reply.status, text


def call(method, path, body=None):
    status, text = send(method, path, body)
    assert status < 300, (method, path, status, text)
    return json.loads(text) if text else None


def timed(method, path, body=None):
    start = time.monotonic()
    result = call(method, path, body)
    print(f"{method} {path}: {time.monotonic() - start:.2f} s", flush=True)
    return result


def wait_until_up(port):
    for _ in range(600):
        try:
            if send("GET", "/healthz", port=port)[0] == 200:
                return
        except OSError:
            pass
        time.sleep(0.1)
    raise SystemExit("the server didn't start")


def second(n):
    return (datetime(2020, 1, 1, tzinfo=timezone.utc) + timedelta(seconds=n)).isoformat()


def craft(loaded):
    return dict(dry_mass_mg=900 * KG, loaded_mg=loaded, loaded_uncertainty_mg=0, reserve_mg=10 * KG)


def calibration(thruster, flow, exhaust=2000):
    return dict(thruster_id=thruster, effective_from=second(0), flow_ug_per_s=flow,
                flow_uncertainty_ug_per_s=0, exhaust_m_per_s=exhaust, exhaust_uncertainty_m_per_s=0)


def maneuver(delta_v, kind="optional", thruster=1):
    return dict(name="x" * 100, kind=kind, thruster_id=thruster, planned_at="2090-01-01T00:00:00Z",
                delta_v_mm_per_s=delta_v)


def plan(delta_v, planned_at="2090-01-01T00:00:00Z"):
    return dict(planned_at=planned_at, delta_v_mm_per_s=delta_v)


def allowance(thruster, starts_at, ends_at, uncertainty=KG):
    return dict(name="x" * 100, thruster_id=thruster, starts_at=starts_at, ends_at=ends_at,
                rate_mg_per_day=10 * KG, uncertainty_mg_per_day=uncertainty)


def set_up():
    call("PUT", "/craft", craft(100 * KG))
    for thruster in range(1, 101):
        call("POST", "/thrusters", dict(name=f"A{thruster}"))
        call("POST", "/calibrations", calibration(thruster, 1_000_000))


def race_approvals():
    """Each of the maneuvers takes 49 of the 90 kg that may be used."""
    for _ in range(10):
        ids = [call("POST", "/maneuvers", maneuver(100_000))["id"] for _ in range(4)]
        with ThreadPoolExecutor(4) as pool:
            statuses = pool.map(
                lambda id: send("PUT", f"/maneuvers/{id}/approval", port=PORTS[id % 2])[0], ids)
        assert sorted(statuses) == [204, 409, 409, 409]
        for id in ids:
            call("DELETE", f"/maneuvers/{id}")


def race_growth():
    """Each of the approved maneuvers would grow to take 49 of the 90 kg."""
    for _ in range(5):
        ids = [call("POST", "/maneuvers", maneuver(50))["id"] for _ in range(4)]
        for id in ids:
            call("PUT", f"/maneuvers/{id}/approval")
        with ThreadPoolExecutor(4) as pool:
            statuses = pool.map(
                lambda id: send("PUT", f"/maneuvers/{id}/plan", plan(100_000), PORTS[id % 2])[0], ids)
        assert sorted(statuses) == [204, 409, 409, 409]
        for id in ids:
            call("DELETE", f"/maneuvers/{id}")


def fill_firings():
    """Returns the firings' total duration, which is also their use in milligrams."""
    firings = [dict(thruster_id=1, started_at=second(n), duration_ms=1 + n % 50)
               for n in range(FIRINGS)]
    firings.reverse()
    for at in range(0, FIRINGS, 1000):
        (call if at else timed)("POST", "/firings", dict(firings=firings[at:at + 1000]))
    assert send("POST", "/firings", dict(firings=firings[:1001]))[0] == 400
    return sum(firing["duration_ms"] for firing in firings)


def reprice_while_the_team_works():
    """Repricing every firing takes seconds. Each kind of write is sent again and again until that's
    done, by a caller of its own. None may keep the calibration out, or fail because of it."""
    ranked, approved = [call("POST", "/maneuvers", maneuver(50))["id"] for _ in range(2)]
    firing = dict(thruster_id=1, started_at=second(FIRINGS), duration_ms=1)
    estimate = VAGUE_ESTIMATE | {"measured_at": second(0)}
    routine = allowance(1, second(0), second(60))
    account = dict(name="sam", role="scientist")

    def add(path, body):
        return f"{path}/{call('POST', path, body)['id']}"

    def fire():
        return f"/firings/{call('POST', '/firings', dict(firings=[firing]))['firings'][0]['id']}"

    def allow_and_log():
        path = add("/allowances", routine)
        call("PUT", f"{path}/logged", dict(until=second(30)))
        return path

    jobs = [
        lambda: call("DELETE", add("/maneuvers", maneuver(50))),
        lambda: call("DELETE", add("/estimates", estimate)),
        lambda: call("DELETE", fire()),
        lambda: call("DELETE", allow_and_log()),
        lambda: call("PUT", f"/maneuvers/{ranked}/priority", dict(priority=1)),
        lambda: call("PUT", f"/maneuvers/{approved}/plan", plan(60)),
        lambda: [call(method, f"/maneuvers/{approved}/approval") for method in ["PUT", "DELETE"]],
        lambda: call("PUT", "/craft", craft(100 * KG)),
        lambda: add("/calibrations", calibration(2, 1_000_000)),
        lambda: call("POST", add("/accounts", account) + "/token"),
    ]

    def repeat(job):
        while not repricing.done():
            job()
            time.sleep(0.2)

    with ThreadPoolExecutor(1 + len(jobs)) as pool:
        repricing = pool.submit(timed, "POST", "/calibrations", calibration(1, 1_000_000))
        list(pool.map(repeat, jobs))
        repricing.result()
    for id in [ranked, approved]:
        call("DELETE", f"/maneuvers/{id}")


def fill_allowances(total_ms):
    """Each has a hundredth of the firings, which use less than it allows."""
    span = FIRINGS // 100
    for n in range(100):
        (timed if n == 99 else call)("POST", "/allowances",
                                     allowance(1, second(n * span), second((n + 1) * span)))
    status, text = send("POST", "/allowances", allowance(2, second(0), second(1)))
    assert (status, json.loads(text)["code"]) == (409, "quota")
    lines = timed("GET", "/budget")["allowances"]
    assert sum(line["expected_mg"] for line in lines) + total_ms == 100 * -(-span * 10 * KG // 86_400)


def fill_quotas():
    """The first estimate is taken before any firing, and each of the others during one."""
    for n in range(ESTIMATES):
        measured_at = second(n * FIRINGS // ESTIMATES - 0.9995)
        call("POST", "/estimates", VAGUE_ESTIMATE | {"measured_at": measured_at})
    status, _ = send("POST", "/estimates", VAGUE_ESTIMATE | {"measured_at": second(0)})
    assert status == (409 if ESTIMATES == 20_000 else 201)

    for kind in ["required", "optional"]:
        for n in range(1000):
            call("POST", "/maneuvers", maneuver(50, kind, thruster=1 + n % 100))
        assert send("POST", "/maneuvers", maneuver(50, kind))[0] == 409


def change_plans_with_full_quotas():
    largest = plan(100_000_000, "9999-12-31T23:59:59.999999Z")
    before = call("GET", "/budget")
    required, request = [f"/maneuvers/{before[kind][0]['id']}" for kind in ["required", "requests"]]
    for path in [required, request]:
        timed("PUT", f"{path}/plan", largest)
        assert call("GET", path).items() >= largest.items()
        call("PUT", f"{path}/plan", plan(50))

    call("PUT", f"{request}/approval")
    status, text = send("PUT", f"{request}/plan", largest)
    assert (status, json.loads(text)["code"]) == (409, "unaffordable")
    timed("PUT", f"{request}/plan", plan(50))
    call("DELETE", f"{request}/approval")
    assert call("GET", "/budget") == before


def use_full_records(total_ms):
    assert timed("GET", "/propellant")["left"]["low_mg"] == 100 * KG - total_ms
    requests = timed("GET", "/budget")["requests"]
    assert len(requests) == 1000 and all(request["fits"] for request in requests)
    timed("PUT", f"/maneuvers/{requests[0]['id']}/approval", plan(50))

    # These change few firings, so the database's check of them shouldn't take long.
    extra = dict(thruster_id=1, started_at=second(FIRINGS), duration_ms=1)
    added = timed("POST", "/firings", dict(firings=[extra]))["firings"][0]
    misdated = timed("POST", "/calibrations",
                     calibration(1, 1) | {"effective_from": "2099-01-01T00:00:00Z"})
    timed("DELETE", f"/calibrations/{misdated['id']}")
    timed("DELETE", f"/firings/{added['id']}")

    # This reprices every firing, and makes one thruster's maneuvers cost 50 times as much.
    impact = timed("POST", "/calibrations", calibration(1, 2_000_000, exhaust=40))["impact"]
    assert timed("GET", "/propellant")["used_mg"] == 2 * total_ms
    assert impact["margin_after_mg"] < impact["margin_before_mg"]
    requests = timed("GET", "/budget")["requests"]
    assert set(impact["put_at_risk"]) == {each["id"] for each in requests if not each["fits"]}

    for path in ["/firings?limit=1000", "/estimates", "/calibrations", "/maneuvers?status=flown",
                 "/allowances"]:
        timed("GET", path)


def fire_every_thruster_through_every_estimate():
    """At 1 mg a millisecond. That overdraws the tank, so the later estimates disagree."""
    firings = [dict(thruster_id=thruster, started_at=second(0), duration_ms=1000 * FIRINGS)
               for thruster in range(2, 101)]
    added = call("POST", "/firings", dict(firings=firings))["firings"]
    report = timed("GET", "/propellant")
    assert report["disagreeing_estimates"]

    # The first estimate allows an empty tank, at a time when nothing had been used.
    assert report["left"]["low_mg"] == -report["used_mg"]
    assert timed("GET", "/budget")["left"] == report["left"]
    for firing in added:
        call("DELETE", f"/firings/{firing['id']}")


def fly_every_required_maneuver():
    """One request names all 1,000, and each firing lasts just long enough, at 1 mg a millisecond."""
    firings = [dict(thruster_id=3, started_at=second(10_000 * n), maneuver_id=line["id"],
                    duration_ms=-(-9 * line["expected"]["cost_mg"] // 10))
               for n, line in enumerate(call("GET", "/budget")["required"])]
    short = firings[-1] | {"duration_ms": firings[-1]["duration_ms"] - 1}
    status, text = send("POST", "/firings", dict(firings=firings[:-1] + [short]))
    assert (status, json.loads(text)["code"]) == (409, "short_burn")
    flown = timed("POST", "/firings", dict(firings=firings))["firings"]
    assert call("GET", "/budget")["required"] == []
    for firing in flown:
        call("DELETE", f"/firings/{firing['id']}")


def use_largest_figures():
    most = 100_000 * KG
    call("PUT", "/craft", dict(dry_mass_mg=most, loaded_mg=most, loaded_uncertainty_mg=most,
                               reserve_mg=most))
    call("POST", "/calibrations", calibration(2, 10**9, exhaust=1) | {"flow_uncertainty_ug_per_s": 10**9})
    longest = dict(thruster_id=2, started_at=second(0), duration_ms=30 * 86_400_000)
    used = call("POST", "/firings", dict(firings=[longest]))["firings"][0]["used"]
    assert used == dict(low_mg=0, best_mg=2_592 * 10**9, high_mg=5_184 * 10**9)
    assert not any(line["fits"] for line in timed("GET", "/budget")["required"])

    # The flow all but stops for the firing's last microsecond, which would have used 1 mg.
    timed("POST", "/calibrations", calibration(2, 1) | {"effective_from": second(30 * 86_400 - 1e-6)})
    used = call("GET", "/firings?thruster_id=2")["items"][0]["used"]
    assert used == dict(low_mg=0, best_mg=2_592 * 10**9 - 1, high_mg=5_184 * 10**9 - 1)


def replace_an_allowance_with_the_largest():
    last = call("GET", "/allowances")["items"][-1]
    timed("PUT", f"/allowances/{last['id']}/logged", dict(until=last["ends_at"]))
    timed("DELETE", f"/allowances/{last['id']}")
    timed("POST", "/allowances",
          allowance(4, "1950-01-01T00:00:00Z", "9999-12-31T23:59:59.999999Z", uncertainty=10 * KG))
    line = call("GET", "/budget")["allowances"][0]
    days = (datetime(9999, 12, 31) - datetime(1950, 1, 1)).days + 1
    assert (line["expected_mg"], line["pessimistic_mg"]) == (days * 10 * KG, days * 20 * KG)


servers = []
try:
    for port in PORTS:
        settings = os.environ | {"PORT": str(port), "ADMIN_TOKEN": TOKEN}
        with open(f"{port}.log", "w") as log:
            servers.append(subprocess.Popen([os.environ["PROGRAM"]], env=settings, stdout=log, stderr=log))
        wait_until_up(port)
    set_up()
    race_approvals()
    race_growth()
    total_ms = fill_firings()
    reprice_while_the_team_works()
    fill_allowances(total_ms)
    fill_quotas()
    change_plans_with_full_quotas()
    use_full_records(total_ms)
    fire_every_thruster_through_every_estimate()
    fly_every_required_maneuver()
    replace_an_allowance_with_the_largest()
    use_largest_figures()
finally:
    for server in servers:
        server.terminate()
    for server in servers:
        server.wait()
