#!/usr/bin/env python3
"""Sends the built server the largest request that each route takes, and then kills it."""
import http.client
import json
import os
import subprocess
import time
from concurrent.futures import ThreadPoolExecutor

token = ""


def start():
    settings = dict(os.environ, ADMIN_NAME="ada", ADMIN_PASSWORD="a long password")
    server = subprocess.Popen([os.environ["PROGRAM"]], env=settings, stdout=subprocess.PIPE)
    assert server.stdout.readline(), "the server didn't start"
    return server


def call(method, path, body=None, status=200):
    headers = {"content-type": "application/json"}
    if token:
        headers["authorization"] = f"Bearer {token}"
    connection = http.client.HTTPConnection("127.0.0.1", int(os.environ["PORT"]), timeout=60)
    connection.request(method, path, None if body is None else json.dumps(body), headers)
    response = connection.getresponse()
    text = response.read()
    connection.close()
    assert response.status == status, (method, path, response.status, text[:300])
    return json.loads(text) if text else None


def post(path, body):
    return call("POST", path, body, 201)


def longest_ids(prefix, count):
    return [f"{prefix}{n:063}" for n in range(count)]


def day(n):
    return f"2020-01-{n:02}T00:00:00Z"


fixtures, modules, [rental] = longest_ids("F", 1000), longest_ids("M", 100), longest_ids("R", 1)


def add_fixture(fixture):
    post("/fixtures", {"id": fixture, "model": "m" * 200})
    post(f"/fixtures/{fixture}/readings", {"at": day(1), "hours": 9_999_970})
    replacement = {"at": day(3), "old_hours": 10_000_000, "new_hours": 0}
    post(f"/fixtures/{fixture}/meter-replacements", replacement)
    post(f"/fixtures/{fixture}/readings", {"at": day(5), "hours": 10})


def post_everything():
    with ThreadPoolExecutor(16) as pool:
        list(pool.map(add_fixture, fixtures))
    for module in modules:
        post("/parts", {"id": module, "kind": "module", "life_hours": 10_000_000})

    # Each module goes inside the one before it, and the first goes in a fixture.
    places = [{"fixture": fixtures[0]}] + [{"module": module} for module in modules]
    moves = [{"part": part, "to": to} for part, to in zip(modules, places)]
    post("/swaps", {"at": day(1), "moves": moves})
    post("/rentals", {"id": rental, "customer": "c" * 200})
    post(f"/rentals/{rental}/departures", {"at": day(1), "fixtures": fixtures})
    post(f"/rentals/{rental}/returns", {"at": day(5), "fixtures": fixtures})
    post("/storage/put-aways", {"at": day(5), "fixtures": fixtures})
    post("/storage/take-outs", {"at": day(6), "fixtures": fixtures})
    post("/storage/put-aways", {"at": day(7), "fixtures": fixtures})


def check_reports():
    report = call("GET", f"/reports/rentals/{rental}")
    assert report["hours"] == {"low": 40_000, "high": 40_000, "unmetered": 0}, report["hours"]
    assert [line["hours"]["high"] for line in report["parts"]] == [40] * 100
    assert call("GET", f"/reports/parts/{modules[-1]}")["hours"] == {"low": 40, "high": 64, "unmetered": 24}
    assert len(call("GET", "/reports/parts?limit=200")["items"]) == 100

    named = "".join(f"&fixture={fixture}" for fixture in fixtures[:200])
    for query in [named, "&limit=200"]:
        checks = call("GET", f"/reports/tour?hours=1000{query}")["items"]
        assert [check["verdict"] for check in checks] == ["cleared"] + ["no_parts"] * 199
        assert {check["stored_since"] for check in checks} == {"2020-01-07T00:00:00.000Z"}


def check_corrections():
    """Every fixture's replacement is corrected, and its return is moved a day earlier."""

    def correct(fixture):
        replacement = {"at": day(3), "old_hours": 9_999_990, "new_hours": 0}
        call("PUT", f"/fixtures/{fixture}/meter-replacements/{day(3)}", replacement)
        call("DELETE", f"/fixtures/{fixture}/returns/{day(5)}", status=204)

    with ThreadPoolExecutor(16) as pool:
        list(pool.map(correct, fixtures))
    post(f"/rentals/{rental}/returns", {"at": day(4), "fixtures": fixtures})
    hours = call("GET", f"/reports/rentals/{rental}")["hours"]
    assert hours == {"low": 20_000, "high": 30_000, "unmetered": 0}, hours

    repeated = f"&fixture={fixtures[0]}" * 200
    assert len(call("GET", f"/reports/tour?hours=1{repeated}")["items"]) == 1
    for names in ["&from" * 3_000 + "&x", "&" + "x" * 15_000]:
        assert call("GET", f"/reports/tour?hours=1{names}", status=400)["error"] == "unknown_name"


def check_a_long_history():
    """A module goes in and out of a fixture 10,000 times, and so does its lamp. They never meet."""
    post("/fixtures", {"id": "busy", "model": "m"})
    post("/parts", {"id": "head", "kind": "module", "life_hours": 1000})
    post("/parts", {"id": "lamp", "kind": "lamp", "life_hours": 1000})

    def post_swap(n):
        head, lamp = ("shelf", {"module": "head"}) if n % 2 else ({"fixture": "busy"}, "shelf")
        moves = [{"part": "head", "to": head}, {"part": "lamp", "to": lamp}]
        post("/swaps", {"at": time.strftime("%Y-%m-%dT%H:%M:%SZ", time.gmtime(n)), "moves": moves})

    with ThreadPoolExecutor(16) as pool:
        list(pool.map(post_swap, range(10_000)))

    # This takes about a tenth of a second, and over ten if each stay looks up every move again.
    began = time.monotonic()
    [check] = call("GET", "/reports/tour?hours=300&fixture=busy")["items"]
    assert time.monotonic() - began < 5, "the tour was slow"
    assert (check["verdict"], check["missing"]) == ("no_parts", ["module"]), check


def check_a_long_routine():
    """For 1,000 days, a fixture is taken out for 10 hours, runs for 4, and is read and put away."""
    post("/fixtures", {"id": "daily", "model": "m"})
    post("/parts", {"id": "fan", "kind": "fan", "life_hours": 4_300})

    def hour(n):
        return time.strftime("%Y-%m-%dT%H:%M:%SZ", time.gmtime(n * 3600))

    def post_day(n):
        post("/storage/take-outs", {"at": hour(n * 24), "fixtures": ["daily"]})
        post("/fixtures/daily/readings", {"at": hour(n * 24 + 10), "hours": n * 4 + 4})
        post("/storage/put-aways", {"at": hour(n * 24 + 10), "fixtures": ["daily"]})

    post("/swaps", {"at": hour(0), "moves": [{"part": "fan", "to": {"fixture": "daily"}}]})
    post("/fixtures/daily/readings", {"at": hour(0), "hours": 0})

    for n in range(1_000):
        post_day(n)

    [check] = call("GET", "/reports/tour?hours=300&fixture=daily")["items"]
    assert check["verdict"] == "cleared", check
    assert check["parts"][0]["hours"] == {"low": 4_000, "high": 4_000, "unmetered": 0}, check

    # A replacement that's dated at the start is moved to the end, past every reading.
    path, replacement = "/fixtures/daily/meter-replacements", {"at": hour(1), "old_hours": 0, "new_hours": 0}
    post(path, replacement)
    call("PUT", f"{path}/{hour(1)}", {"at": hour(24_000), "old_hours": 4_000, "new_hours": 10_000_000})
    assert call("GET", "/reports/tour?hours=300&fixture=daily")["items"] == [check]


def check_years_of_relamps():
    """100 fixtures are relamped together 100 times. The last takes 50 lamps out of each."""
    hosts, lamps = longest_ids("H", 100), longest_ids("L", 5_100)
    for host in hosts:
        post("/fixtures", {"id": host, "model": "m"})
    with ThreadPoolExecutor(16) as pool:
        list(pool.map(lambda lamp: post("/parts", {"id": lamp, "kind": "lamp", "life_hours": 750}), lamps))

    def fit(n, batch, relamp):
        moves = [
            {"part": lamp, "to": {"fixture": host}, "relamp": relamp}
            for lamp, host in zip(lamps[batch * 100:], hosts)
        ]
        return post("/swaps", {"at": time.strftime("%Y-%m-%dT%H:%M:%SZ", time.gmtime(n)), "moves": moves})

    fit(0, 0, True)
    for n in range(1, 99):
        assert fit(n, n % 2, True)["taken_out"] == lamps[(n - 1) % 2 * 100:][:100]
    for batch in range(1, 50):
        fit(99, batch, False)

    # Only the posted moves count toward the limit of 100.
    last = fit(100, 50, True)
    assert len(last["moves"]) == 100 and last["taken_out"] == lamps[:5_000]
    [latest, *others] = call("GET", f"/parts/{lamps[0]}/moves?limit=200")["items"]
    assert (latest["to"], latest["swap"], len(others)) == ("shelf", last["id"], 99), latest
    assert len(call("GET", f"/fixtures/{hosts[0]}")["parts"]) == 1
    assert call("GET", f"/swaps/{last['id']}") == last

    call("DELETE", f"/swaps/{last['id']}", status=204)
    assert len(call("GET", f"/fixtures/{hosts[0]}")["parts"]) == 50


server = start()
try:
    token = call("POST", "/login", {"name": "ada", "password": "a long password"})["token"]
    post_everything()
    check_reports()

    # It's really on the disk.
    server.kill()
    server.wait()
    server = start()
    check_reports()
    check_corrections()
    check_a_long_history()
    check_a_long_routine()
    check_years_of_relamps()

    server.terminate()
    assert server.wait(30) == 0, "the server didn't stop cleanly"
finally:
    server.kill()
