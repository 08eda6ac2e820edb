#!/usr/bin/env python3
"""Runs the built server on the largest plant, with years of outages, and kills it at the end.

The first argument is the number of short outages, of which there are 1,000 a year.
"""
import collections, http.client, json, os, random, subprocess, sys, time
from samples import UNITS, era, hour, outage, whole_site

SHORT_OUTAGES = int(sys.argv[1]) if len(sys.argv) > 1 else 2000
HOURS = SHORT_OUTAGES * 8760 // 1000
ADMIN = {"name": "ada", "password": "a long password"}
slowest = collections.defaultdict(float)


def start():
    env = dict(os.environ, ADMIN_NAME=ADMIN["name"], ADMIN_PASSWORD=ADMIN["password"])
    server = subprocess.Popen([env["PROGRAM"]], env=env, stdout=subprocess.PIPE, stderr=log)
    assert server.stdout.readline(), "the server didn't start"
    return server, http.client.HTTPConnection("127.0.0.1", int(env["PORT"]))


def call(label, method, path, body=None):
    headers = {"content-type": "application/json"}
    if token and (method != "GET" or path.startswith("/drafts")):
        headers["authorization"] = "Bearer " + token
    began = time.monotonic()
    connection.request(method, path, body and json.dumps(body), headers)
    reply = connection.getresponse()
    text = reply.read()
    slowest[label] = max(slowest[label], time.monotonic() - began)
    assert reply.status < 300, (label, reply.status, text)
    return json.loads(text)


def publish(label, **proposal):
    draft = call("draft", "POST", "/drafts", dict(proposal, wording="Überholung " * 20))
    preview = call("preview", "GET", f"/drafts/{draft['id']}/preview")
    return call(label, "POST", f"/drafts/{draft['id']}/publish", {"version": 1, "figures": preview["figures"]})


def check_losses_add_up():
    """Adds the public figures up as a trader would, and returns them."""
    span = f"from={hour(0)}&to={hour(2 * HOURS)}"
    capacity = call("capacity", "GET", f"/capacity?{span}")
    bulletins, more = [], True
    while more:
        after = bulletins[-1]["number"] if bulletins else 0
        page = call("bulletins", "GET", f"/bulletins?{span}&limit=200&after={after}")
        bulletins += page["bulletins"]
        more = page["has_more"]

    steps = collections.Counter()
    for sign, periods in [(-1, capacity["full"]), (1, capacity["available"])] + [(1, b["losses"]) for b in bulletins]:
        for period in periods:
            for direction in ["injection", "withdrawal"]:
                assert period[direction] >= 0
                steps[period["from"], direction] += sign * period[direction]
                steps[period["to"], direction] -= sign * period[direction]
    assert len(bulletins) > SHORT_OUTAGES and not any(steps.values())
    return capacity, bulletins


random.seed(1)
token = None
log = open("server.log", "w")
server, connection = start()
try:
    token = call("login", "POST", "/login", ADMIN)["token"]
    call("plant", "POST", "/plants", era(hour(0), whole_site()))

    # The first bulletin lasts throughout, so that every other one depends on it.
    publish("announce", action="announce", outage=outage("compressor 0", hour(0), hour(HOURS), 0))
    for n in range(SHORT_OUTAGES):
        unit = random.choice(UNITS[:40] if n % 2 else UNITS)["name"]
        first = n * HOURS // SHORT_OUTAGES + random.randrange(2000)
        length = 8760 if n % 200 == 199 else random.randint(4, 200)
        publish("announce", action="announce", outage=outage(unit, hour(first), hour(first + length), random.choice([0, 0, 50])))

    first_bulletin = {"number": 1, "revision": 1}
    release = publish("revise", action="revise", supersedes=first_bulletin, outage=outage("dryer 0", hour(0), hour(HOURS), 0))
    assert len(release["revisions"]) > SHORT_OUTAGES // 4
    call("plant", "POST", "/plants", era(hour(24), whole_site(well_rate=90_000)))
    check_losses_add_up()
    release = call("take back", "DELETE", f"/plants/{hour(24)}")
    assert len(release["revisions"]) > SHORT_OUTAGES // 4
    figures = check_losses_add_up()

    server.kill()
    server.wait()
    server, connection = start()
    assert check_losses_add_up() == figures
finally:
    server.terminate()
    stopped = server.wait()
    print("slowest:", ", ".join(f"{label} {seconds * 1000:.0f} ms" for label, seconds in slowest.items()))
assert stopped == 0
