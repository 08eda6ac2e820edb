#!/usr/bin/env python3
"""Runs the built server on the largest plant, with years of outages, and kills it at the end.

The first argument is the number of short outages, of which there are 1,000 a year.
"""
import collections, random, sys
from built_server import Server, list_bulletins, print_slowest, read_as_trader
from samples import UNITS, hour, outage, whole_site

SHORT_OUTAGES = int(sys.argv[1]) if len(sys.argv) > 1 else 2000
HOURS = SHORT_OUTAGES * 8760 // 1000


def publish(**proposal):
    return server.approve(server.draft(**proposal, wording="Überholung " * 20))


def check_losses_add_up():
    """Adds the public figures up as a trader would, and returns them."""
    span = f"from={hour(0)}&to={hour(2 * HOURS)}"
    capacity = read_as_trader(f"/capacity?{span}")
    bulletins = list_bulletins(f"{span}&limit=200")

    steps = collections.Counter()
    for sign, periods in [(-1, capacity["full"]), (1, capacity["available"])] + [(1, b["losses"]) for b in bulletins]:
        for period in periods:
            for direction in ["injection", "withdrawal"]:
                assert period[direction] >= 0
                steps[period["from"], direction] += sign * period[direction]
                steps[period["to"], direction] -= sign * period[direction]
    assert len(bulletins) > SHORT_OUTAGES and not any(steps.values())
    return capacity, bulletins


random.seed(1)
with Server() as server:
    server.sign_in()
    server.set_plant(hour(0), whole_site())

    # The first bulletin lasts throughout, so that every other one depends on it.
    publish(action="announce", outage=outage("compressor 0", hour(0), hour(HOURS), 0))
    for n in range(SHORT_OUTAGES):
        unit = random.choice(UNITS[:40] if n % 2 else UNITS)["name"]
        first = n * HOURS // SHORT_OUTAGES + random.randrange(2000)
        length = 8760 if n % 200 == 199 else random.randint(4, 200)
        publish(action="announce", outage=outage(unit, hour(first), hour(first + length), random.choice([0, 0, 50])))
    print_slowest("while announcing")

    first_bulletin = {"number": 1, "revision": 1}
    release = publish(action="revise", supersedes=first_bulletin, outage=outage("dryer 0", hour(0), hour(HOURS), 0))
    assert len(release["revisions"]) > SHORT_OUTAGES // 4
    server.set_plant(hour(24), whole_site(well_rate=90_000))
    check_losses_add_up()
    release = server.call("DELETE", f"/plants/{hour(24)}")
    assert len(release["revisions"]) > SHORT_OUTAGES // 4
    figures = check_losses_add_up()

    server.restart()
    assert check_losses_add_up() == figures
    server.shut_down()
