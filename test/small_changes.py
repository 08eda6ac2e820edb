#!/usr/bin/env python3
"""Makes small changes beneath many long bulletins, on the built server.

None may take anything like as long as working all of those out again. If it did, it would be
refused for its time on a site with a few more of them.
"""
import time
from built_server import Server
from samples import hour, outage, wells

HOURS = 200


def seconds_for(work):
    began = time.monotonic()
    work()
    return time.monotonic() - began


def supersede(number, **proposal):
    current = {"number": number, "revision": server.call("GET", f"/bulletins/{number}")["revision"]}
    draft = server.draft(supersedes=current, wording="Corrected", **proposal)
    server.publish(draft)


def revise_first(start, end, percent=90):
    supersede(1, action="revise", outage=outage("W0", hour(start), hour(end), percent))


with Server() as server:
    server.open_site()
    server.announce(0, HOURS, percent=80)
    for start in range(0, HOURS, 2):
        server.announce(start, 1)
    for _ in range(200):
        server.announce(0, HOURS, percent=50)

    # What makes a long bulletin slow to work out is the many large plants that it lasts through.
    plant = wells(depth=8)
    for start in range(0, HOURS, 4):
        server.set_plant(hour(start), plant)
    long_ones = seconds_for(lambda: revise_first(0, HOURS))

    last_plant = wells(rate=900, depth=16)
    seconds = {
        "a new wording": seconds_for(lambda: revise_first(0, HOURS)),
        "an earlier end": seconds_for(lambda: revise_first(0, HOURS - 1)),
        "a later start and end": seconds_for(lambda: revise_first(2, HOURS)),
        "a short outage's withdrawal": seconds_for(lambda: supersede(50, action="withdraw")),
        "a plant for the last hour": seconds_for(lambda: server.set_plant(hour(HOURS - 1), last_plant)),
        "taking that plant back": seconds_for(lambda: server.call("DELETE", f"/plants/{hour(HOURS - 1)}")),
    }
    for change, taken in seconds.items():
        print(f"{change}: {taken:.2f} s, and a change throughout took {long_ones:.2f} s")
    assert max(seconds.values()) < long_ones / 4
