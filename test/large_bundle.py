#!/usr/bin/env python3
"""Has the built server move 200 year-long outages in one bundle, among 10,000 on 500 units.

The first argument is the number of years that the short outages are spread over. One is the
hardest, as each long outage then overlaps nearly all the others.
"""
import random, sys
from built_server import Server, check_gas_day, print_slowest
from samples import UNITS, announcement, hour, whole_site

HOURS = 8760 * (int(sys.argv[1]) if len(sys.argv) > 1 else 1)


def item(unit, first, length, percent, **more):
    return announcement(unit["name"], hour(first), hour(first + length), percent, "Überholung " * 20) | more


def announce(items):
    for start in range(0, len(items), 200):
        draft = server.draft(action="bundle", items=items[start:start + 200])
        server.publish(draft)


random.seed(1)
with Server() as server:
    server.open_site()
    server.set_plant(hour(0), whole_site())

    # Half the long outages come first, so that the short ones depend on them, and half come last.
    # Times have fractions of an hour, so that hardly any two are the same.
    long_ones = [(unit, random.uniform(0, 500)) for unit in random.sample(UNITS[20:], 200)]
    long_items = [item(unit, first, 8760, 0) for unit, first in long_ones]
    short_items = [
        item(random.choice(UNITS), random.uniform(0, HOURS), random.uniform(4, 200), random.choice([0, 0, 50]))
        for _ in range(9800)
    ]
    announce(long_items[:100] + short_items + long_items[100:])
    print_slowest("while announcing")

    # Each is moved by a week and only slowed, so that it changes throughout.
    numbers = [*range(1, 101), *range(9901, 10_001)]
    draft = server.draft(action="bundle", items=[
        item(unit, first + 168, 8760, 50, action="revise", supersedes={"number": number, "revision": 1})
        for number, (unit, first) in zip(numbers, long_ones)
    ])
    preview = server.call("GET", f"/drafts/{draft}/preview")
    release = server.publish(draft, figures=preview["figures"])
    print(len(release["revisions"]), "revisions, with", sum(len(each["losses"]) for each in preview["revisions"]), "periods")
    assert release["cause"]["bundle"]["bulletins"] == numbers
    assert all(each["revision"] == 2 for each in release["revisions"])

    # The long outages' losses have many periods, and only a few of those are in any one day.
    assert len(check_gas_day("2030-07-01")["bulletins"]) > 200
