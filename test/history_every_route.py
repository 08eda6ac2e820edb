#!/usr/bin/env python3
"""Takes ten years of daily plants through every route that reads a plant, on the built server.

One outage lasts through them all. Each change of plant is previewed as a bundle, and has to give the
same figures by its own route. The first argument is the number of groups around each well.
"""
import random, sys
from built_server import Server, check_gas_day, read_as_trader
from samples import announcement, day, era, period, plant_item, wells

DAYS, END = 3653, 4000
DEPTH = int(sys.argv[1]) if len(sys.argv) > 1 else 0
random.seed(1)
rates = {n: random.choice([1000, 1001]) for n in range(DAYS)}


def plant(n):
    return wells(rate=rates[n], depth=DEPTH)


def carried_by(count):
    """What that many wells carry through time, going by `rates`."""
    periods, rate = [], 0
    for n in range(END):
        rate = rates.get(n, rate)
        if periods and periods[-1]["injection"] == count * rate:
            periods[-1]["to"] = day(n + 1)
        else:
            periods.append(period(day(n), day(n + 1), count * rate))
    return periods


def check_figures(wells_out):
    capacity = server.call("GET", f"/capacity?from={day(0)}&to={day(END)}")
    for name, count in [("full", 500), ("available", 500 - wells_out), ("unavailable", wells_out)]:
        assert capacity[name] == carried_by(count)


def change_plant(item, *request):
    draft = server.draft(action="bundle", items=[item])
    previewed = server.call("GET", f"/drafts/{draft}/preview")["revisions"]
    server.call("DELETE", f"/drafts/{draft}")
    server.call(*request)
    assert read_as_trader("/bulletins/1")["losses"] == previewed[0]["losses"] == carried_by(1)


with Server() as server:
    server.sign_in()
    for n in range(DAYS):
        server.set_plant(day(n), plant(n))
    server.approve(server.draft(**announcement("W0", day(0), day(END))))

    for n in [1, random.randrange(2, DAYS - 1), DAYS - 1, DAYS]:
        rates[n] = 999
        change_plant(plant_item(day(n), plant(n)), "POST", "/plants", era(day(n), plant(n)))
        del rates[n]
        change_plant({"action": "take_back_plant", "from": day(n)}, "DELETE", f"/plants/{day(n)}")
    check_figures(1)

    # This bundle's items are as far apart as they can be.
    rates[0] = rates[DAYS] = 998
    items = [plant_item(day(n), plant(n)) for n in [0, DAYS]]
    server.approve(server.draft(action="bundle", items=items + [announcement("W1", day(0), day(END))]))
    server.restart()
    check_figures(2)
    check_gas_day("2036-12-31")
    assert server.call("GET", "/plants?limit=200")["plants"][0] == era(day(0), plant(0))

    server.approve(server.draft(action="withdraw", supersedes={"number": 1, "revision": 1}, wording="Called off"))
    check_figures(1)
