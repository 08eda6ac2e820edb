#!/usr/bin/env python3
"""Reads the longest gas day from the built server, with the largest plant and many outages in it.

The first argument is the number of outages.
"""
import random, sys, time
from concurrent.futures import ThreadPoolExecutor
from built_server import Server, check_gas_day, read_as_trader
from samples import WELLS, announcement, hour, wells

OUTAGES = int(sys.argv[1]) if len(sys.argv) > 1 else 10_000
DATE = "2030-10-26"


def item(name):
    # Some begin before the day, which runs from 04:00 UTC to 05:00, and some end after it.
    first = random.uniform(3 * 3600, 30 * 3600)
    times = [first, first + random.uniform(1, 1800)]
    start, end = [f"2030-10-{26 + t // 86400:.0f}T{t // 3600 % 24:02.0f}:{t // 60 % 60:02.0f}:{t % 60:09.6f}Z" for t in times]
    return announcement(name, start, end, random.choice([0, 33]), "Überholung " * 20)


random.seed(1)
with Server() as server:
    server.open_site()
    server.set_plant(hour(0), wells(rate=1_000_000_000))
    for _ in range(OUTAGES // 200):
        draft = server.draft(action="bundle", items=[item(random.choice(WELLS)) for _ in range(200)])
        server.publish(draft)

    day = check_gas_day(DATE)
    assert day["full"] == {"injection": 12_500_000_000, "withdrawal": 12_500_000_000}
    assert len(day["bulletins"]) > OUTAGES * 0.9

    began = time.monotonic()
    with ThreadPoolExecutor(8) as pool:
        assert all(reply == day for reply in pool.map(read_as_trader, [f"/gas-days/{DATE}"] * 8))
    print(f"8 traders at once: {time.monotonic() - began:.2f} s")
