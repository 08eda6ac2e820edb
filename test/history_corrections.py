#!/usr/bin/env python3
"""Corrects and takes back single plants on the built server, after five years of daily ones.

The figures that it expects are written out. A shorter history of deeply nested plants follows.
"""
from built_server import Server, read_as_trader
from samples import announcement, day, period, wells


def check_steady(start, end):
    capacity = read_as_trader(f"/capacity?from={start}&to={end}")
    for name, rate in [("full", 500_000), ("available", 500_000), ("unavailable", 0)]:
        assert capacity.get(name) == [period(start, end, rate)], capacity


def full_on(date):
    return read_as_trader(f"/gas-days/{date}")["full"]


def check_linked(release, revision, losses):
    assert release["revisions"] == [{"number": 1, "revision": revision}]
    bulletin = read_as_trader("/bulletins/1")
    assert (bulletin["reason"], bulletin["losses"]) == ("linked", losses)


with Server("five_years") as server:
    server.sign_in()
    for n in range(1826):
        server.set_plant(day(n), wells())

    server.set_plant(day(1), wells(rate=999))
    assert full_on("2027-01-02") == {"injection": 11_988, "withdrawal": 11_988}
    server.call("DELETE", f"/plants/{day(1)}")
    assert full_on("2027-01-02") == {"injection": 12_000, "withdrawal": 12_000}
    check_steady(day(0), day(1825))

    draft = server.draft(**announcement("W0", day(0), day(4000)))
    server.publish(draft)
    release = server.set_plant(day(1826), wells(rate=999))
    check_linked(release, 2, [period(day(0), day(1826), 1000), period(day(1826), day(4000), 999)])
    check_linked(server.call("DELETE", f"/plants/{day(1826)}"), 3, [period(day(0), day(4000), 1000)])

with Server("nested") as server:
    server.sign_in()
    for n in range(200):
        server.set_plant(day(n), wells(depth=16))

    check_steady(day(0), day(365))
    server.set_plant(day(1), wells(rate=999, depth=16))
