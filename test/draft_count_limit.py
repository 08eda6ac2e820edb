#!/usr/bin/env python3
"""Saves 10,000 drafts on the built server, which is the most that it holds."""
from built_server import Server
from samples import announcement, day, readme_plant


def outage_of(unit):
    return announcement(unit, day(0), day(1))


def check_full():
    status, reply = server.send("POST", "/drafts", outage_of("K1"))
    assert (status, reply["error"]) == (507, "full"), reply


with Server() as server:
    server.sign_in()
    server.set_plant(day(0), readme_plant())
    drafts = [server.draft(**outage_of("K1")) for _ in range(10_000)]
    check_full()

    # A rewrite takes no new place, and publishing frees one.
    status, reply = server.send("PUT", f"/drafts/{drafts[0]}", {"version": 1, "proposal": outage_of("K2")})
    assert status == 200 and reply["proposal"]["outage"]["unit"] == "K2"
    assert server.send("POST", f"/drafts/{drafts[1]}/publish", {"version": 1})[0] == 201
    assert server.send("POST", "/drafts", outage_of("K1"))[0] == 201
    check_full()
