#!/usr/bin/env python3
"""Drafts bundles on the built server until they take all of their 64 MiB."""
import os
from built_server import Server, hour, read_as_trader, well_outage

os.environ["STET_MEMORY"] = "1G"
single = well_outage(0, hour(0), hour(1))
large = {"action": "bundle", "items": [single | {"wording": "x" * 4000}] * 200}


def check_full():
    status, reply = server.send("POST", "/drafts", large)
    assert status == 507 and reply["error"] == "full", status


with Server("data") as server:
    server.open_site()
    drafts = [server.draft(**large) for _ in range(80)]
    check_full()
    server.restart()
    check_full()

    server.announce(0, 1)
    assert read_as_trader("/capacity")["as_of_release"] == 2
    server.call("DELETE", f"/drafts/{drafts[0]}")
    server.draft(**large)
    check_full()
