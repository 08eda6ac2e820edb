#!/usr/bin/env python3
"""Asks the built server for a release that's too slow.

It has to be refused whole, and leave the server able to publish the next one.
"""
from built_server import Server, deeply_nested, era, hour

# Many long outages are quick to work out for one well, but would take minutes for 20 plants of
# 20,000 parts each.
with Server("too_slow") as server:
    server.open_site()
    for n in range(3000):
        server.announce(0, 2000, percent=50)
    plant = era([f"W{n}" for n in range(500)], lambda unit: deeply_nested(unit, depth=19))["plant"]
    items = [{"action": "set_plant", "from": hour(n), "plant": plant} for n in range(20)]
    draft = server.draft(action="bundle", items=items)
    server.check_refused_whole(422, f"/drafts/{draft}/publish", {"version": 1})
