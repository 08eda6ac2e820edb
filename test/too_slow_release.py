#!/usr/bin/env python3
"""Asks the built server for a release that's too slow.

It has to be refused whole, and leave the server able to publish the next one.
"""
from built_server import Server
from samples import hour, plant_item, wells

# Many long outages are quick to work out for one well, but would take minutes for 20 plants of
# 20,000 parts each.
with Server() as server:
    server.open_site()
    for n in range(3000):
        server.announce(0, 2000, percent=50)
    items = [plant_item(hour(n), wells(depth=19)) for n in range(20)]
    draft = server.draft(action="bundle", items=items)
    server.check_refused_whole(422, f"/drafts/{draft}/publish", {"version": 1})
