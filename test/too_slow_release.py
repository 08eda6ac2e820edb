#!/usr/bin/env python3
"""Asks the built server for a release that's too slow.

It has to be refused whole, and leave the server able to publish the next one.
"""
from built_server import Server, deeply_nested, era

# Long outages lie over many short ones. That's quick to work out for one well, but would
# take minutes for a plant of 17,000 parts.
with Server("too_slow") as server:
    server.open_site()
    for n in range(1000):
        server.announce(2 * n, 1)
    for n in range(200):
        server.announce(0, 2000, percent=50)
    server.check_refused_whole(422, "/plants", era([f"W{n}" for n in range(500)], deeply_nested))
