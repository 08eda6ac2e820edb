#!/usr/bin/env python3
"""Asks the built server for a release that's too large.

It has to be refused whole, and leave the server able to publish the next one.
"""
from built_server import Server

# The first outage hides the others. Withdrawing it would copy 4,300 wordings of 16,000 bytes.
with Server() as server:
    server.open_site()
    server.announce(0, 4300)
    for n in range(4300):
        server.announce(n, 1, wording="\N{WRENCH}" * 4000)
    draft = server.draft(action="withdraw", supersedes={"number": 1, "revision": 1}, wording="Called off")
    server.check_refused_whole(413, f"/drafts/{draft}/publish", {"version": 1})
