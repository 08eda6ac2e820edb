#!/usr/bin/env python3
"""Sends the built server bundles of the sizes that NOTES.md allows. Each has to go out."""
import gc, json
from built_server import COMPACT, Server
from samples import announcement, hour, plant_item, wells

LIMIT = 16 << 20
gc.disable()  # It would take most of the time, on replies with millions of parts.


def draft_and_publish(items, style):
    """Takes a bundle through every route, beside a copy of it."""
    proposal = {"action": "bundle", "items": items}
    drafts = [server.call("POST", "/drafts", proposal, style)["id"] for _ in range(2)]
    server.call("PUT", f"/drafts/{drafts[0]}", {"version": 1, "proposal": proposal}, style)
    server.restart()
    assert server.call("GET", f"/drafts/{drafts[0]}")["proposal"] == proposal

    pages = server.pages("/drafts?limit=200")
    listed = [draft["id"] for page in pages for draft in page["drafts"] if draft["proposal"] == proposal]
    assert listed == drafts
    server.call("DELETE", f"/drafts/{drafts[1]}")

    return server.approve(drafts[0], version=2)["cause"]["bundle"]


with Server() as server:
    server.open_site()

    # JSON may spell each of these characters in 12 bytes, and Python does.
    item = announcement("W0", hour(0), hour(1), 99, "\N{WRENCH}" * 4000)
    assert draft_and_publish([item] * 200, {})["bulletins"] == list(range(1, 201))

    # These plants have about as many parts as can be written in that many bytes.
    plant = wells(depth=19)
    items = [plant_item(hour(24 * day), plant) for day in range(200)]
    fitting = LIMIT // len(json.dumps(items[0], **COMPACT))
    starts = [item["from"] for item in items[:fitting]]
    assert draft_and_publish(items[:fitting], COMPACT)["plant_changes"] == starts

    # Each of these outages lasts through all of those plants.
    long_item = announcement("W0", hour(0), hour(8760), 99)
    server.call("DELETE", "/drafts/" + server.draft(action="bundle", items=[long_item] * 200))

    # The most plants that a bundle can hold.
    plant = wells(depth=2)
    assert len(draft_and_publish([dict(item, plant=plant) for item in items], COMPACT)["plant_changes"]) == 200
