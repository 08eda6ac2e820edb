#!/usr/bin/env python3
"""Publishes a long history of large plants, and reads all of it back from the built server."""
from built_server import Server, deeply_nested, era, hour

with Server("data") as server:
    server.open_site()
    plant = era([f"W{n}" for n in range(500)], deeply_nested)["plant"]
    starts = [hour(24 * day) for day in range(150)]
    for start in starts:
        server.call("POST", "/plants", {"from": start, "plant": plant})

    seen, page = [], {"next": ""}
    while "next" in page:
        page = server.call("GET", f"/plants?limit=200&cursor={page['next']}")
        assert all(each["plant"] == plant for each in page["plants"])
        seen += [each["from"] for each in page["plants"]]
    assert seen == starts
