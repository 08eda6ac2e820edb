#!/usr/bin/env python3
"""Pages through `GET /plants` on the built server, after a history of deeply nested plants."""
from built_server import Server
from samples import hour, wells

with Server() as server:
    server.open_site()
    plant = wells(depth=16)
    starts = [hour(24 * day) for day in range(150)]
    for start in starts:
        server.set_plant(start, plant)

    seen = []
    for page in server.pages("/plants?limit=200"):
        assert all(each["plant"] == plant for each in page["plants"])
        seen += [each["from"] for each in page["plants"]]
    assert seen == starts
