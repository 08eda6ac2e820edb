#!/usr/bin/env python3
"""Sends the built server requests of the sizes that NOTES.md allows. Each has to be accepted."""
from built_server import COMPACT, Server
from samples import announcement, era, hour, wells

INDENTED = {"indent": 4}

with Server() as server:
    server.open_site()

    # An ordinary site of 500 wells, each on its own line, as an editor would lay its file out.
    ordinary = era(hour(0), wells([f"Kaverne {n}" for n in range(500)], depth=1))
    server.call("POST", "/plants", ordinary, INDENTED)
    assert server.call("GET", "/plants")["plants"] == [ordinary]

    # Every limit at once. JSON may spell each of these characters in 12 bytes, and Python does.
    names = [chr(0x1F300 + n) * 64 for n in range(500)]
    largest = era(hour(0), wells(names, rate=1_000_000_000, depth=19, group="parallel"))
    proposal = announcement(names[-1], hour(0), hour(1), 99, "\N{WRENCH}" * 4000)

    for style in [COMPACT, {}, {"indent": "\t"}, INDENTED]:
        server.call("POST", "/plants", largest, style)
        assert server.call("GET", "/plants")["plants"] == [largest]

        draft = server.call("POST", "/drafts", proposal, style)["id"]
        server.call("PUT", f"/drafts/{draft}", {"version": 1, "proposal": proposal}, style)
        release = server.call("POST", f"/drafts/{draft}/publish", {"version": 2}, style)
        bulletin = server.call("GET", f"/bulletins/{release['revisions'][0]['number']}")
        assert (bulletin["outage"], bulletin["wording"]) == (proposal["outage"], proposal["wording"])

    server.restart()
    assert server.call("GET", "/plants")["plants"] == [largest]

    # The refusal has the unit's name just as it was sent.
    status, refusal = server.send("DELETE", f"/plants/{hour(0)}")
    assert (status, refusal["error"]) == (409, "unit_in_outage") and names[-1] in refusal["message"]
