#!/usr/bin/env python3
"""Sends the built server requests of the sizes that NOTES.md allows. Each has to be accepted."""
from built_server import COMPACT, Server, deeply_nested, era, hour

INDENTED = {"indent": 4}

with Server("data") as server:
    server.open_site()

    # An ordinary site of 500 wells, each on its own line, as an editor would lay its file out.
    wells = era([f"Kaverne {n}" for n in range(500)], lambda unit: {"series": [unit]})
    server.call("POST", "/plants", wells, INDENTED)
    assert server.call("GET", "/plants")["plants"] == [wells]

    # Every limit at once. JSON may spell each of these characters in 12 bytes, and Python does.
    names = [chr(0x1F300 + n) * 64 for n in range(500)]
    largest = era(names, lambda unit: deeply_nested(unit, "parallel", 19), rate=1_000_000_000)
    wording = "\N{WRENCH}" * 4000
    outage = {"unit": names[-1], "from": hour(0), "to": hour(1), "available_percent": 99}

    for style in [COMPACT, {}, {"indent": "\t"}, INDENTED]:
        server.call("POST", "/plants", largest, style)
        assert server.call("GET", "/plants")["plants"] == [largest]

        proposal = {"action": "announce", "outage": outage, "wording": wording}
        draft = server.call("POST", "/drafts", proposal, style)["id"]
        server.call("PUT", f"/drafts/{draft}", {"version": 1, "proposal": proposal}, style)
        release = server.call("POST", f"/drafts/{draft}/publish", {"version": 2}, style)
        bulletin = server.call("GET", f"/bulletins/{release['revisions'][0]['number']}")
        assert (bulletin["outage"], bulletin["wording"]) == (outage, wording)

    server.restart()
    assert server.call("GET", "/plants")["plants"] == [largest]

    # The refusal has the unit's name just as it was sent.
    status, refusal = server.send("DELETE", f"/plants/{hour(0)}")
    assert (status, refusal["error"]) == (409, "unit_in_outage") and names[-1] in refusal["message"]
