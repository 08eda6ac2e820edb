#!/usr/bin/env python3
"""Drafts bundles on the built server until they take all of their 64 MiB, and then goes on at random."""
import json, os, random
from built_server import COMPACT, Server, read_as_trader
from samples import announcement, hour

os.environ["STET_MEMORY"] = "1G"
LIMIT = 64 << 20
single = announcement("W0", hour(0), hour(1), percent=0)
large = {"action": "bundle", "items": [single | {"wording": "x" * 4000}] * 200}


def check_full():
    status, reply = server.send("POST", "/drafts", large)
    assert status == 507 and reply["error"] == "full", status


def size(proposal):
    return len(json.dumps(proposal, **COMPACT).encode())


def counted(proposal):
    return size(proposal) if proposal["action"] == "bundle" else 0


def bundle_of(wanted):
    """A bundle whose JSON takes just that many bytes. Some of its letters take two."""
    least = single | {"wording": "ü"}
    count = min(200, (wanted - 40) // (size(least) + 1))
    spare = wanted - size({"action": "bundle", "items": [least] * count})
    shares = [spare // count + (n < spare % count) for n in range(count)]
    items = [least | {"wording": "ü" * (1 + share // 2) + "x" * (share % 2)} for share in shares]
    return {"action": "bundle", "items": items}


def stored():
    return {
        draft["id"]: (draft["version"], size(draft["proposal"]), counted(draft["proposal"]))
        for page in server.pages("/drafts?limit=50")
        for draft in page["drafts"]
    }


def take_step(drafts):
    """Most bundles are drawn to fill the room that's left, give or take a byte."""
    step = random.choice(["save"] * 4 + ["rewrite"] * 6 + ["discard", "publish"])
    chosen = random.choice(list(drafts))
    version, old_size, old_count = drafts[chosen] if step != "save" else (0, 0, 0)
    if step in ["discard", "publish"]:
        request = ("DELETE", f"/drafts/{chosen}") if step == "discard" else ("POST", f"/drafts/{chosen}/publish", {"version": version})
        server.call(*request)
        del drafts[chosen]
        return

    room = LIMIT - sum(count for _, _, count in drafts.values()) + old_count
    wanted = random.choice([room - 1, room, room + 1, room + 1, old_size - 1, random.randrange(1_500_000)])
    proposal = bundle_of(min(max(wanted, 300), 1_500_000)) if random.random() < 0.85 else single
    if step == "save":
        status, reply = server.send("POST", "/drafts", proposal)
    else:
        status, reply = server.send("PUT", f"/drafts/{chosen}", {"version": version, "proposal": proposal})

    if counted(proposal) <= max(room, 0) or size(proposal) <= old_size:
        assert status == (201 if step == "save" else 200), (step, status, reply)
        drafts[reply["id"]] = (version + 1, size(proposal), counted(proposal))
    else:
        assert status == 507 and reply["error"] == "full", (step, status, size(proposal) - room)


random.seed(1)
with Server("drawn") as server:
    server.open_site()
    for _ in range(44):
        server.draft(**bundle_of(1_500_000))
    expected = stored()
    for _ in range(3):
        for _ in range(100):
            take_step(expected)
        server.restart()
        assert stored() == expected

with Server() as server:
    server.open_site()
    drafts = [server.draft(**large) for _ in range(80)]
    check_full()
    server.restart()
    check_full()

    # The other refusals come first.
    unknown = {"action": "bundle", "items": large["items"][1:] + [announcement("W1", hour(0), hour(1))]}
    assert server.send("POST", "/drafts", unknown)[0] == 409
    assert server.send("PUT", f"/drafts/{server.draft(**single)}", {"version": 1, "proposal": unknown})[0] == 409

    server.announce(0, 1)
    assert read_as_trader("/capacity")["as_of_release"] == 2
    server.call("DELETE", f"/drafts/{drafts[0]}")
    server.draft(**large)
    check_full()
