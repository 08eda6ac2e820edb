#!/usr/bin/env python3
"""Has the built server publish a slow release, while colleagues write.

The store lets a writer that has waited for 10 s go first, so the release has to take longer than
that, but under 25 s. Its length in days is fitted to the machine, unless it's the first argument.
"""
import sys, time
from concurrent.futures import ThreadPoolExecutor
from built_server import ADMIN, Server, day, well_outage, wells_from

SHORTEST, AIM = 13, 16


def draft_shutdown(days):
    for n in range(len(plants), days):
        plants.append(server.call("POST", "/plants", wells_from(day(n), 1000 + n % 2)))
    return server.draft(action="bundle", items=[well_outage(n, day(0), day(days)) for n in range(200)])


def fitting_days():
    draft = draft_shutdown(200)
    began = time.monotonic()
    server.call("GET", f"/drafts/{draft}/preview")
    return int(200 * AIM / (time.monotonic() - began))


def write_meanwhile(status, *request):
    time.sleep(2)
    colleague = server.caller()
    first = colleague.send(*request)
    if first[0] != 503:
        assert first[0] == status, (request, first)
        return
    publishing.result()
    assert colleague.send(*request)[0] == status, request


days = int(sys.argv[1]) if len(sys.argv) > 1 else None
for attempt in range(5):
    with Server(f"data{attempt}") as server, ThreadPoolExecutor(50) as pool:
        server.sign_in()
        plants = []
        days = days or fitting_days()
        draft = draft_shutdown(days)

        began = time.monotonic()
        publishing = pool.submit(server.caller().send, "POST", f"/drafts/{draft}/publish", {"version": 1})
        others = [
            pool.submit(write_meanwhile, 200, "POST", "/login", ADMIN),
            pool.submit(write_meanwhile, 201, "POST", "/drafts", well_outage(499, day(0), day(1))),
        ]
        status, release = publishing.result()
        seconds = time.monotonic() - began
        print(f"{days} days: {status} in {seconds:.1f} s")
        for other in others:
            other.result()

        # The machine's speed varies, so the release may have been too slow or too quick for this test.
        if status == 422 and seconds >= 25:
            days = days * AIM // 30
            continue
        assert status == 201, release
        assert release["release"] == len(plants) + 1
        assert release["revisions"] == [{"number": n, "revision": 1} for n in range(1, 201)]
        if seconds >= SHORTEST:
            break
        days = int(days * AIM / seconds)
else:
    sys.exit("no release took the right time")
