#!/usr/bin/env python3
"""Has the built server publish a slow release, while colleagues call every route that writes.

The store lets a writer that has waited for 10 s go first, so the release has to take longer than
that, but under 25 s. Its length in days is fitted to the machine, unless it's the first argument.
"""
import sys, threading, time
from concurrent.futures import ThreadPoolExecutor
from built_server import ADMIN, Server, read_as_trader
from samples import WELLS, announcement, day, era, wells

SHORTEST, AIM = 13, 16


def draft_shutdown(days):
    for n in range(len(plants), days):
        plants.append(server.set_plant(day(n), wells(rate=1000 + n % 2)))
    return server.draft(action="bundle", items=[announcement(well, day(0), day(days)) for well in WELLS[:200]])


def fitting_days():
    draft = draft_shutdown(200)
    began = time.monotonic()
    server.call("GET", f"/drafts/{draft}/preview")
    return int(200 * AIM / (time.monotonic() - began))


def person(name):
    return {"name": name, "password": f"{name}'s password"}


def add_person(name):
    return server.call("POST", "/staff", person(name) | {"role": "engineer"})["id"]


def signed_in(name):
    add_person(name)
    caller = server.caller()
    caller.token = caller.call("POST", "/login", person(name))["token"]
    return caller


def every_write():
    """Each has its caller, the status that it has to end with, and its request."""
    small = announcement("W499", day(0), day(1))
    server.set_plant(day(-1), wells())
    return [
        (server.caller(), 200, "POST", "/login", ADMIN),
        (signed_in("lena"), 204, "POST", "/logout"),
        (signed_in("paul"), 200, "POST", "/password", {"old_password": "paul's password", "password": "a better one"}),
        (server.caller(), 201, "POST", "/staff", person("nina") | {"role": "engineer"}),
        (server.caller(), 204, "PUT", f"/staff/{add_person('rita')}/role", {"role": "admin"}),
        (server.caller(), 204, "DELETE", f"/staff/{add_person('dirk')}"),
        (server.caller(), 201, "POST", "/drafts", small),
        (server.caller(), 200, "PUT", f"/drafts/{server.draft(**small)}", {"version": 1, "proposal": small}),
        (server.caller(), 204, "DELETE", f"/drafts/{server.draft(**small)}"),
        (server.caller(), 201, "POST", f"/drafts/{server.draft(**small)}/publish", {"version": 1}),
        (server.caller(), 201, "POST", "/plants", era(day(-2), wells())),
        (server.caller(), 200, "DELETE", f"/plants/{day(-1)}"),
    ]


def write(caller, status, *request):
    """A write that publishes nothing may get 503, and then has to work once the release is out."""
    reply = caller.send(*request)
    if reply[0] == 503 and "/publish" not in request[1] and "/plants" not in request[1]:
        ended.wait()
        reply = caller.send(*request)
    assert reply[0] == status, (request[:2], reply)


def keep_signing_in():
    caller = server.caller()
    while not ended.is_set():
        write(caller, 200, "POST", "/login", person("emil"))


def keep_reading():
    while not ended.wait(0.1):
        began = time.monotonic()
        assert "full" in read_as_trader("/gas-days/2027-01-02") and time.monotonic() - began < 8


days = int(sys.argv[1]) if len(sys.argv) > 1 else None
for attempt in range(5):
    with Server(f"data{attempt}") as server, ThreadPoolExecutor(50) as pool:
        server.sign_in()
        plants = []
        days = days or fitting_days()
        draft = draft_shutdown(days)
        writes, ended = every_write(), threading.Event()
        add_person("emil")

        # Some sign-ins are already under way when the release begins.
        others = [pool.submit(work) for work in [keep_reading] + [keep_signing_in] * 3]
        time.sleep(0.5)
        began = time.monotonic()
        publishing = pool.submit(server.caller().send, "POST", f"/drafts/{draft}/publish", {"version": 1})
        publishing.add_done_callback(lambda _, ended=ended: ended.set())
        time.sleep(2)
        others += [pool.submit(write, *each) for each in writes]
        status, release = publishing.result()
        seconds = time.monotonic() - began
        print(f"{days} days: {status} in {seconds:.1f} s")
        for other in others:
            other.result()

        # The machine's speed varies, so the release may have been too slow or too quick for this test.
        if status == 422 and seconds >= 25:
            days = days * AIM // 30
            continue
        assert status == 201, release
        assert release["release"] == len(plants) + 2
        assert release["revisions"] == [{"number": n, "revision": 1} for n in range(1, 201)]
        if seconds >= SHORTEST:
            break
        days = int(days * AIM / seconds)
else:
    sys.exit("no release took the right time")
