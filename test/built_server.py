"""Starts and calls the built server, for the scripts in this folder."""
import collections, copy, datetime, http.client, json, os, re, subprocess, time
from concurrent.futures import ThreadPoolExecutor
from samples import announcement, era, hour, wells

ADMIN = {"name": "ada", "password": "a long password"}
COMPACT = {"ensure_ascii": False, "separators": (",", ":")}

# The seconds that each route's slowest call has taken, since they were last printed.
slowest = collections.defaultdict(float)


class Server:
    def __init__(self, data=None):
        """`data` names its folder. With none, the server uses its default."""
        self.data, self.token = data, None

    def __enter__(self):
        self.start()
        return self

    def __exit__(self, *_):
        self.kill()
        print_slowest("at the end")

    def start(self):
        env = dict(os.environ, ADMIN_NAME=ADMIN["name"], ADMIN_PASSWORD=ADMIN["password"])
        if self.data:
            env["DATA"] = self.data
        with open("server.log", "a") as log:
            self.process = subprocess.Popen([env["PROGRAM"]], env=env, stdout=subprocess.PIPE, stderr=log)
        assert self.process.stdout.readline(), "the server didn't start"
        self.connection = connect()

    def caller(self):
        """The same person on a connection of their own, to call from another thread."""
        other = copy.copy(self)
        other.connection = connect()
        return other

    def kill(self):
        self.process.kill()
        self.process.wait()

    def restart(self):
        self.kill()
        self.start()

    def shut_down(self):
        self.process.terminate()
        assert self.process.wait() == 0

    def send(self, method, path, body=None, style=COMPACT):
        headers = {"content-type": "application/json"}
        if self.token:
            headers["authorization"] = "Bearer " + self.token
        return exchange(self.connection, method, path, body and json.dumps(body, **style).encode(), headers)

    def call(self, method, path, body=None, style=COMPACT):
        status, reply = self.send(method, path, body, style)
        assert status < 300, (method, path, status, reply)
        return reply

    def pages(self, path):
        """Each page of the drafts or the plants. The path has a query already."""
        page = {"next": ""}
        while "next" in page:
            page = self.call("GET", f"{path}&cursor={page['next']}")
            yield page

    def sign_in(self):
        self.token = self.call("POST", "/login", ADMIN)["token"]

    def open_site(self):
        self.sign_in()
        self.set_plant(hour(0), wells(["W0"]))

    def set_plant(self, start, plant):
        return self.call("POST", "/plants", era(start, plant))

    def draft(self, **proposal):
        return self.call("POST", "/drafts", proposal)["id"]

    def publish(self, draft, version=1, **figures):
        return self.call("POST", f"/drafts/{draft}/publish", {"version": version, **figures})

    def approve(self, draft, version=1):
        """Previews a draft, and publishes it with those figures."""
        return self.publish(draft, version, figures=self.call("GET", f"/drafts/{draft}/preview")["figures"])

    def announce(self, first, length, percent=0, wording="Overhaul"):
        return self.publish(self.draft(**announcement("W0", hour(first), hour(first + length), percent, wording)))

    def everything(self):
        """All that's stored, as staff and traders read it."""
        return [
            *(self.call("GET", path) for path in ["/plants", "/drafts", f"/capacity?from={hour(0)}"]),
            *public_pages(f"/bulletins?from={hour(0)}&limit=200", "bulletins", "number"),
            *public_pages("/releases?limit=200", "releases", "release"),
        ]

    def check_refused_whole(self, status, path, body):
        before = self.everything()
        last_release = before[-1]["as_of_release"]
        longest_wait = 0
        with ThreadPoolExecutor() as pool:
            asked = pool.submit(self.send, "POST", path, body)
            while not asked.done():
                began = time.monotonic()
                assert read_as_trader("/releases?limit=1")["as_of_release"] == last_release
                longest_wait = max(longest_wait, time.monotonic() - began)
                time.sleep(0.05)
        print(f"{asked.result()}, and a trader waited at most {longest_wait:.2f} s")
        assert asked.result()[0] == status
        assert self.everything() == before

        # The refused release has used no number, and the next one saves none of it.
        release = self.announce(9000, 1)
        assert release["release"] == last_release + 1
        assert release["revisions"] == [{"number": last_release, "revision": 1}]
        after = self.everything()
        assert all(bulletin["revision"] == 1 for page in after for bulletin in page.get("bulletins", []))
        self.restart()
        assert self.everything() == after and after[:2] == before[:2]


def connect():
    return http.client.HTTPConnection("127.0.0.1", int(os.environ["PORT"]), timeout=120)


def exchange(connection, method, path, text, headers):
    began = time.monotonic()
    connection.request(method, path, text, headers)
    reply = connection.getresponse()
    answer = reply.read()
    route = method + " " + re.sub(r"/[^/]*\d[^/]*", "/…", path.split("?")[0])
    slowest[route] = max(slowest[route], time.monotonic() - began)
    return reply.status, json.loads(answer or "null")


def print_slowest(stage):
    print(f"slowest calls {stage}:", ", ".join(f"{route} {seconds * 1000:.0f} ms" for route, seconds in slowest.items()))
    slowest.clear()


def read_as_trader(path):
    status, reply = exchange(connect(), "GET", path, None, {})
    assert status == 200, (path, status, reply)
    return reply


def public_pages(path, items, key):
    """Each page of the bulletins or the releases. The path has a query already."""
    page = {items: [{key: 0}], "has_more": True}
    while page["has_more"]:
        page = read_as_trader(f"{path}&after={page[items][-1][key]}")
        yield page


def list_bulletins(query):
    return [each for page in public_pages(f"/bulletins?{query}", "bulletins", "number") for each in page["bulletins"]]


def check_gas_day(date):
    """Compares a gas day with what a trader would work out from the other routes, and returns it."""
    day = read_as_trader(f"/gas-days/{date}")
    parse, microsecond, mwh = datetime.datetime.fromisoformat, datetime.timedelta(microseconds=1), 3_600_000_000_000
    start, end = parse(day["from"]), parse(day["to"])

    def check(shown, periods):
        lengths = [max((min(parse(p["to"]), end) - max(parse(p["from"]), start)) // microsecond, 0) for p in periods]
        for direction in ["injection", "withdrawal"]:
            exact = sum(period[direction] * length for period, length in zip(periods, lengths))
            assert abs(shown[direction] * mwh - exact) < mwh

    span = f"from={day['from']}&to={day['to']}"
    capacity = read_as_trader(f"/capacity?{span}")
    for name in ["full", "available", "unavailable"]:
        check(day[name], capacity[name])

    for shown, bulletin in zip(day["bulletins"], list_bulletins(span), strict=True):
        assert (shown["number"], shown["revision"]) == (bulletin["number"], bulletin["revision"])
        check(shown, bulletin["losses"])

    for direction in ["injection", "withdrawal"]:
        lost = sum(bulletin[direction] for bulletin in day["bulletins"])
        assert lost == day["unavailable"][direction] == day["full"][direction] - day["available"][direction]
    return day
