"""Starts and calls the built server, for the scripts in this folder."""
import copy, datetime, http.client, json, os, subprocess, time
from concurrent.futures import ThreadPoolExecutor
from samples import announcement, era, hour, wells

ADMIN = {"name": "ada", "password": "a long password"}
COMPACT = {"ensure_ascii": False, "separators": (",", ":")}


class Server:
    def __init__(self, data):
        self.data, self.token = data, None

    def __enter__(self):
        self.start()
        return self

    def __exit__(self, *_):
        self.process.kill()
        self.process.wait()

    def start(self):
        env = dict(os.environ, DATA=self.data, ADMIN_NAME=ADMIN["name"], ADMIN_PASSWORD=ADMIN["password"])
        with open(f"{self.data}.log", "a") as log:
            self.process = subprocess.Popen([env["PROGRAM"]], env=env, stdout=subprocess.PIPE, stderr=log)
        assert self.process.stdout.readline(), "the server didn't start"
        self.connection = connect()

    def caller(self):
        """The same person on a connection of their own, to call from another thread."""
        other = copy.copy(self)
        other.connection = connect()
        return other

    def restart(self):
        self.__exit__()
        self.start()

    def send(self, method, path, body=None, style=COMPACT):
        headers = {"content-type": "application/json"}
        if self.token:
            headers["authorization"] = "Bearer " + self.token
        text = body and json.dumps(body, **style).encode()
        self.connection.request(method, path, text, headers)
        reply = self.connection.getresponse()
        return reply.status, json.loads(reply.read() or "null")

    def call(self, method, path, body=None, style=COMPACT):
        status, reply = self.send(method, path, body, style)
        assert status < 300, (method, path, status, reply)
        return reply

    def sign_in(self):
        self.token = self.call("POST", "/login", ADMIN)["token"]

    def open_site(self):
        self.sign_in()
        self.set_plant(hour(0), wells(["W0"]))

    def set_plant(self, start, plant):
        return self.call("POST", "/plants", era(start, plant))

    def draft(self, **proposal):
        return self.call("POST", "/drafts", proposal)["id"]

    def announce(self, first, length, percent=0, wording="Overhaul"):
        draft = self.draft(**announcement("W0", hour(first), hour(first + length), percent, wording))
        return self.call("POST", f"/drafts/{draft}/publish", {"version": 1})

    def everything(self):
        """All that's stored, as staff and traders read it."""
        seen = [self.call("GET", path) for path in ["/plants", "/drafts", f"/capacity?from={hour(0)}"]]
        for path, items, key in [(f"/bulletins?from={hour(0)}&", "bulletins", "number"), ("/releases?", "releases", "release")]:
            page = {items: [{key: 0}], "has_more": True}
            while page["has_more"]:
                page = self.call("GET", f"{path}limit=200&after={page[items][-1][key]}")
                seen.append(page)
        return seen

    def check_refused_whole(self, status, path, body):
        before = self.everything()
        last_release = before[-1]["as_of_release"]
        longest_wait = 0
        with ThreadPoolExecutor() as pool:
            asked = pool.submit(self.send, "POST", path, body)
            while not asked.done():
                began = time.monotonic()
                assert read_as_trader("/releases?limit=1")["as_of_release"] == last_release
                longest_wait = max(longest_wait, time.monotonic() - began)
                time.sleep(0.05)
        print(f"{self.data}: {asked.result()}, and a trader waited at most {longest_wait:.2f} s")
        assert asked.result()[0] == status
        assert self.everything() == before

        # The refused release has used no number, and the next one saves none of it.
        release = self.announce(9000, 1)
        assert release["release"] == last_release + 1
        assert release["revisions"] == [{"number": last_release, "revision": 1}]
        after = self.everything()
        assert all(bulletin["revision"] == 1 for page in after for bulletin in page.get("bulletins", []))
        self.restart()
        assert self.everything() == after and after[:2] == before[:2]


def connect():
    return http.client.HTTPConnection("127.0.0.1", int(os.environ["PORT"]), timeout=120)


def read_as_trader(path):
    connection = connect()
    connection.request("GET", path)
    return json.loads(connection.getresponse().read())


def check_gas_day(date):
    """Compares a gas day with what a trader would work out from the other routes, and returns it."""
    began = time.monotonic()
    day = read_as_trader(f"/gas-days/{date}")
    print(f"gas day {date}: {len(day['bulletins'])} bulletins in {time.monotonic() - began:.2f} s")
    parse, microsecond, mwh = datetime.datetime.fromisoformat, datetime.timedelta(microseconds=1), 3_600_000_000_000
    start, end = parse(day["from"]), parse(day["to"])

    def check(shown, periods):
        lengths = [max((min(parse(p["to"]), end) - max(parse(p["from"]), start)) // microsecond, 0) for p in periods]
        for direction in ["injection", "withdrawal"]:
            exact = sum(period[direction] * length for period, length in zip(periods, lengths))
            assert abs(shown[direction] * mwh - exact) < mwh

    span = f"from={day['from']}&to={day['to']}"
    capacity = read_as_trader(f"/capacity?{span}")
    for name in ["full", "available", "unavailable"]:
        check(day[name], capacity[name])

    listed, more = [], True
    while more:
        page = read_as_trader(f"/bulletins?{span}&after={listed[-1] if listed else 0}")
        for bulletin in page["bulletins"]:
            shown = day["bulletins"][len(listed)]
            assert (shown["number"], shown["revision"]) == (bulletin["number"], bulletin["revision"])
            check(shown, bulletin["losses"])
            listed.append(bulletin["number"])
        more = page["has_more"]

    assert len(listed) == len(day["bulletins"])
    for direction in ["injection", "withdrawal"]:
        lost = sum(bulletin[direction] for bulletin in day["bulletins"])
        assert lost == day["unavailable"][direction] == day["full"][direction] - day["available"][direction]
    return day
