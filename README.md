# Gas storage outage bulletins

An HTTP service for one gas storage site. Engineers draft outages of compressors, dryers and wells,
and a duty officer publishes them as numbered bulletins. Anyone can read the bulletins, and the
capacity that's left through time.

A bulletin's `losses` are what its outage takes away beyond the bulletins with lower numbers. So
revising or withdrawing one can change the figures of later ones, which then get linked revisions.
All of those go out together, as one *release*. Rates are in kWh/h, times are RFC 3339, and a period
includes its `from` and not its `to`. NOTES.md has the finer rules.

## Running it

    stet build
    ADMIN_NAME=ada ADMIN_PASSWORD='a long password' tmp/main

It listens on `HOST`:`PORT` (127.0.0.1:8080), and keeps its data in the folder `DATA` (data/). The
two settings above create the first admin. In another shell:

```sh
URL=http://127.0.0.1:8080
field() { python3 -c "import json, sys; print(json.load(sys.stdin)['$1'])"; }
TOKEN=$(curl -s $URL/login --json '{"name": "ada", "password": "a long password"}' | field token)
staff() { curl -s -H "Authorization: Bearer $TOKEN" "$@"; }

# Two compressors in parallel feed one well, which withdraws through a dryer.
staff $URL/plants --json '{"from": "2027-01-01T06:00:00+01:00", "plant": {
  "units": [{"name": "K1", "kind": "compressor"}, {"name": "K2", "kind": "compressor"},
            {"name": "W1", "kind": "well"}, {"name": "D1", "kind": "dryer"}],
  "injection": {"series": [
    {"parallel": [{"unit": {"name": "K1", "rate": 600000}}, {"unit": {"name": "K2", "rate": 600000}}]},
    {"unit": {"name": "W1", "rate": 1000000}}]},
  "withdrawal": {"series": [
    {"unit": {"name": "W1", "rate": 1400000}}, {"unit": {"name": "D1", "rate": 900000}}]}}}'

DRAFT=$(staff $URL/drafts --json '{"action": "announce", "wording": "Overhaul of K1", "outage":
  {"unit": "K1", "from": "2027-04-01T06:00:00+02:00", "to": "2027-04-08T06:00:00+02:00"}}' | field id)
staff $URL/drafts/$DRAFT/preview
staff $URL/drafts/$DRAFT/publish --json '{"version": 1}'

curl -s $URL/bulletins/1    # 400,000 kWh/h of injection is lost
curl -s "$URL/capacity?from=2027-04-01T00:00:00Z&to=2027-05-01T00:00:00Z"
```

Earlier builds didn't revise a bulletin whose outage began over 31 years after a new plant's `from`.
If your data is from one, publish the first plant again, unchanged. That gives a linked revision to
each bulletin whose losses are wrong, and to no other.

## Routes

Each role may also do what those above it in the table may.

| Who | Route | What it does |
|-|-|-|
| Anyone | `GET /capacity?from&to` | Full, available and unavailable capacity. By default, for a year from now |
| | `GET /bulletins?from&to&after&limit` | The current bulletins whose outages overlap that time. By default, from now on |
| | `GET /bulletins/:number` | A bulletin's current revision |
| | `GET /bulletins/:number/revisions/:revision` | Any revision, as it was published |
| | `GET /releases?after&limit`, `GET /releases/:number` | The releases in order, each with its revisions. Poll this for news |
| | `POST /login`, `GET /healthz` | |
| `engineer` | `GET /drafts?cursor&limit`, `GET /drafts/:id` | Read drafts |
| | `POST /drafts` | Drafts a proposal (below) |
| | `PUT /drafts/:id` | Rewrites one, given `{"version", "proposal"}` |
| | `DELETE /drafts/:id` | Discards one |
| | `GET /drafts/:id/preview` | The revisions that publishing it now would make, and the capacity during its outage |
| | `GET /plants` | The plant, and each change to it |
| | `POST /password`, `POST /logout` | The first takes `{"old_password", "password"}` |
| `duty_officer` | `POST /drafts/:id/publish` | Publishes a draft, given the `{"version"}` that was read |
| | `POST /plants` | Publishes the plant that's in service from a time on |
| `admin` | `GET /staff`, `POST /staff` | Lists staff, or adds `{"name", "password", "role"}` |
| | `PUT /staff/:id/role`, `DELETE /staff/:id` | Sets a `{"role"}`, or dismisses someone |

A proposal is one of these. An outage may have an `available_percent`, if the unit is only slowed.

    {"action": "announce", "outage": {…}, "wording": "…"}
    {"action": "revise", "supersedes": {"number": 1, "revision": 1}, "outage": {…}, "wording": "…"}
    {"action": "withdraw", "supersedes": {"number": 1, "revision": 2}, "wording": "…"}

`after` is the last number that you've seen. Replies with the same `as_of_release` are from the same
state. An error is `{"error": code, "message": …}`. A write may be retried with an `Idempotency-Key`.

## What makes sure of it

**Proved,** for any plants and outages that the calculation is given, and at every moment:
- Available capacity is what the series and parallel connections leave. It's never below zero or
  above full capacity.
- An outage's loss is the capacity with the earlier outages, minus that with this one too. It's
  never negative, and such losses add up exactly to full minus available capacity.

It's also proved that no route changes or removes a published revision or release, taking the
store's word for how its tables work.

**Checked at every change,** which is refused if it fails (src/board_rules.stet):
- The stored losses of the current bulletins add up, wherever the change could have affected them.
- All that a change publishes is in one release, and it's made by a duty officer or an admin.

**Checked by the compiler:** a draft can only be read with a signed-in member of staff at hand, and
traders' routes can't call the drafts' module.

**Only tested:**
- Finding the plants and outages to give the calculation, and making linked revisions for just the
  bulletins that change. These are compared with a slow model.
- A trader gets the same replies whether or not there are drafts. How long they take isn't compared.
- Replies show what's stored, each route refuses the wrong roles, and an officer publishes the
  version that they read.
- A release is seen and saved whole or not at all, despite races, crashes and disk faults.

test/large_site.py runs the built server with 500 units. With 20,000 outages, a new bulletin took at
most 30 ms, and a revision that had to work all of them out again took 6 s.
