# Gas storage outage bulletins

This HTTP service tells traders how fast one gas storage site can take gas in (*injection*) and
deliver it (*withdrawal*). When equipment is out of service, it works out how much capacity is lost,
and publishes that to all traders at the same moment. Traders don't sign in.

- A **plant** describes the site from a given time on. It lists the compressors, dryers and wells,
  which are its *units*, and how they're connected in each direction. A series carries the least of
  its parts, and a parallel group carries their sum.
- A **draft** is a proposal to announce a unit's outage, or to revise or withdraw one. An engineer
  writes it, and only staff can see it.
- A **bulletin** is the numbered public notice of one outage, which a duty officer publishes from a
  draft. Its `losses` are what the outage takes away beyond the bulletins with lower numbers. It's
  never edited, but gets a new *revision*, and the old ones stay readable.
- A **release** is one act of publishing. Changing a bulletin or the plant can change the losses of
  other bulletins, which then get *linked revisions* in the same release.

Rates are in kWh/h, times are RFC 3339, and a period includes its `from` and not its `to`. NOTES.md has
the finer rules, and AGENTS.md shows a programmer around the code.

## From a plant to a bulletin

Build the server and start it. The two settings create the first admin, who may do all that an
engineer or a duty officer may.

    stet build
    ADMIN_NAME=ada ADMIN_PASSWORD='a long password' tmp/main

It listens on `HOST`:`PORT` (127.0.0.1:8080), and keeps its data in the folder `DATA` (data/). In
another shell, sign in and describe the plant:

```sh
URL=http://127.0.0.1:8080
field() { python3 -c "import json, sys; print(json.load(sys.stdin)['$1'])"; }
TOKEN=$(curl -s $URL/login --json '{"name": "ada", "password": "a long password"}' | field token)
staff() { curl -s -H "Authorization: Bearer $TOKEN" "$@"; }

# Two compressors in parallel feed one well, which withdraws through a dryer.
staff $URL/plants --json '{"from": "2027-01-01T06:00:00+01:00", "plant": {
  "units": [{"name": "K1", "kind": "compressor"}, {"name": "K2", "kind": "compressor"},
            {"name": "W1", "kind": "well"}, {"name": "D1", "kind": "dryer"}],
  "injection": {"series": [
    {"parallel": [{"unit": {"name": "K1", "rate": 600000}}, {"unit": {"name": "K2", "rate": 600000}}]},
    {"unit": {"name": "W1", "rate": 1000000}}]},
  "withdrawal": {"series": [
    {"unit": {"name": "W1", "rate": 1400000}}, {"unit": {"name": "D1", "rate": 900000}}]}}}'
```

Draft a week's outage of the compressor K1, and preview what publishing it would do:

```sh
DRAFT=$(staff $URL/drafts --json '{"action": "announce", "wording": "Overhaul of K1", "outage":
  {"unit": "K1", "from": "2027-04-01T06:00:00+02:00", "to": "2027-04-08T06:00:00+02:00"}}' | field id)
PREVIEW=$(staff $URL/drafts/$DRAFT/preview)
echo "$PREVIEW"
```

The preview has a short text called `figures`, which stands for the losses that it shows. Send that
back when you publish, and the draft goes out only if those losses still hold:

```sh
FIGURES=$(echo "$PREVIEW" | field figures)
staff $URL/drafts/$DRAFT/publish --json '{"version": 1, "figures": "'$FIGURES'"}'
```

Any trader can now read the bulletin and the capacity. K2 alone injects 600,000 of the usual
1,000,000 kWh/h, so the bulletin shows a loss of 400,000.

```sh
curl -s $URL/bulletins/1
curl -s "$URL/capacity?from=2027-04-01T00:00:00Z&to=2027-05-01T00:00:00Z"
```

## Routes

Each role may also do what those above it in the table may.

| Who | Route | What it does |
|-|-|-|
| Anyone | `GET /capacity?from&to` | Full, available and unavailable capacity. By default, for a year from now |
| | `GET /gas-days/:date` | A gas day's capacity, and each bulletin's loss in it, in whole MWh |
| | `GET /bulletins?from&to&after&limit` | The current bulletins whose outages overlap that time. By default, from now on |
| | `GET /bulletins/:number` | A bulletin's current revision |
| | `GET /bulletins/:number/revisions/:revision` | Any revision, as it was published |
| | `GET /releases?after&limit`, `GET /releases/:number` | The releases in order, each with its revisions. Poll this for news |
| | `POST /login`, `GET /healthz` | |
| `engineer` | `GET /drafts?cursor&limit`, `GET /drafts/:id` | Read drafts |
| | `POST /drafts` | Drafts a proposal (below) |
| | `PUT /drafts/:id` | Rewrites one, given `{"version", "proposal"}` |
| | `DELETE /drafts/:id` | Discards one |
| | `GET /drafts/:id/preview` | The revisions that publishing it now would make, their `figures`, and the capacity during its outage |
| | `GET /plants?cursor&limit` | The plant, and each change to it, in order of time |
| | `POST /password`, `POST /logout` | The first takes `{"old_password", "password"}` |
| `duty_officer` | `POST /drafts/:id/publish` | Publishes a draft, given the `{"version", "figures"}` of its preview |
| | `POST /plants` | Publishes the plant that's in service from a time on |
| | `DELETE /plants/:from` | Takes back the plant that begins at exactly that time, and replies with the release |
| `admin` | `GET /staff`, `POST /staff` | Lists staff, or adds `{"name", "password", "role"}` |
| | `PUT /staff/:id/role`, `DELETE /staff/:id` | Sets a `{"role"}`, or dismisses someone |

`after` is the last number that you've seen, and `cursor` is the `next` of the page before, which
only the last page lacks. Replies with the same `as_of_release` are from the same state. An error is
`{"error": code, "message": …}`. A write may be retried with an `Idempotency-Key`.

## Drafts and their figures

A draft holds one of these proposals. An outage may have an `available_percent`, if the unit is only
slowed.

    {"action": "announce", "outage": {…}, "wording": "…"}
    {"action": "revise", "supersedes": {"number": 1, "revision": 1}, "outage": {…}, "wording": "…"}
    {"action": "withdraw", "supersedes": {"number": 1, "revision": 2}, "wording": "…"}
    {"action": "bundle", "items": […]}

Another release may change a draft's losses between its preview and its publishing. With the
preview's `figures`, publishing gets 409 `figures_changed` unless the draft's own losses, the
bulletins that get linked revisions and the losses of each are just as previewed. The draft is then
kept, to be previewed again. For a breakdown that can't wait, leave `figures` out, and the draft is
published with whatever losses it has by then.

## Changing the plant

A plant lasts until the next one's `from`, and replaces one with the same `from`. `POST /plants`
publishes it at once, with no draft.

When a plant is taken back, the one before it lasts until the next. If there was none before it,
there's no capacity until the next. A plant that has been replaced isn't kept, so taking back its
replacement doesn't bring it back.

An outage gets 409 `unknown_unit` unless its unit is in the plant at every moment of it. A change of
plant gets 409 `unit_in_outage` if it would take a unit away at some moment of a current bulletin's
outage, even a past one. The message names the lowest such bulletin, and its unit. Taking a plant back
can get that refusal too.

## Bundles

A bundle is a proposal with 1 to 200 items, which go out as one release. It's drafted, previewed and
published like any other. This one shuts the whole site down for a week in May:

```sh
out() { echo '{"action": "announce", "wording": "Site shutdown", "outage":
  {"unit": "'$1'", "from": "2027-05-01T06:00:00+02:00", "to": "2027-05-08T06:00:00+02:00"}}'; }
DRAFT=$(staff $URL/drafts --json '{"action": "bundle",
  "items": ['"$(out K1), $(out K2), $(out W1), $(out D1)"']}' | field id)
FIGURES=$(staff $URL/drafts/$DRAFT/preview | field figures)
staff $URL/drafts/$DRAFT/publish --json '{"version": 1, "figures": "'$FIGURES'"}'
```

To move that shutdown, publish a bundle that revises its four bulletins. An item is an `announce`,
a `revise` or a `withdraw`, or one of these, which do what the routes for plants do:

    {"action": "set_plant", "from": "…", "plant": {…}}
    {"action": "take_back_plant", "from": "…"}

A bad item, a nested bundle, or two items for one bulletin or for one plant's `from`, gets 400.

- **It's judged by where it ends.** New bulletins are numbered in the list's order. Each item's
  bulletin gets one revision, with its final losses, and any other gets a linked revision only if its
  losses end up different. The release's `cause` is
  `{"bundle": {"bulletins": […], "plant_changes": […]}}`.
- **It's refused whole,** on saving, previewing or publishing. The first item that can't go out gives
  its usual 409, with `item`, its place counted from 1. Taking back a plant that isn't there is
  `unknown_plant`. Then comes `unit_in_outage`, and then `figures_changed`.
- **Its preview** lists the revisions by bulletin number. The `capacity` spans the items' outages, as
  they were and as they will be, and the 365 days from each plant item's `from`. With a plant item,
  `figures` covers the `full` of that capacity too.
- **Its `plant_changes`,** in the preview, has `{"from", "until", "replaces"}` for each plant item, in
  the items' order. `until` is when the next plant begins once the bundle is out, and is left out if
  there's none. `replaces` is true if a plant now begins at that `from`. `figures` covers each `until`,
  and the plant that each item replaces or takes back, or that there's none.

Drafted bundles may take 64 MiB together, counted as their proposals' JSON. Saving or rewriting one
past that gets 507 `full`, and changes nothing. Other drafts don't count, and aren't refused for it.
Nor is discarding, publishing, or rewriting to something smaller.

### Renaming or removing a unit during its outage

This takes a bundle. If D1 is out from 1 to 11 April as bulletin 1, this one renames it from the 5th,
and traders never see its capacity as back:

    {"action": "bundle", "items": [
      {"action": "revise", "supersedes": {"number": 1, "revision": 1}, "wording": "Goes on as D1a",
       "outage": {"unit": "D1", "from": "2027-04-01T00:00:00Z", "to": "2027-04-05T00:00:00Z"}},
      {"action": "announce", "wording": "Formerly D1",
       "outage": {"unit": "D1a", "from": "2027-04-05T00:00:00Z", "to": "2027-04-11T00:00:00Z"}},
      {"action": "set_plant", "from": "2027-04-05T00:00:00Z", "plant": {…with D1a for D1…}}]}

If the unit really goes, leave out the `announce`. If an outage overruns a renaming that's already
published, announce the rest under the unit's new name.

## Gas days

Traders can also read a day's totals. Just after the first example, `curl -s $URL/gas-days/2027-04-02`
gives that gas day in whole MWh:

    {"as_of_release": 2, "date": "2027-04-02",
     "from": "2027-04-02T04:00:00Z", "to": "2027-04-03T04:00:00Z",
     "full": {"injection": 24000, "withdrawal": 21600},
     "available": {"injection": 14400, "withdrawal": 21600},
     "unavailable": {"injection": 9600, "withdrawal": 0},
     "bulletins": [{"number": 1, "revision": 1, "injection": 9600, "withdrawal": 0}]}

- A gas day runs from 06:00 German time on its date to 06:00 on the next, so it has 23 or 25 hours
  when the clocks change. In every year, German time is taken as UTC+2 from 01:00 UTC on the last
  Sunday of March to 01:00 UTC on the last Sunday of October, and otherwise as UTC+1.
- `bulletins` has every current bulletin whose outage overlaps the day, even one that loses nothing,
  by number and without paging. Each has what its losses come to within the day.
- Each amount is less than 1 MWh from the exact one. They're rounded so that the bulletins add up
  exactly to `unavailable`, which is `full` minus `available`.
- **Read the day again after any release.** Because of that rounding, a bulletin's amount may move by
  1 MWh although it has no new revision.
- The date is written `YYYY-MM-DD`, in the years 2000 to 2999. Any other gets 400 `bad_date`.

## Running a site

### Copying the data

**A data folder that was cut short after a crash starts with releases missing.** The server can't tell
that from a write which the crash interrupted, so it only logs a line, and then uses the missing
releases' numbers again. So never copy the folder of a server that's running or has crashed:

1. If it has crashed, start it once on its own folder.
2. Note the `as_of_release` of `GET /releases`. Stop the server with SIGTERM, and wait until it has exited.
3. Copy the whole folder, as with `cp -a data copy`, and compare the two with `diff -r data copy`.
   After a stop like that it has a `state.end`, by which the server refuses a copy that's cut short.
4. Start a server on a copy with `DATA_THERE=1`, and check its `as_of_release` before traders can reach it.

### Long histories

There's no limit on the number of plants, but these remain:
- All plants are kept in memory, and should fit in half of `STET_MEMORY` (by default, the machine's).
  Ten years of daily plants of 500 wells take 0.3 GB, or 3 GB if each well is inside 16 groups.
- A read gets 30 s. Reading the capacity for those ten years takes 0.3 s, or 2 s with the groups. If
  too many such reads are under way, the next may get 429.
- A release gets 25 s, and its time grows with its outages times the plants that they last through.
  200 outages through four years of the simpler plants take about 15 s. A change of plant beneath one
  ten-year outage takes 0.3 s, or 3 s with the groups.

### Many outages

These times are from the scripts in test/, on a plant of 500 units:
- With 20,000 outages, a new bulletin took at most 15 ms, and a revision that had to work all of them
  out again took 1.5 s.
- A bundle that revises 200 year-long outages among 10,000 took 1 s with the others spread over ten
  years, and 5 s with all of them in one.
- A gas day with over 9,000 bulletins took 50 ms to read.

## What is proved, and what is only tested

`stet prove` checks the proofs, and `stet test --scripts` runs the tests.

### Proved

Each rule about amounts is proved for both injection and withdrawal.

- **Capacity.** At every moment, available capacity is what the connections of the plant in service
  leave, given the current bulletins' outages. It's never below zero or above full capacity.
- **Losses.** At every moment, a current bulletin's loss is what its outage takes away beyond the
  lower-numbered ones. It's never negative, and a withdrawn bulletin has none. Throughout a span, the
  bulletins listed for it add up exactly to the same release's full minus available capacity. For a
  list of several pages, that sum is only tested.
- **Gas days.** A gas day lists just the current bulletins that overlap it, in order. They add up
  exactly to `unavailable`, which is `full` minus `available`. Each amount is less than 1 MWh from the
  exact one, and none is negative. Each day is counted from the end of the day before. That this is
  06:00 German time, and is what `from` and `to` show, is only tested.
- **Releases.** Every revision and release reads the same ever after, but for `superseded_by`. A change
  is one release, which revises no bulletin twice. Outside a bundle, revising a bulletin works the later
  ones out again only for the times at which its outage has changed.
- **Units.** No change takes a unit out of the plant's `units` during an outage that stands after that
  change. A new or changed outage has its unit there throughout. That's only tested for a revision of
  the wording alone, and so is the rule that each of the `units` has to be connected.
- **Drafts.** No reply of the routes for capacity, gas days, bulletins and releases can depend on a
  draft. Saving, rewriting, previewing or discarding one changes nothing that's published, and nor does
  a refusal to publish it. Publishing one does the same whatever other drafts there are. This rests
  partly on the compiler and package.stet. It doesn't cover a reply's speed, `/login`, `/healthz`, or
  the server library's own refusals, as when it's too busy.
- **Slow releases.** All the routes that write go through src/turns.stet. That this keeps them from
  spoiling a release is only tested. The server library's own upkeep doesn't wait for a release, and
  no test covers that.

The proofs trust the store, and assume that the stored figures were right when the server started,
which nothing checks. They don't show that a valid request is accepted, and say nothing of one that
panics or runs out of time or memory. For a reply, they cover what src/views.stet works out, but not
reading the request or sending the JSON.

### Checked as the server runs

- A change to what's published is refused unless a duty officer or an admin makes it.
- As a second guard, it's refused if a new loss is negative, or if the losses that it could affect
  don't add up. That check doesn't look at which bulletin has a loss.
- A draft that's published with `figures` is refused unless its release has that same SHA-256 hash, and
  it's proved that no release which fails this check is kept. That the check is given what the officer
  sent, and that the hash covers what the preview showed, is only tested.

### Only tested

- **Against a slow model.** The model predicts every revision, release and refusal, for single drafts,
  bundles and changes of plant. That covers wordings, unit kinds, numbering, which bulletins are linked,
  and which item or bulletin a refusal names. It checks gas days too. It's compared with the server's
  replies amid drafts and restarts, which also tests queries, paging and the JSON.
- **On a simulated server.** Each route refuses the wrong roles and bad requests, and an officer
  publishes the version that they read. Approved figures go out or nothing does, whatever is published
  in between. Traders get the same bytes with and without drafts. A release is seen and saved whole or
  not at all, despite races, crashes and disk faults.
- **On the built server.** The largest plant, draft and bundle are accepted, and the limits on drafts
  are exact. A release that's too large or too slow is refused whole. One that takes over 10 s goes out
  while colleagues write and traders read. Ten years of daily plants can be read and changed, with the
  same figures by their own routes as in bundles. Small changes beneath long outages are quick.
