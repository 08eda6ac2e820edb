# Gas storage outage bulletins

This HTTP service tells traders how fast one gas storage site can take gas in (*injection*) and
deliver it (*withdrawal*). When equipment is out of service, it works out how much capacity is lost,
and publishes that to all traders at the same moment. Traders don't sign in.

- A **plant** describes the site from a given time on. It lists the compressors, dryers and wells,
  which are its *units*, and how they're connected in each direction. A series carries the least of
  its parts, and a parallel group carries their sum.
- A **draft** is a proposal to announce a unit's outage, or to revise or withdraw one. An engineer
  writes it, and only staff can see it.
- A **bulletin** is the numbered public notice of one outage, which a duty officer publishes from a
  draft. Its `losses` are what the outage takes away beyond the bulletins with lower numbers. It's
  never edited, but gets a new *revision*, and the old ones stay readable.
- A **release** is one act of publishing. Changing a bulletin or the plant can change the losses of
  other bulletins, which then get *linked revisions* in the same release.

Rates are in kWh/h, times are RFC 3339, and a period includes its `from` and not its `to`. NOTES.md has
the finer rules, and AGENTS.md shows a programmer around the code.

## From a plant to a bulletin

Build the server and start it. The two settings create the first admin, who may do all that an
engineer or a duty officer may.

    stet build
    ADMIN_NAME=ada ADMIN_PASSWORD='a long password' tmp/main

It listens on `HOST`:`PORT` (127.0.0.1:8080), and keeps its data in the folder `DATA` (data/). In
another shell, sign in and describe the plant:

```sh
URL=http://127.0.0.1:8080
field() { python3 -c "import json, sys; print(json.load(sys.stdin)['$1'])"; }
TOKEN=$(curl -s $URL/login --json '{"name": "ada", "password": "a long password"}' | field token)
staff() { curl -s -H "Authorization: Bearer $TOKEN" "$@"; }

# Two compressors in parallel feed one well, which withdraws through a dryer.
staff $URL/plants --json '{"from": "2027-01-01T06:00:00+01:00", "plant": {
  "units": [{"name": "K1", "kind": "compressor"}, {"name": "K2", "kind": "compressor"},
            {"name": "W1", "kind": "well"}, {"name": "D1", "kind": "dryer"}],
  "injection": {"series": [
    {"parallel": [{"unit": {"name": "K1", "rate": 600000}}, {"unit": {"name": "K2", "rate": 600000}}]},
    {"unit": {"name": "W1", "rate": 1000000}}]},
  "withdrawal": {"series": [
    {"unit": {"name": "W1", "rate": 1400000}}, {"unit": {"name": "D1", "rate": 900000}}]}}}'
```

Draft a week's outage of the compressor K1, and preview what publishing it would do:

```sh
DRAFT=$(staff $URL/drafts --json '{"action": "announce", "wording": "Overhaul of K1", "outage":
  {"unit": "K1", "from": "2027-04-01T06:00:00+02:00", "to": "2027-04-08T06:00:00+02:00"}}' | field id)
PREVIEW=$(staff $URL/drafts/$DRAFT/preview)
echo "$PREVIEW"
```

The preview has a short text called `figures`, which stands for the losses that it shows. Send that
back when you publish, and the draft goes out only if those losses still hold:

```sh
FIGURES=$(echo "$PREVIEW" | field figures)
staff $URL/drafts/$DRAFT/publish --json '{"version": 1, "figures": "'$FIGURES'"}'
```

Any trader can now read the bulletin and the capacity. K2 alone injects 600,000 of the usual
1,000,000 kWh/h, so the bulletin shows a loss of 400,000.

```sh
curl -s $URL/bulletins/1
curl -s "$URL/capacity?from=2027-04-01T00:00:00Z&to=2027-05-01T00:00:00Z"
```

## Routes

Each role may also do what those above it in the table may.

| Who | Route | What it does |
|-|-|-|
| Anyone | `GET /capacity?from&to` | Full, available and unavailable capacity. By default, for a year from now |
| | `GET /gas-days/:date` | A gas day's capacity, and each bulletin's loss in it, in whole MWh |
| | `GET /bulletins?from&to&after&limit` | The current bulletins whose outages overlap that time. By default, from now on |
| | `GET /bulletins/:number` | A bulletin's current revision |
| | `GET /bulletins/:number/revisions/:revision` | Any revision, as it was published |
| | `GET /releases?after&limit`, `GET /releases/:number` | The releases in order, each with its revisions. Poll this for news |
| | `POST /login`, `GET /healthz` | |
| `engineer` | `GET /drafts?cursor&limit`, `GET /drafts/:id` | Read drafts |
| | `POST /drafts` | Drafts a proposal (below) |
| | `PUT /drafts/:id` | Rewrites one, given `{"version", "proposal"}` |
| | `DELETE /drafts/:id` | Discards one |
| | `GET /drafts/:id/preview` | The revisions that publishing it now would make, their `figures`, and the capacity during its outage |
| | `GET /plants?cursor&limit` | The plant, and each change to it, in order of time |
| | `POST /password`, `POST /logout` | The first takes `{"old_password", "password"}` |
| `duty_officer` | `POST /drafts/:id/publish` | Publishes a draft, given the `{"version", "figures"}` of its preview |
| | `POST /plants` | Publishes the plant that's in service from a time on |
| | `DELETE /plants/:from` | Takes back the plant that begins at exactly that time, and replies with the release |
| `admin` | `GET /staff`, `POST /staff` | Lists staff, or adds `{"name", "password", "role"}` |
| | `PUT /staff/:id/role`, `DELETE /staff/:id` | Sets a `{"role"}`, or dismisses someone |

`after` is the last number that you've seen, and `cursor` is the `next` of the page before, which
only the last page lacks. Replies with the same `as_of_release` are from the same state. An error is
`{"error": code, "message": …}`. A write may be retried with an `Idempotency-Key`.

## Drafts and their figures

A draft holds one of these proposals. An outage may have an `available_percent`, if the unit is only
slowed.

    {"action": "announce", "outage": {…}, "wording": "…"}
    {"action": "revise", "supersedes": {"number": 1, "revision": 1}, "outage": {…}, "wording": "…"}
    {"action": "withdraw", "supersedes": {"number": 1, "revision": 2}, "wording": "…"}
    {"action": "bundle", "items": […]}

Another release may change a draft's losses between its preview and its publishing. With the
preview's `figures`, publishing gets 409 `figures_changed` unless the draft's own losses, the
bulletins that get linked revisions and the losses of each are just as previewed. The draft is then
kept, to be previewed again. For a breakdown that can't wait, leave `figures` out, and the draft is
published with whatever losses it has by then.

## Changing the plant

A plant lasts until the next one's `from`, and replaces one with the same `from`. `POST /plants`
publishes it at once, with no draft.

When a plant is taken back, the one before it lasts until the next. If there was none before it,
there's no capacity until the next. A plant that has been replaced isn't kept, so taking back its
replacement doesn't bring it back.

An outage gets 409 `unknown_unit` unless its unit is in the plant at every moment of it. A change of
plant gets 409 `unit_in_outage` if it would take a unit away at some moment of a current bulletin's
outage, even a past one. The message names the lowest such bulletin, and its unit. Taking a plant back
can get that refusal too.

## Bundles

A bundle is a proposal with 1 to 200 items, which go out as one release. It's drafted, previewed and
published like any other. This one shuts the whole site down for a week in May:

```sh
out() { echo '{"action": "announce", "wording": "Site shutdown", "outage":
  {"unit": "'$1'", "from": "2027-05-01T06:00:00+02:00", "to": "2027-05-08T06:00:00+02:00"}}'; }
DRAFT=$(staff $URL/drafts --json '{"action": "bundle",
  "items": ['"$(out K1), $(out K2), $(out W1), $(out D1)"']}' | field id)
FIGURES=$(staff $URL/drafts/$DRAFT/preview | field figures)
staff $URL/drafts/$DRAFT/publish --json '{"version": 1, "figures": "'$FIGURES'"}'
```

To move that shutdown, publish a bundle that revises its four bulletins. An item is an `announce`,
a `revise` or a `withdraw`, or one of these, which do what the routes for plants do:

    {"action": "set_plant", "from": "…", "plant": {…}}
    {"action": "take_back_plant", "from": "…"}

A bad item, a nested bundle, or two items for one bulletin or for one plant's `from`, gets 400.

- **It's judged by where it ends.** New bulletins are numbered in the list's order. Each item's
  bulletin gets one revision, with its final losses, and any other gets a linked revision only if its
  losses end up different. The release's `cause` is
  `{"bundle": {"bulletins": […], "plant_changes": […]}}`.
- **It's refused whole,** on saving, previewing or publishing. The first item that can't go out gives
  its usual 409, with `item`, its place counted from 1. Taking back a plant that isn't there is
  `unknown_plant`. Then comes `unit_in_outage`, and then `figures_changed`.
- **Its preview** lists the revisions by bulletin number. The `capacity` spans the items' outages, as
  they were and as they will be, and the 365 days from each plant item's `from`. With a plant item,
  `figures` covers the `full` of that capacity too.
- **Its `plant_changes`,** in the preview, has `{"from", "until", "replaces"}` for each plant item, in
  the items' order. `until` is when the next plant begins once the bundle is out, and is left out if
  there's none. `replaces` is true if a plant now begins at that `from`. `figures` covers each `until`,
  and the plant that each item replaces or takes back, or that there's none.

Drafted bundles may take 64 MiB together, counted as their proposals' JSON. Saving or rewriting one
past that gets 507 `full`, and changes nothing. Other drafts don't count, and aren't refused for it.
Nor is discarding, publishing, or rewriting to something smaller.

### Renaming or removing a unit during its outage

This takes a bundle. If D1 is out from 1 to 11 April as bulletin 1, this one renames it from the 5th,
and traders never see its capacity as back:

    {"action": "bundle", "items": [
      {"action": "revise", "supersedes": {"number": 1, "revision": 1}, "wording": "Goes on as D1a",
       "outage": {"unit": "D1", "from": "2027-04-01T00:00:00Z", "to": "2027-04-05T00:00:00Z"}},
      {"action": "announce", "wording": "Formerly D1",
       "outage": {"unit": "D1a", "from": "2027-04-05T00:00:00Z", "to": "2027-04-11T00:00:00Z"}},
      {"action": "set_plant", "from": "2027-04-05T00:00:00Z", "plant": {…with D1a for D1…}}]}

If the unit really goes, leave out the `announce`. If an outage overruns a renaming that's already
published, announce the rest under the unit's new name.

## Gas days

Traders can also read a day's totals. Just after the first example, `curl -s $URL/gas-days/2027-04-02`
gives that gas day in whole MWh:

    {"as_of_release": 2, "date": "2027-04-02",
     "from": "2027-04-02T04:00:00Z", "to": "2027-04-03T04:00:00Z",
     "full": {"injection": 24000, "withdrawal": 21600},
     "available": {"injection": 14400, "withdrawal": 21600},
     "unavailable": {"injection": 9600, "withdrawal": 0},
     "bulletins": [{"number": 1, "revision": 1, "injection": 9600, "withdrawal": 0}]}

- A gas day runs from 06:00 German time on its date to 06:00 on the next, so it has 23 or 25 hours
  when the clocks change. In every year, German time is taken as UTC+2 from 01:00 UTC on the last
  Sunday of March to 01:00 UTC on the last Sunday of October, and otherwise as UTC+1.
- `bulletins` has every current bulletin whose outage overlaps the day, even one that loses nothing,
  by number and without paging. Each has what its losses come to within the day.
- Each amount is less than 1 MWh from the exact one. They're rounded so that the bulletins add up
  exactly to `unavailable`, which is `full` minus `available`.
- **Read the day again after any release.** Because of that rounding, a bulletin's amount may move by
  1 MWh although it has no new revision.
- The date is written `YYYY-MM-DD`, in the years 2000 to 2999. Any other gets 400 `bad_date`.

## Running a site

### Copying the data

**A data folder that was cut short after a crash starts with releases missing.** The server can't tell
that from a write which the crash interrupted, so it only logs a line, and then uses the missing
releases' numbers again. So never copy the folder of a server that's running or has crashed:

1. If it has crashed, start it once on its own folder.
2. Note the `as_of_release` of `GET /releases`. Stop the server with SIGTERM, and wait until it has exited.
3. Copy the whole folder, as with `cp -a data copy`, and compare the two with `diff -r data copy`.
   After a stop like that it has a `state.end`, by which the server refuses a copy that's cut short.
4. Start a server on a copy with `DATA_THERE=1`, and check its `as_of_release` before traders can reach it.

### Long histories

There's no limit on the number of plants, but these remain:
- All plants are kept in memory, and should fit in half of `STET_MEMORY` (by default, the machine's).
  Ten years of daily plants of 500 wells take 0.3 GB, or 3 GB if each well is inside 16 groups.
- A read gets 30 s. Reading the capacity for those ten years takes 0.3 s, or 2 s with the groups. If
  too many such reads are under way, the next may get 429.
- A release gets 25 s, and its time grows with its outages times the plants that they last through.
  200 outages through four years of the simpler plants take about 15 s. A change of plant beneath one
  ten-year outage takes 0.3 s, or 3 s with the groups.

## What makes sure of it

The proofs have these limits:
- They trust the store, and take it that the stored figures were right when the server started.
  Nothing checks those figures then.
- They don't show that a valid request is accepted, which is tested. They say nothing of one that
  panics, or runs out of time or memory.
- Those about replies cover what src/views.stet works out. Reading a request's date, times or number,
  and sending the answer as JSON, are only tested.

**Proved, of the figures,** for injection and withdrawal:
- At every moment, available capacity is what the series and parallel connections leave, with the
  plant that's in service and the outages of the current bulletins. It's never below zero or above
  full capacity.
- At every moment, a current bulletin's loss is what its outage takes away beyond the lower-numbered
  ones, whatever has been changed since. It's never negative, and a withdrawn bulletin has none.
- List the bulletins for a span. At every moment within that span, their losses add up exactly to the
  full minus the available capacity of the same release. For a list of several pages, that's only
  tested.

**Proved, of a gas day,** for injection and withdrawal:
- Each amount is less than 1 MWh from the exact one.
- It lists just the current bulletins whose outages overlap the day, in order of number.
- Their amounts add up exactly to `unavailable`, which is `full` minus `available`, and no amount is
  negative.
- Each day's amounts are counted from the moment when the day before ends. That this is 06:00 German
  time, and that the reply's `from` and `to` show the same moments, is only tested.

**Proved, of what's published:**
- No route changes or removes a revision or a release. Each reads the same ever after, but for a
  revision's `superseded_by`.
- All that a change publishes is in one release, and no bulletin gets two revisions in it. So a
  bundle's revisions show only the losses that it ends with.
- No route takes a unit out of the plant at any moment of a current bulletin's outage of it. For
  a bundle, that's the outages which stand after it.
- An outage that's new, or whose unit, times or percent change, has its unit in the plant at every
  moment of it. For a revision that changes only the wording, that's only tested.

In the last two, a unit is in the plant if it's among the plant's `units`. That each of those has to
be connected is only tested.

**Proved, of drafts,** partly by the compiler and the limits in package.stet:
- The routes for capacity, gas days, bulletins and releases are handed only what's published, so no
  reply or refusal of theirs can depend on a draft.
- Adding, rewriting, previewing or discarding a draft changes nothing that's published, and nor does
  a refusal to publish one. What publishing a draft does is the same whatever other drafts there are.

Those don't cover how long a reply takes, the server library's own refusals (as when it's too busy),
`/login` or `/healthz`.

**Proved, of the work:** outside a bundle, revising a bulletin works out the later ones' losses again
only for the times at which its outage has changed. So a new wording works out none of them.

**Proved, of slow releases:** no route writes to the store but through src/turns.stet. That this keeps
the other writes from spoiling a release is only tested.

**Checked at every change,** which is refused if it fails (src/state.stet):
- Only a duty officer or an admin changes what's published.
- No new loss is negative, and the stored losses add up wherever the change could have affected
  them. This is a second guard for what's proved, and doesn't look at which bulletin has a loss.

**Checked whenever a draft is published with `figures`:** the release that's about to go out has that
same `figures`, which is a SHA-256 hash. `publish_draft` is proved to keep no release that fails the
check. That it's given what the officer sent, and that the hash covers what the preview showed, is
only tested.

**Only tested:**
- Each proposal is published with its own outage, wording, reason and unit kind, or refused for the
  right reason, and each plant takes effect as it was sent, until it's replaced or taken back. A
  linked revision keeps the wording, and a bulletin whose figures don't change gets none. A slow
  model predicts every revision and release, through changes of layout, and is compared with the
  board and with the server's replies, amid drafts and restarts. That covers reading a query, paging
  and the JSON too.
- The model predicts bundles too: their numbering, each item's own revision, which others are linked,
  the `cause`, and which item is refused. The 400s and the preview's span are tested by examples.
- A gas day shows the right release, date, times and revisions, which the model checks along with its
  amounts. It reads the same after a restart, and a bad date gets 400. Its 06:00 start is checked for
  every date from 2000 to 2999.
- A change of plant gets `unit_in_outage` only if it would take a unit away, and the lowest bulletin
  is named. The model predicts that too.
- Every route gives a trader the same bytes with and without drafts that are new, revise a bulletin,
  are bundles, or are rewritten, discarded or refused. How long they take isn't compared.
- Each route refuses the wrong roles, and an officer publishes the version that they read.
- A draft with a preview's `figures` goes out with those losses, and a plant item with that full
  capacity, in place of the same plant and until the same time, if those still stand. It's otherwise
  refused and kept, whatever is published in between. A restart makes no difference.
- A release, even a bundle, is seen and saved whole or not at all, despite races, crashes and disk
  faults.
- A release that takes over 10 s goes out while colleagues sign in and call every other route that
  writes, and traders' reads go on meanwhile.
- A release that's too large gets 413, and one that's too slow gets 422, and nothing of it is seen
  or saved. Scripts in test/ drive the built server past both limits.
- A bundle gets 507 `full` just when it would take the drafted ones past 64 MiB, to the byte.
- The largest plant, draft and bundle that NOTES.md allows are accepted, and `GET /plants` reads a long
  history back.
- Ten years of daily plants of 500 wells can be read and changed, and each change goes out by its own
  route with the figures that it has as a bundle.
- Withdrawing a short outage, or changing the plant for the last hour of long ones, is quick. So is
  taking that plant back.

test/large_site.py runs the built server with 500 units. With 20,000 outages, a new bulletin took at
most 15 ms, and a revision that had to work all of them out again took 1.5 s. In test/large_bundle.py,
a bundle revises 200 year-long outages among 10,000. That took 1 s with the others spread over ten
years, and 5 s with all of them in one. In test/large_gas_day.py, a gas day with over 9,000 bulletins
took 50 ms to read.
