# Reviews

## 2027-01-07, of 5e3d275

I found no wrong figure and no trace of a draft. Two requests fail on a long history of large plants.

### What I tried, on the built server
- 6,000 random proposals, bundles and changes of plant, with restarts, against a model of my own. It
  compared refusals, previews, losses, linked revisions, old revisions and gas days. The times were
  around the clock changes and the end of 2999, and a microsecond either side of 06:00. All agreed.
- Odd dates, times, names, wordings and page numbers, and misspelled or repeated fields.
- Strangers, wrong roles, dismissed staff, and two admins dismissing each other.
- Retries with an `Idempotency-Key`, two callers publishing one draft, kills while publishing, a second
  server on the same folder, and a journal that's damaged or cut short.
- 10,000 drafts, 10,000 outages on 500 units, a million revisions, 100 traders at once, and up to
  11,000 plants.

### Bugs
Both need a very large site that publishes a plant for every day. They begin with 1,825 calls of
`POST /plants`, one for each day from `2027-01-01T05:00:00Z`, and no outages. Each plant has the
wells W0 to W499, at 1,000 kWh/h, in one `parallel` group for each direction. 200 such plants are
enough if each well is inside 16 `series` groups, as in test/many_plants.py, which stops at 150.

1. **An early plant can't be corrected or taken back by its own routes.**
   - Input: `POST /plants` from `2027-01-02T05:00:00Z` with the wells at 999, or
     `DELETE /plants/2027-01-02T05:00:00Z`.
   - Right answer: 201 or 200, with a release. The past may be corrected, and this changes one day
     and revises no bulletin. NOTES.md refuses only a release that takes over 25 s, or 64 MiB to save.
   - What it did: 413 `over_memory`, "nothing was saved, so ask for less at once", in 0.2 s. There's
     no less to ask for, and a restart doesn't help. The same change goes out as a bundle of one item.
2. **Traders can't read the capacity across that history.**
   - Input: `GET /capacity?from=2027-01-01T05:00:00Z&to=2031-12-31T05:00:00Z`. With the 200 nested
     plants, a plain `GET /capacity` on 7 January 2027 does it too.
   - Right answer: 200. For the five years that's one period in each list, under 400 bytes. Neither
     README.md nor NOTES.md limits the span or the number of plants.
   - What it did: 507 `over_memory`, "ask for less at a time". Shorter spans and gas days still work.

### For the owner to decide
Each of these follows from a gap that README.md or NOTES.md names. All begin with README.md's plant.

1. **Should a gas day's amount change with no new revision?** K1 is out from 10:00 to 10:10 and from
   12:00 to 12:10 on 1 February, and the two bulletins show 66 and 67 MWh. Withdraw the first, and the
   second shows 66, still at revision 1. The ticket allows it, but a trader who refreshes only the
   bulletins that a release names is then 1 MWh out.
2. **Should a replaced plant be kept?** Post a plant with a mistyped rate and the same `from` as the
   only one, and take it back. `GET /plants` is then empty, and every gas day shows no capacity. No
   route can read the first plant again, so it has to be typed in afresh.
3. **Should `figures` notice another officer's change of plant?** It missed these two, and both got 201:
   - Preview a bundle that sets a plant. Someone posts another with the same `from`. Publishing the
     bundle with its `figures` replaces theirs without a word.
   - Preview a bundle that cuts K2 to 100,000 from 11 January 2027, with the usual plant due back in
     March 2028. Someone takes that later plant back. The cut then goes out for ever, since `figures`
     looks only 365 days ahead.
4. **Should the server start on a journal that was cut short after a crash?** I killed it at release
   41, and cut the journal in half, as a bad copy might. It started at release 19, with one line in
   its log, and so would use published numbers again. The store can't tell that from a torn write.
   After a clean stop, it refuses the same damage.

## 2027-01-07, of 2de49d0

I looked where the review above didn't, and found no wrong figure and no lost data. There's one new bug,
and the first bug above reaches further than it says.

### What I tried, on the built server
- Upgrading the data of df11c52, the first build with recorded types, after a kill and after a clean
  stop. It had drafts, and a bulletin whose unit was renamed during its outage. All read the same.
- Passwords, signing out, German and look-alike names, guessing, and a dismissed first admin after a
  restart. One `Idempotency-Key` for other callers, bodies and routes.
- A disk that takes no more, and a data folder that's linked, or is moved, removed or replaced in use.
- Plants nested 500,000 deep, and paging through plants from the year 0 to 9999.
- Traders, sign-ins and other writes during a slow release, and drafts that fill the memory.
- An ordinary site with a long past: 30 units, a plant a day for ten years, and 7,400 outages. It served
  400 traders at once, and a stranger who flooded it with ten-year queries shut no other address out.

### Bugs
Both begin with one `POST /plants` for each day from `2027-01-01T05:00:00Z`. Each plant has the wells
W0 to W499 in one `parallel` group for each direction, at 1,000 and 1,001 kWh/h on alternate days.

1. **A release that takes over about 10 s is thrown away if anyone signs in or saves a draft meanwhile.**
   - Input: 1,461 plants. Draft a bundle that announces W0 to W199 as out for all of those days, and
     publish it. Two seconds later, send a valid `POST /login`, or a `POST /drafts`. That release takes
     14 to 17 s here, so scale the days for another machine.
   - Right answer: 201, which it gets when nobody else writes. NOTES.md gives a release 25 s, and says
     "Other writes and sign-ins wait meanwhile". It's the store that gives way, but that's the promise.
   - What it did: 503 `unavailable`, "it can't be done now", after 13 to 17 s, and nothing was published.
     The other caller went first. That happened in all four tries, and the reply doesn't tell the officer
     to keep colleagues off. Releases of 7 to 9 s went out, and a wrong password does no harm.
2. **With one long outage, even the newest plant can't be posted or taken back by its own routes.** This
   is the 413 of the review above, which saw it only for an early plant.
   - Input: 1,826 plants, which are all accepted. Publish an outage of W0 for 4,000 days from the first.
     Then `POST /plants` for the next day, or `DELETE /plants/2031-12-31T05:00:00Z`, which is the last.
   - Right answer: 201 or 200, with one linked revision. As a bundle of one item, the new plant goes out
     in 0.3 s.
   - What it did: 413 `over_memory` for both, in 0.1 s. So the site's daily routine stops working.

### For the owner to decide
1. **Should drafts have a limit on their total size?** NOTES.md allows 10,000 of 16 MiB each, and README.md
   leaves the server library's refusals out of its proof of secrecy. With `STET_MEMORY=1G`, one engineer
   saved about 820 bundles of 200 wordings of 4,000 characters, and then smaller ones until those were
   refused too. An officer then got 507 on publishing an ordinary outage. On the ordinary site, a
   trader's `GET /capacity` for the ten years went from 200 to 503 "low on memory", through drafts alone,
   which rule 3 forbids. Once the drafts were discarded, it got one 500 `over_cpu`, and then 200 again.
