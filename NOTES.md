# Notes

## Open questions about the spec
None.

## What must always hold
These hold for every release, whether it's of a single draft, a bundle, or a plant that's posted or
taken back. Comments in src/ cite them by number.

1. At every moment, the losses in current bulletins add up exactly to full capacity minus available
   capacity, for injection and for withdrawal. So do a gas day's whole MWh, and its `unavailable` is
   that difference.
2. No outage is said to add capacity, and available capacity is never below zero or above full. No
   amount of a gas day is negative.
3. No trader can learn of a draft, through any total, number or reply. A reply's speed doesn't count.
4. A published bulletin is only ever superseded. Every earlier revision and release still reads as it
   was published, with its original wording.
5. A release reaches all traders whole, at one moment, or not at all, and no reply or revision shows a
   state between a bundle's items. It revises no bulletin twice, and links just those others whose
   losses end up different.
6. Only a duty officer publishes, and what goes out is the draft that they read.
7. No change of plant takes a unit away during its published outage. That goes for past outages,
   slowed units and outages that show no loss, but not for drafts or withdrawn bulletins. For a
   bundle, it compares the plants before and after, for the outages that then stand.
8. When an officer approves figures, those figures go out, or nothing does. A plant item then replaces
   only the plant that was there at its preview, and lasts until the time that the preview showed.
9. Each amount of a gas day is less than 1 MWh from the exact one, and the same release always gives
   the same reply.
10. Each gas day begins at the moment when the one before it ends.
11. A change of plant that a bundle of one item can publish also goes out by its own route.
12. Another caller's sign-in or draft never makes a release fail, unless it changes that release's own
    draft.

## Other rules
These are the ones that neither SPEC.md nor README.md gives.

### Plants and outages
- Injection and withdrawal are separate networks, and a unit is in each at most once.
- Before the first plant there's no capacity.
- An outage is of one unit and has an end, which is revised if it was only an estimate.
- A slowed unit keeps 1 to 99 percent of its rate in both directions, rounded down to a whole kWh/h.
  If a unit has several outages at once, the worst one counts.
- An outage follows its unit's name. A unit that changes only its kind, rates or connections hasn't
  been taken away.
- Older data may have a bulletin whose unit is missing from the plant. It causes no loss for that time.
  It can be withdrawn, but a revision of it needs its unit in the plant throughout.
- Times are shown in UTC, are kept to the microsecond, and have to be in the years 0 to 9999. They have
  a fraction of a second, even if it's `.000`, but for a gas day's `from` and `to`.

### Bulletins
- A revision keeps its bulletin's number. A new bulletin never changes an older one, and may itself
  show no loss at all.
- The past may be corrected.
- A bulletin's `unit_kind` is what its unit first is during the outage, going by the plants after the
  release that last announced or revised it. A linked revision or a withdrawal doesn't look it up again.
- A withdrawal is a last revision with no losses. The bulletin leaves the list of current ones, and its
  number isn't used again.
- A linked revision keeps the wording, so figures that were typed into the wording aren't updated.
- A gas day's `full` and `unavailable` are rounded down, and `available` is what's left. A bulletin's
  fraction of a MWh is carried on to the next by number, so a new bulletin changes no older one's amount.
- Traders aren't shown the plant's layout, or who published.

### Drafts and bundles
- All staff share the drafts, and an officer may publish their own. A published draft is removed.
- A draft to revise or withdraw is refused once someone has published another for that bulletin.
  A linked revision doesn't count.
- A bundle's order changes nothing that it publishes but its new bulletins' numbers. `supersedes` and
  `take_back_plant` never refer to another item.
- A bundle's item gets its revision, and its release goes out, even if it changes no figure.
- A flawed plant in a bundle gets the 400 that `POST /plants` gives, with the item's place in its
  message.
- If saving a very large bundle is retried with its `Idempotency-Key`, it's saved once, but the retry
  gets 409 `already_done` in place of the draft.

### Previews and `figures`
- A preview has empty lists for `capacity` if its only item is a plant at the very last time.
- A bundle with no plant item has an empty `plant_changes`, and any other draft's preview has none.
- `figures` doesn't stand for a draft or a wording. Of the preview's `capacity` it covers only `full`,
  and that only with a plant item. Any other text gets `figures_changed`, even an empty one, and null
  gets 400.
- For `figures`, a plant that's posted again with the same units and connections, in the same order,
  is the same plant.
- `figures_changed` comes after the other 409s, but may come before 413.

### Staff
- An admin chooses a new person's first password, and can't change their own role or dismiss
  themselves. A dismissed person's name can't be used again.

### Limits
- Sizes: 500 units nested 20 groups deep, 1,000,000,000 kWh/h for a unit, 64 characters in its name,
  4,000 in a wording, 200 rows in a page, and 10,000 drafts. A plant's or a bundle's JSON may take
  16 MiB, and any other body 256 KiB.
- The 64 MiB for drafted bundles counts each `proposal` as `GET /drafts/:id` writes it, however it was
  sent. A rewrite that's no larger than the draft it replaces is never refused for room, even if that
  draft wasn't a bundle. `full` comes after the 400s and 409s.
- A release that takes over 25 s or 1 GiB to work out, or over 64 MiB to save, is refused whole, with
  422 or 413, and stays refused. A bulletin can then be shortened in steps, each of which traders
  see. A plant can't be split.
- A release's `published_at` is when work on it began, so traders see a large one some seconds
  later. Other releases wait for it, however long that takes. Other writes and sign-ins wait too, but
  get 503 if they run out of time, or were under way when a release of over 3 s began.
- A shutdown lets the release that's being worked out finish. Those behind it aren't published.
