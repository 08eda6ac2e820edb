# Notes

## Open questions about the spec
- **Which of two overlapping outages is charged with a loss that they share?** The spec asks for
  each outage's "extra loss", but not what it's extra to. Here it's extra to the bulletins with
  lower numbers, and a revision keeps its number. So a new bulletin never changes an older one, and
  a bulletin may show no loss at all while an older one already accounts for it.
- **Do traders sign in?** The bulletins are called public, so anyone may read them.
- **Can the plant change?** The spec doesn't say. Here a duty officer describes it from a given time
  on, so that a new well doesn't rewrite the figures for the years before it was drilled.
- **May the past be corrected?** Here it may, since a breakdown is reported after it has begun. The
  superseded revisions show what traders had been told.

## What must always hold
1. At every moment, the losses in current bulletins add up exactly to full capacity minus available
   capacity, for injection and for withdrawal.
2. No outage is said to add capacity, and available capacity is never below zero or above full.
3. No trader can learn of a draft, through any total, number or reply.
4. A published bulletin is only ever superseded, and its original wording stays readable.
5. A revision and the linked revisions of just those bulletins whose figures it changes reach all
   traders at the same moment.
6. Only a duty officer publishes, and what goes out is the draft that they read.
