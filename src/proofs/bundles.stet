// Terms and lemmas about a bundle that's partway out.
part of board

spec fn Board.is_above_all(self, number: Int) -> Bool {
  every other: Int {
    if @outages.row(other) is not none { other < number }
  }
}

// Whether each entry is for a bulletin that stands, or for a new one.
spec fn Board.allows(self, entries: Entries) -> Bool {
  every number, entry in entries {
    (entry.reason is :withdrawn) == (entry.outage is none)
      and if @is_sound() {
        number >= 1 and (@outages.row(number) is not none or @is_above_all(number))
      }
  }
}

spec fn come_from(entries: Entries, items: [Item]) -> Bool {
  every _, entry in entries {
    entry.outage is none or any item in items { item.outage() == entry.outage }
  }
}

spec fn has_outages_after(before: Outages, after: Outages, entries: Entries) -> Bool {
  every number: Int {
    after.row(number)
      == if entries.get(number) is some(entry) { entry.outage } else { before.row(number) }
  }
}

// Whether the entries' outages are counted, and `eras` has the plants for them.
spec fn Board.awaits(self, entries: Entries, eras: [Era]) -> Bool {
  every number, entry in entries {
    @outages.row(number) == entry.outage
      and if entry.outage is some(outage) {
        entry.reason is not :withdrawn and has_plants_for(eras, @plants, outage)
      }
  }
}

spec fn Board.is_planned_by(self, plan: Plan) -> Bool {
  identical(plan.after.revisions, @revisions)
    and identical(plan.after.releases, @releases)
    and differ_only_during(@plants, plan.after.plants, plan.plant_spans)
    and has_outages_after(@outages, plan.after.outages, plan.entries)
    and @allows(plan.entries)
    and plan.after.awaits(plan.entries, plan.eras)
}

// Whether a bulletin has just one more revision, which is right, if it has an entry, and otherwise
// is as it was.
spec fn Board.has_entry(self, before: Board, number: Int, entry: Entry?) -> Bool {
  if entry is some(own) {
    @revision_count(number) == before.revision_count(number) + 1
      and @counts_outage_of(number)
      and @has_right_losses(number)
      and if own.outage is some(outage) { has_unit_throughout(@plants, outage) }
  } else {
    @revision_count(number) == before.revision_count(number)
      and identical(latest(@revisions, number), latest(before.revisions, number))
  }
}

// Whether a bulletin is new, or its outage acts as it did outside the spans.
spec fn is_unchanged_outside(was: Outage?, now: Outage?, spans: [Span]) -> Bool {
  was is none or every at: Moment {
    is_in_any(spans, at) or (is_matched(was, now, at) and is_matched(now, was, at))
  }
}

// Once the entries have their revisions, only other bulletins can be wrong, and only in the spans.
proof fn only_others_are_wrong(
  before: Board,
  after: Board,
  entries: Entries,
  exposed: Exposed,
  spans: [Span],
) {
  require before.is_sound(), before.allows(entries), is_numbered_from_one(after.revisions)
  require has_outages_after(before.outages, after.outages, entries)
  require every number: Int { after.has_entry(before, number, entries.get(number)) }
  require differ_only_during(
    before.plants,
    after.plants,
    if exposed is :every_bulletin { spans } else { [] },
  )
  require every number, entry in entries {
    (if exposed is :above(lowest) { number >= lowest })
      and is_unchanged_outside(before.outages.row(number), entry.outage, spans)
  }

  claim after.awaits_links(exposed, spans)

  prove every number: Int {
    after.counts_outage_of(number)
      and (after.has_right_losses(number) or after.awaits_link(number, exposed, spans))
  } by {
    if not entries.has(number)
        and after.outages.row(number) is some(outage)
        and latest(after.revisions, number) is some(current) {
      old_earlier = outages_below(before.outages, number)
      earlier = outages_below(after.outages, number)
      its_spans = if exposed.has(number) { spans } else { [] }
      prove every at: Moment {
        is_in_any(its_spans, at)
          or (has_likes_in(old_earlier, earlier, at) and has_likes_in(earlier, old_earlier, at))
      } by {
        if not is_in_any(its_spans, at) {
          lower_outages_have_likes(after.outages, before.outages, number, at)
          lower_outages_have_likes(before.outages, after.outages, number, at)
        }
      }

      losses_stay_right(
        before.plants, after.plants, old_earlier, earlier, outage, current.losses, its_spans,
      )
    }
  }
}
