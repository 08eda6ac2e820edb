// What the board means, for claims. None of this runs, and it reads the tables' rows directly, so
// it shares no search with the code that it describes.
part of board

type Plants = store.Table<Moment, Plant>
type Revisions = store.Table<(Int, Int), Revision, store.InMemory, RevisionIndexes>
type Outages = store.Table<Int, Outage, store.InMemory, OutageIndexes>

// The plant that's in service at a moment.
spec fn plant_in(plants: Plants, at: Moment) -> Plant? {
  opaque

  claim every from: Moment {
    if is_in_service(plants, from, at) { identical(result, plants.row(from)) }
  }

  claim result is none or any from: Moment { is_in_service(plants, from, at) }

  rows = plants.entries()
  index = rows.find_last_where(((from, _)) => from <= at) else return none
  prove is_in_service(plants, rows[index].0, at)
  rows[index].1
}

spec fn is_in_service(plants: Plants, from: Moment, at: Moment) -> Bool {
  plants.row(from) is not none and from <= at and every later: Moment {
    if from < later <= at { plants.row(later) is none }
  }
}

// Whether the span runs just until the next plant begins, or for ever if none does.
spec fn is_era(plants: Plants, span: Span) -> Bool {
  (every from: Moment {
    if span.from < from < span.to { plants.row(from) is none }
  }) and (plants.row(span.to) is not none or every later: Time { later < span.to })
}

spec fn differ_only_during(before: Plants, after: Plants, spans: [Span]) -> Bool {
  every at: Time {
    is_in_any(spans, at) or identical(plant_in(after, at), plant_in(before, at))
  }
}

// Whether the eras give the right plant for each moment of the outage.
spec fn has_plants_for(eras: [Era], plants: Plants, outage: Outage) -> Bool {
  every at: Moment {
    if outage.covers(at) { identical(plant_at(eras, at), plant_in(plants, at)) }
  }
}

spec fn has_unit(plant: Plant?, name: Str) -> Bool {
  plant is some(in_service) and any unit in in_service.units { unit.name == name }
}

// Whether, at some moment of the outage, its unit is in the plant before and isn't after.
spec fn takes_unit_away(before: Plants, after: Plants, outage: Outage) -> Bool {
  any at: Moment {
    outage.covers(at)
      and has_unit(plant_in(before, at), outage.unit)
      and not has_unit(plant_in(after, at), outage.unit)
  }
}

// Whether no unit has been taken away during the outage of a bulletin that stands.
pub spec fn Board.keeps_units_in_outage(self, before: Board) -> Bool {
  every number: Int {
    if @outages.row(number) is some(outage) { not takes_unit_away(before.plants, @plants, outage) }
  }
}

spec fn has_unit_throughout(plants: Plants, outage: Outage) -> Bool {
  every at: Moment {
    if outage.covers(at) { has_unit(plant_in(plants, at), outage.unit) }
  }
}

// Whether each outage that's new or has changed has its unit in the plant at every moment of it.
pub spec fn Board.has_units_of_new_outages(self, before: Board) -> Bool {
  every number: Int {
    if @outages.row(number) is some(outage) and before.outages.row(number) != outage {
      has_unit_throughout(@plants, outage)
    }
  }
}

spec fn is_during(outage: Outage, span: Span) -> Bool {
  outage.from < span.to and span.from < outage.to
}

// Whether this bulletin stands, and its outage overlaps the span.
pub spec fn Board.stands_during(self, number: Int, span: Span) -> Bool {
  @outages.row(number) is some(outage) and is_during(outage, span)
}

pub spec fn Board.lists(self, rows: [(Int, Outage)], span: Span) -> Bool {
  lists_outages(rows, @outages, span)
}

// Whether these are just the outages that overlap the span, each once, in their bulletins' order.
spec fn lists_outages(rows: [(Int, Outage)], outages: Outages, span: Span) -> Bool {
  (every j in 0..rows.size {
    every i in 0..j { rows[i].0 < rows[j].0 }
  })
    and (every (number, outage) in rows {
      outages.row(number) == outage and is_during(outage, span)
    })
    and (every number: Int {
      if outages.row(number) is some(outage) and is_during(outage, span) {
        rows.has((number, outage))
      }
    })
}

spec fn all_outages(outages: Outages) -> [Outage] {
  opaque

  claim every outage in result {
    any number: Int { outages.row(number) == outage }
  }

  claim every number: Int {
    if outages.row(number) is some(outage) { result.has(outage) }
  }

  outages.entries().map(((_, outage)) => outage)
}

// The outages of the bulletins that stand, and have lower numbers than this.
spec fn outages_below(outages: Outages, number: Int) -> [Outage] {
  opaque

  claim every outage in result {
    any lower: Int { lower < number and outages.row(lower) == outage }
  }

  claim every lower: Int {
    if lower < number and outages.row(lower) is some(outage) { result.has(outage) }
  }

  outages.entries().filter(((lower, _)) => lower < number).map(((_, outage)) => outage)
}

// A bulletin's current revision.
spec fn latest(revisions: Revisions, number: Int) -> Revision? {
  count = revisions.count_in(:under(number))
  if count <= Int.max_value() { revisions.row((number, count)) } else { none }
}

spec fn Board.revision_count(self, number: Int) -> Int { @revisions.count_in(:under(number)) }

pub spec fn Board.revises_none_twice(self, before: Board) -> Bool {
  every number: Int { @revision_count(number) <= before.revision_count(number) + 1 }
}

// The capacity at a moment, with no outages.
pub spec fn Board.full_at(self, direction: Direction, at: Moment) -> Int {
  capacity_at(plant_in(@plants, at), [], direction, at)
}

// The capacity at a moment, with the outage of every bulletin that stands.
pub spec fn Board.available_at(self, direction: Direction, at: Moment) -> Int {
  claim 0 <= result <= @full_at(direction, at)

  proof available_is_within_full(plant_in(@plants, at), all_outages(@outages), direction, at)

  capacity_at(plant_in(@plants, at), all_outages(@outages), direction, at)
}

// The loss that a bulletin's current revision gives for a moment.
pub spec fn Board.stated_loss(self, number: Int, direction: Direction, at: Moment) -> Int {
  current = latest(@revisions, number) else return 0
  rate_at(current.losses, direction, at)
}

// Whether, at every moment, `losses` is what the outage takes away beyond the lower-numbered ones.
spec fn Board.are_losses_of(self, number: Int, outage: Outage, losses: [Period]) -> Bool {
  is_extra_loss(@plants, outages_below(@outages, number), outage, losses)
}

// The same, beyond the outages in `earlier`.
spec fn is_extra_loss(plants: Plants, earlier: [Outage], outage: Outage, losses: [Period]) -> Bool {
  opaque
  every direction: Direction, at: Moment {
    rate_at(losses, direction, at) == loss_at(plant_in(plants, at), earlier, outage, direction, at)
  }
}

// The same, but for the part of the outage that's in one of the spans.
spec fn is_extra_loss_outside(
  plants: Plants,
  earlier: [Outage],
  outage: Outage,
  losses: [Period],
  spans: [Span],
) -> Bool {
  opaque
  every direction: Direction, at: Moment {
    (outage.covers(at) and is_in_any(spans, at))
      or rate_at(losses, direction, at)
        == loss_at(plant_in(plants, at), earlier, outage, direction, at)
  }
}

// Whether capacity is worked out from the outage that a bulletin tells traders about, or from none
// if it's withdrawn.
spec fn Board.counts_outage_of(self, number: Int) -> Bool {
  current = latest(@revisions, number) else return @outages.row(number) is none
  if current.reason is :withdrawn {
    @outages.row(number) is none and current.losses.size == 0
  } else {
    @outages.row(number) == current.outage
  }
}

spec fn Board.has_right_losses(self, number: Int) -> Bool {
  outage = @outages.row(number) else return true
  latest(@revisions, number) is some(current) and @are_losses_of(number, outage, current.losses)
}

spec fn is_numbered_from_one(revisions: Revisions) -> Bool {
  every key: (Int, Int) {
    if revisions.row(key) is not none { key.0 >= 1 }
  }
}

// What's true of the board between changes. `State.rules` has this proved for every route.
pub spec fn Board.is_sound(self) -> Bool {
  opaque
  is_numbered_from_one(@revisions)
    and every number: Int { @counts_outage_of(number) and @has_right_losses(number) }
}

// Whether this bulletin is exposed to a change during one of the spans, and its losses are right
// for every other time.
spec fn Board.awaits_link(self, number: Int, exposed: Exposed, spans: [Span]) -> Bool {
  outage = @outages.row(number) else return false
  exposed.has(number)
    and (any span in spans { is_during(outage, span) })
    and latest(@revisions, number) is some(current)
    and is_extra_loss_outside(
      @plants,
      outages_below(@outages, number),
      outage,
      current.losses,
      spans,
    )
}

// Whether the board is sound, but for the losses that a change could alter.
spec fn Board.awaits_links(self, exposed: Exposed, spans: [Span]) -> Bool {
  opaque
  is_numbered_from_one(@revisions) and every number: Int {
    @counts_outage_of(number)
      and (@has_right_losses(number) or @awaits_link(number, exposed, spans))
  }
}

// The same, where the bulletins in `except` are right already.
spec fn Board.is_ready_to_link(self, exposed: Exposed, spans: [Span], except: Set<Int>) -> Bool {
  @awaits_links(exposed, spans) and every number: Int {
    if except.has(number) { @has_right_losses(number) }
  }
}

// Whether no bulletin but this one has a new revision or outage, and the plants are the same.
spec fn Board.differs_only_in(self, before: Board, number: Int) -> Bool {
  identical(@plants, before.plants)
    and (if number >= 1 and is_numbered_from_one(before.revisions) {
      is_numbered_from_one(@revisions)
    })
    and every other: Int {
      if other != number {
        identical(@outages.row(other), before.outages.row(other))
          and identical(latest(@revisions, other), latest(before.revisions, other))
          and @revision_count(other) == before.revision_count(other)
      }
    }
}

spec fn Board.keeps_releases_of(self, before: Board) -> Bool {
  every number: Int {
    if before.releases.row(number) is not none {
      identical(@releases.row(number), before.releases.row(number))
    }
  }
}

// Whether each revision that was there before still is, just as it was, and each new one is in a
// release from `first` to `last`.
spec fn Board.adds_revisions_in(self, before: Board, first: Int, last: Int) -> Bool {
  every key: (Int, Int) {
    if before.revisions.row(key) is none and @revisions.row(key) is some(added) {
      first <= added.release <= last
    } else {
      identical(@revisions.row(key), before.revisions.row(key))
    }
  }
}

// Whether all that had been published is still just as it was, and no old release has a new
// revision.
pub spec fn Board.only_adds_to(self, before: Board) -> Bool {
  @keeps_releases_of(before)
    and before.last_release() <= @last_release()
    and @adds_revisions_in(before, before.last_release() + 1, @last_release())
}

// The same partway through a change, before its release is added.
spec fn Board.adds_to_next_release(self, before: Board) -> Bool {
  identical(@releases, before.releases)
    and @adds_revisions_in(before, before.last_release() + 1, before.last_release() + 1)
}

pub spec fn Board.is_next_release_after(self, before: Board) -> Bool {
  @only_adds_to(before) and @last_release() == before.last_release() + 1
}

spec fn is_before(a: RevisionId, b: RevisionId) -> Bool {
  a.number < b.number or (a.number == b.number and a.revision < b.revision)
}
