// Everything that has been published, and how to read it. It's all that traders' replies are worked
// out from. The parts below refuse, publish and check changes to it.
part board_refusals, board_publishing, board_bundles, board_rules
part board_spec, proofs/board, proofs/bundles

import server/store
import ./bulletin {
  Announcement, Bundle, BundleCause, Cause, Correction, Item, Proposal, Reason, Release, Revision,
  RevisionId, Signature, Withdrawal, Wording,
}
import ./capacity {
  Outage, available_is_within_full, capacity_at, has_likes_in, is_among, like_outages_same_loss,
  loss_at, losses_add_up, no_outage_adds_capacity, same_outages_same_capacity, no_loss_outside,
  only_overlaps_count, overlaps_are_among, plant_at,
}
import ./network { UnitName }
import ./plant { Era, Plant, UnitKind }
import ./timeline { Direction, Period, Span, Time, Timeline, is_in_any, rate_at, runs }

pub type Board {
  // Each plant is in service from its key until the next one.
  plants: store.Table<Moment, Plant> = store.Table(),

  // By bulletin number and revision. A bulletin's last revision is its current one.
  revisions: store.Table<(Int, Int), Revision, store.InMemory, RevisionIndexes> = store.Table(),

  // The outage of each current bulletin that hasn't been withdrawn, by its number.
  outages: store.Table<Int, Outage, store.InMemory, OutageIndexes> = store.Table(),
  releases: store.Table<Int, Release> = store.Table(),
}

pub Board is store.Tables

data RevisionIndexes { release: store.Index<Int> }

RevisionIndexes is store.Indexes<(Int, Int), Revision> {
  fn add_keys(edit self, _id: (Int, Int), revision: Revision) { @release.add(revision.release) }
}

// Looking outages up by their end skips the years that have passed.
data OutageIndexes { end: store.Index<Moment> }

OutageIndexes is store.Indexes<Int, Outage> {
  fn add_keys(edit self, _number: Int, outage: Outage) { @end.add(outage.to) }
}

pub fn Board.new() -> Board { Board {} }

// The store ends a page early if its plants are large.
pub fn Board.page_of_eras(self, cursor: Str, limit: Int) -> store.Page<Era> {
  @plants.all().page(cursor, limit, (from, plant) => Era { from, plant })
}

pub fn Board.plant_from(self, from: Moment) -> Plant? { @plants.get(from) }

pub fn Board.next_plant_start(self, after: Moment) -> Moment? {
  @plants.all().after(after).limit(1).keys().first()
}

fn Board.until_next_plant(self, from: Time) -> Span {
  claim result.from == from and is_era(@plants, result)

  next = @next_plant_start(from) else return timeline.onward(from)
  Span { from, to: next }
}

// The eras that overlap the span, in order.
pub fn Board.eras_during(self, span: Span) -> List<Era> {
  claim every at: Moment {
    if span.from <= at < span.to { identical(plant_at(result, at), plant_in(@plants, at)) }
  }

  first = @plants.all().through(span.from).reversed().limit(1).to_list()
  later = @plants.all().after(span.from).before(span.to).to_list()
  prove first.size <= 1 and every (from, _) in first { from <= span.from }
  prove every (from, _) in later { span.from < from }
  prove every j in 0..later.size {
    every i in 0..j { later[i].0 < later[j].0 }
  }

  prove every from: Moment {
    if @plants.row(from) is not none and from <= span.from {
      first.size == 1 and from <= first[0].0
    }
  }

  prove every from: Moment {
    if @plants.row(from) is not none and span.from < from < span.to {
      any row in later { row.0 == from }
    }
  }

  eras = (first + later).map(((from, plant)) => Era { from, plant })
  proof finds_each_plant(@plants, eras, span)
  eras
}

// The current outages that overlap the span, with their bulletins' numbers, in that order.
pub fn Board.outages_during(self, span: Span) -> List<(Int, Outage)> {
  claim @lists(result, span)

  var found = @outages.all_by(it => it.end).after(span.from).to_list()
  prove every (number, outage) in found { @outages.row(number) == outage and span.from < outage.to }
  prove every number: Int {
    if @outages.row(number) is some(outage) and span.from < outage.to {
      found.has((number, outage))
    }
  }

  found.retain(((_, outage)) => outage.from < span.to)
  found.sort_by_int(((number, _)) => number)

  // The store doesn't promise a proof that an index gives each row only once.
  spec sorted = found
  found.dedup_by(((number, _)) => number)
  proof each_number_once(sorted, found)
  found
}

pub fn Board.full_capacity(self, span: Span) -> Timeline {
  claim runs(result, span.from, span.to)
  claim every direction: Direction, at: Moment {
    if span.from <= at < span.to { rate_at(result, direction, at) == @full_at(direction, at) }
  }

  capacity.available(@eras_during(span), [], span)
}

pub fn Board.available_capacity(self, span: Span) -> Timeline {
  claim runs(result, span.from, span.to)
  claim every direction: Direction, at: Moment {
    if span.from <= at < span.to {
      rate_at(result, direction, at) == @available_at(direction, at)
    }
  }

  rows = @outages_during(span)
  proof listed_outages_are_enough(self, rows, span)
  capacity.available(@eras_during(span), rows.map(((_, outage)) => outage), span)
}

// This is 0 before the first release.
pub fn Board.last_release(self) -> Int { @releases.size() }

pub fn Board.release(self, number: Int) -> Release? { @releases.get(number) }

pub fn Board.revisions_in(self, release: Int) -> List<RevisionId> {
  claim result.strictly_sorted((a, b) => is_before(a, b))
  claim every id in result { @revisions.row((id.number, id.revision))?.release == release }
  claim every id: RevisionId {
    if @revisions.row((id.number, id.revision))?.release == release { result.has(id) }
  }

  keys = @revisions.all_with_key(it => it.release, release).keys()
  prove every key: (Int, Int) { (@revisions.row(key)?.release == release) == keys.has(key) }
  keys.map(((number, revision)) => RevisionId { number, revision })
}

pub fn Board.revision(self, id: RevisionId) -> Revision? {
  @revisions.get((id.number, id.revision))
}

// Its revision is 0 if there's no such bulletin.
pub fn Board.current_id(self, number: Int) -> RevisionId {
  RevisionId { number, revision: @revisions.count_under(number) }
}

fn Board.current(self, number: Int) -> Revision {
  claim identical(latest(@revisions, number), some(result))

  @revision(@current_id(number)) else panic("the bulletin has been published")
}

fn Board.last_number(self) -> Int {
  claim every key: (Int, Int) {
    if @revisions.row(key) is not none { key.0 <= result }
  }

  claim if is_numbered_from_one(@revisions) { result >= 0 }

  @revisions.all().reversed().limit(1).keys().first()?.0 else 0
}

fn Board.next_release(self) -> Int { @last_release() + 1 }
