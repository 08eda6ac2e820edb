// Everything that has been published. It's all that traders' replies are worked out from.
part board_bundles, board_rules, board_spec, proofs/board, proofs/bundles

import server/store
import ./bulletin {
  Announcement, Bundle, BundleCause, Cause, Correction, Item, Proposal, Reason, Release, Revision,
  RevisionId, Signature, Withdrawal, Wording,
}
import ./capacity {
  Outage, available_is_within_full, capacity_at, has_likes_in, is_among, like_outages_same_loss,
  loss_at, losses_add_up, no_outage_adds_capacity, same_outages_same_capacity, no_loss_outside,
  only_overlaps_count, overlaps_are_among, plant_at,
}
import ./network { UnitName }
import ./plant { Era, Plant, UnitKind }
import ./timeline { Direction, Period, Span, Time, Timeline, is_in_any, rate_at, runs }

pub type Board {
  // Each plant is in service from its key until the next one.
  plants: store.Table<Moment, Plant> = store.Table(),

  // By bulletin number and revision. A bulletin's last revision is its current one.
  revisions: store.Table<(Int, Int), Revision, store.InMemory, RevisionIndexes> = store.Table(),

  // The outage of each current bulletin that hasn't been withdrawn, by its number.
  outages: store.Table<Int, Outage, store.InMemory, OutageIndexes> = store.Table(),
  releases: store.Table<Int, Release> = store.Table(),
}

pub Board is store.Tables

data RevisionIndexes { release: store.Index<Int> }

RevisionIndexes is store.Indexes<(Int, Int), Revision> {
  fn add_keys(edit self, _id: (Int, Int), revision: Revision) { @release.add(revision.release) }
}

// Looking outages up by their end skips the years that have passed.
data OutageIndexes { end: store.Index<Moment> }

OutageIndexes is store.Indexes<Int, Outage> {
  fn add_keys(edit self, _number: Int, outage: Outage) { @end.add(outage.to) }
}

pub fn Board.new() -> Board { Board {} }

// The store ends a page early if its plants are large.
pub fn Board.page_of_eras(self, cursor: Str, limit: Int) -> store.Page<Era> {
  @plants.all().page(cursor, limit, (from, plant) => Era { from, plant })
}

pub fn Board.plant_from(self, from: Moment) -> Plant? { @plants.get(from) }

pub fn Board.next_plant_start(self, after: Moment) -> Moment? {
  @plants.all().after(after).limit(1).keys().first()
}

// The eras that overlap the span, in order.
pub fn Board.eras_during(self, span: Span) -> List<Era> {
  claim every at: Moment {
    if span.from <= at < span.to { identical(plant_at(result, at), plant_in(@plants, at)) }
  }

  first = @plants.all().through(span.from).reversed().limit(1).to_list()
  later = @plants.all().after(span.from).before(span.to).to_list()
  prove first.size <= 1 and every (from, _) in first { from <= span.from }
  prove every (from, _) in later { span.from < from }
  prove every j in 0..later.size {
    every i in 0..j { later[i].0 < later[j].0 }
  }

  prove every from: Moment {
    if @plants.row(from) is not none and from <= span.from {
      first.size == 1 and from <= first[0].0
    }
  }

  prove every from: Moment {
    if @plants.row(from) is not none and span.from < from < span.to {
      any row in later { row.0 == from }
    }
  }

  eras = (first + later).map(((from, plant)) => Era { from, plant })
  proof finds_each_plant(@plants, eras, span)
  eras
}

// The current outages that overlap the span, with their bulletins' numbers, in that order.
pub fn Board.outages_during(self, span: Span) -> List<(Int, Outage)> {
  claim @lists(result, span)

  var found = @outages.all_by(it => it.end).after(span.from).to_list()
  prove every (number, outage) in found { @outages.row(number) == outage and span.from < outage.to }
  prove every number: Int {
    if @outages.row(number) is some(outage) and span.from < outage.to {
      found.has((number, outage))
    }
  }

  found.retain(((_, outage)) => outage.from < span.to)
  found.sort_by_int(((number, _)) => number)

  // The store doesn't promise a proof that an index gives each row only once.
  spec sorted = found
  found.dedup_by(((number, _)) => number)
  proof each_number_once(sorted, found)
  found
}

pub fn Board.full_capacity(self, span: Span) -> Timeline {
  claim runs(result, span.from, span.to)
  claim every direction: Direction, at: Moment {
    if span.from <= at < span.to { rate_at(result, direction, at) == @full_at(direction, at) }
  }

  capacity.available(@eras_during(span), [], span)
}

pub fn Board.available_capacity(self, span: Span) -> Timeline {
  claim runs(result, span.from, span.to)
  claim every direction: Direction, at: Moment {
    if span.from <= at < span.to {
      rate_at(result, direction, at) == @available_at(direction, at)
    }
  }

  rows = @outages_during(span)
  proof listed_outages_are_enough(self, rows, span)
  capacity.available(@eras_during(span), rows.map(((_, outage)) => outage), span)
}

// This is 0 before the first release.
pub fn Board.last_release(self) -> Int { @releases.size() }

pub fn Board.release(self, number: Int) -> Release? { @releases.get(number) }

pub fn Board.revisions_in(self, release: Int) -> List<RevisionId> {
  claim result.strictly_sorted((a, b) => is_before(a, b))
  claim every id in result { @revisions.row((id.number, id.revision))?.release == release }
  claim every id: RevisionId {
    if @revisions.row((id.number, id.revision))?.release == release { result.has(id) }
  }

  keys = @revisions.all_with_key(it => it.release, release).keys()
  prove every key: (Int, Int) { (@revisions.row(key)?.release == release) == keys.has(key) }
  keys.map(((number, revision)) => RevisionId { number, revision })
}

pub fn Board.revision(self, id: RevisionId) -> Revision? {
  @revisions.get((id.number, id.revision))
}

// Its revision is 0 if there's no such bulletin.
pub fn Board.current_id(self, number: Int) -> RevisionId {
  RevisionId { number, revision: @revisions.count_under(number) }
}

pub table Refusal  | message: Literal {
  unknown_unit     | "the plant has no such unit at that time"
  unknown_bulletin | "there's no such revision to supersede"
  withdrawn        | "that bulletin has been withdrawn"
  outdated         | "that bulletin has been revised since"
  unknown_plant    | "no plant begins at that time"
}

// Why a change can't go out. It's `single` outside a bundle, and an item's place counts from 1.
pub type Rejection = single(Refusal) | item(Int, Refusal) | unit_in_outage(UnitInOutage)

// Fails as `publish` would, but works out no losses. A single proposal is checked as an item is.
pub fn Board.check(self, proposal: Proposal) {
  item: Item = match proposal {
    :announce(new) => :announce(new)
    :revise(new) => :revise(new)
    :withdraw(withdrawal) => :withdraw(withdrawal)
    :bundle(bundle) => {
      _ = @plan(bundle)
      return
    }
  }

  if @item_refusal(item, @eras_for([item])) is some(refusal) { fail Rejection.single(refusal) }
}

// An item refers to what's published, but its unit has to be in the eras after its whole release.
fn Board.item_refusal(self, item: Item, eras: [Era]) -> Refusal? {
  match item {
    :announce(new) => unit_refusal(eras, new.outage)
    :revise(new) => @superseding_refusal(new.supersedes) else unit_refusal(eras, new.outage)
    :withdraw(withdrawal) => @superseding_refusal(withdrawal.supersedes)
    :set_plant(_) => none
    :take_back_plant(taken) => @taking_back_refusal(taken.from)
  }
}

// The eras that the items' outages last through, which are looked up once for all of them.
fn Board.eras_for(self, items: [Item]) -> List<Era> {
  claim every item in items {
    if item.outage() is some(outage) { has_plants_for(result, @plants, outage) }
  }

  reach = timeline.covering(items.filter_map(item => item.outage()?.span())) else return []
  @eras_during(reach)
}

fn unit_refusal(eras: [Era], outage: Outage) -> Refusal? {
  if kind_during(eras, outage) is none { :unknown_unit } else { none }
}

// A proposal mustn't undo a revision that its author hasn't seen. A linked one doesn't count, since
// it has nothing that a person wrote.
fn Board.superseding_refusal(self, id: RevisionId) -> Refusal? {
  if @revision(id) is none { return :unknown_bulletin }
  if not @outages.has(id.number) { return :withdrawn }

  since = @revisions.all().under(id.number).after((id.number, id.revision))
  if since.any(row => row.value().reason is not :linked) { :outdated } else { none }
}

fn Board.taking_back_refusal(self, from: Time) -> Refusal? {
  if @plants.has(from) { none } else { :unknown_plant }
}

// What the unit is when the outage begins, or none unless it's in the plant at every moment of it.
fn kind_during(eras: [Era], outage: Outage) -> UnitKind? {
  claim if result is not none {
    every at: Moment {
      if outage.covers(at) { has_unit(plant_at(eras, at), outage.unit) }
    }
  }

  if eras.any(era => outage.from < era.from < outage.to and not era.plant.has_unit(outage.unit)) {
    return none
  }

  first = try eras.last_where(era => era.from <= outage.from)
  first.plant.units.first_where(unit => unit.name == outage.unit)?.kind
}

// Makes one release, with the proposal and its linked revisions, and returns the release's number.
pub fn Board.publish(edit self, proposal: Proposal, signature: Signature) -> Int {
  claim if succeeds { @is_next_release_after(old self) } else { identical(self, old self) }
  claim if (old self).is_sound() { @is_sound() }
  claim @keeps_units_in_outage(old self)
  claim @revises_none_twice(old self) and @has_units_of_new_outages(old self)

  // A bundle is checked as it's added.
  if proposal is not :bundle(_) { @check(proposal) }

  cause: Cause = match proposal {
    :announce(new) => :bulletin(@add_bulletin(new))
    :revise(new) => :bulletin(@revise(new))
    :withdraw(withdrawal) => :bulletin(@withdraw(withdrawal))
    :bundle(bundle) => :bundle(@add_bundle(bundle))
  }

  @add_release(cause, signature)
}

// Refuses a change of plant that would take this unit away during this bulletin's outage.
pub data UnitInOutage { number: Int, unit: UnitName }

// The same as `publish`, for a plant, which lasts until the next one that has been published. With
// none, it takes back the plant that begins at `from`, and the one before that lasts instead.
pub fn Board.change_plant(edit self, from: Time, plant: Plant?, signature: Signature) -> Int {
  claim if succeeds { @is_next_release_after(old self) } else { identical(self, old self) }
  claim if (old self).is_sound() { @is_sound() }
  claim @keeps_units_in_outage(old self)
  claim @revises_none_twice(old self) and @has_units_of_new_outages(old self)

  if plant is none and @taking_back_refusal(from) is some(refusal) {
    fail Rejection.single(refusal)
  }

  var after = copy self
  span = after.put_plant(from, plant)
  if after.unit_in_outage(self, span) is some(refusal) { fail Rejection.unit_in_outage(refusal) }

  self = after
  proof if (old self).is_sound() { only_era_is_wrong(old self, self, span) }
  @add_linked_revisions(:every_bulletin, [span])
  @add_release(:plant_change(from), signature)
}

// Sets or removes the plant that begins at `from`, and returns the time that this can affect.
fn Board.put_plant(edit self, from: Time, plant: Plant?) -> Span {
  claim differ_only_during(old @plants, @plants, [result])

  span = @until_next_plant(from)
  if plant is some(new) { @plants.put(from, new) } else { @plants.remove(from) }
  proof other_eras_stay(old @plants, @plants, span)
  span
}

fn Board.until_next_plant(self, from: Time) -> Span {
  claim result.from == from and is_era(@plants, result)

  next = @next_plant_start(from) else return timeline.onward(from)
  Span { from, to: next }
}

// The lowest bulletin whose unit has been taken away during its outage, since `before`. The two
// boards' plants differ only during the span.
fn Board.unit_in_outage(self, before: Board, span: Span) -> UnitInOutage? {
  proved require differ_only_during(before.plants, @plants, [span])
  claim if result is none { @keeps_units_in_outage(before) }

  (was, now) = (before.eras_during(span), @eras_during(span))
  rows = @outages_during(span)
  (number, outage) = try rows.first_where(((_, it)) => loses_unit(it, was, now, span))
  UnitInOutage { number, unit: outage.unit }
}

// Whether, at some moment of both the outage and the span, its unit was in the plant and isn't now.
fn loses_unit(outage: Outage, was: [Era], now: [Era], span: Span) -> Bool {
  claim result or every at: Moment {
    if outage.covers(at)
        and span.from <= at < span.to
        and has_unit(plant_at(was, at), outage.unit) {
      has_unit(plant_at(now, at), outage.unit)
    }
  }

  (from, to) = (max(outage.from, span.from), min(outage.to, span.to))

  // Neither plant changes but where an era begins, so no other moment needs a look.
  prove every at: Moment {
    if from <= at { is_like_a_start(was, now, from, at) }
  }

  is_gone_at(outage.unit, was, now, from)
    or was.any(era => from < era.from < to and is_gone_at(outage.unit, was, now, era.from))
    or now.any(era => from < era.from < to and is_gone_at(outage.unit, was, now, era.from))
}

fn is_gone_at(unit: Str, was: [Era], now: [Era], at: Moment) -> Bool {
  has_unit_at(was, unit, at) and not has_unit_at(now, unit, at)
}

fn has_unit_at(eras: [Era], unit: Str, at: Moment) -> Bool {
  claim result == has_unit(plant_at(eras, at), unit)

  eras.last_where(era => era.from <= at) is some(era) and era.plant.has_unit(unit)
}

// No bulletin has a higher number, so none needs a linked revision.
fn Board.add_bulletin(edit self, new: Announcement) -> RevisionId {
  claim @adds_to_next_release(old self)
  claim if (old self).is_sound() { @is_sound() }
  claim @revises_none_twice(old self) and @has_units_of_new_outages(old self)

  number = @last_number() + 1
  id = @add_outage(number, :announced, new.outage, new.wording)
  proof if (old self).is_sound() {
    only_exposed_are_wrong(old self, self, number, [new.outage.span()])
  }

  id
}

fn Board.revise(edit self, new: Correction) -> RevisionId {
  proved require @outages.row(new.supersedes.number) is not none  // It hasn't been withdrawn.
  claim @adds_to_next_release(old self)
  claim if (old self).is_sound() { @is_sound() }
  claim @revises_none_twice(old self) and @has_units_of_new_outages(old self)

  // Later bulletins are worked out again only for times at which the outage has changed.
  claim before Board.add_linked_revisions(_, _, spans, _) {
    latest(old @revisions, new.supersedes.number) is some(was) and every at: Moment {
      if is_in_any(spans, at) { not new.outage.acts_like(was.outage, at) }
    }
  }

  number = new.supersedes.number
  changed_spans = new.outage.changes_from(@current(number).outage)
  id = @add_outage(number, :revised, new.outage, new.wording)
  proof if (old self).is_sound() {
    only_exposed_are_wrong(old self, self, number, changed_spans)
  }

  @add_linked_revisions(:above(number), changed_spans)
  id
}

fn Board.withdraw(edit self, withdrawal: Withdrawal) -> RevisionId {
  claim @adds_to_next_release(old self)
  claim if (old self).is_sound() { @is_sound() }
  claim @revises_none_twice(old self) and @has_units_of_new_outages(old self)

  number = withdrawal.supersedes.number
  span = @current(number).outage.span()
  @outages.remove(number)
  id = @add_withdrawal(number, withdrawal.wording)
  proof if (old self).is_sound() { only_exposed_are_wrong(old self, self, number, [span]) }
  @add_linked_revisions(:above(number), [span])
  id
}

fn Board.add_withdrawal(edit self, number: Int, wording: Wording) -> RevisionId {
  claim @adds_to_next_release(old self) and @differs_only_in(old self, number)
  claim @revision_count(number) == (old self).revision_count(number) + 1
  claim if @outages.row(number) is none { @counts_outage_of(number) }
  claim if is_numbered_from_one(old @revisions) { number >= 1 }

  @add_revision(number, Revision {
    ..@current(number),
    release: @next_release(),
    reason: :withdrawn,
    wording,
    losses: [],
  })
}

fn Board.add_outage(
  edit self,
  number: Int,
  reason: Reason,
  outage: Outage,
  wording: Wording,
) -> RevisionId {
  claim @adds_to_next_release(old self) and @differs_only_in(old self, number)
  claim @outages.row(number) == outage and @has_right_losses(number)
  claim reason is :withdrawn or @counts_outage_of(number)
  claim @revision_count(number) == (old self).revision_count(number) + 1
  claim has_unit_throughout(@plants, outage)

  @outages.put(number, outage)
  @state_outage(number, reason, outage, wording, @eras_during(outage.span()))
}

// Adds the revision that tells traders of an outage which the board already counts.
fn Board.state_outage(
  edit self,
  number: Int,
  reason: Reason,
  outage: Outage,
  wording: Wording,
  eras: [Era],
) -> RevisionId {
  proved require @outages.row(number) == outage and has_plants_for(eras, @plants, outage)
  claim @adds_to_next_release(old self) and @differs_only_in(old self, number)
  claim @has_right_losses(number) and (reason is :withdrawn or @counts_outage_of(number))
  claim @revision_count(number) == (old self).revision_count(number) + 1
  claim has_unit_throughout(@plants, outage)

  unit_kind = kind_during(eras, outage) else panic("an unknown unit has been refused")
  rows = @outages_during(outage.span())
  earlier = rows.filter(((other, _)) => other < number).map(((_, other)) => other)
  losses = capacity.extra_loss(eras, earlier, outage)
  prove every lower: Int {
    if lower < number and @outages.row(lower) is some(other) and is_during(other, outage.span()) {
      earlier.has(other)
    }
  }

  proof span_is_enough(@plants, eras, outages_below(@outages, number), earlier, outage, losses)
  @add_revision(number, Revision {
    release: @next_release(),
    reason,
    outage,
    unit_kind,
    wording,
    losses,
  })
}

// The bulletins whose losses a change could alter. A loss at a moment depends only on the plant and
// the lower-numbered outages at that moment. So a change of plant exposes every bulletin, and a
// change to one bulletin exposes those above it.
type Exposed = every_bulletin | above(Int)

fn Exposed.has(self, number: Int) -> Bool {
  match self {
    :every_bulletin => true
    :above(changed) => number > changed
  }
}

// Works out the exposed bulletins' losses during the changed spans, and revises the ones whose
// losses are now different. Those in `except` have theirs already.
fn Board.add_linked_revisions(
  edit self,
  exposed: Exposed,
  changed_spans: [Span],
  except: Set<Int> = Set(),
) {
  claim @adds_to_next_release(old self)
  claim if (old self).is_ready_to_link(exposed, changed_spans, except) { @is_sound() }
  claim every number: Int {
    @revision_count(number)
      <= (old self).revision_count(number) + Int(exposed.has(number) and not except.has(number))
  }

  // However long a bulletin lasts, no capacity is worked out for a time that hasn't changed.
  claim before capacity.available(_, _, worked) {
    any changed in changed_spans { changed.from <= worked.from and worked.to <= changed.to }
  }

  reach = timeline.covering(changed_spans) else return
  eras = @eras_during(reach)
  rows = @outages_during(reach)
  var earlier = List<Outage>()
  spec was_ready = @is_ready_to_link(exposed, changed_spans, except)
  for done, (number, outage) in rows {
    invariant if was_ready { is_numbered_from_one(@revisions) }
    invariant if was_ready {
      every any_number: Int { @counts_outage_of(any_number) }
    }

    invariant if was_ready {
      every any_number: Int {
        @has_right_losses(any_number)
          or (@awaits_link(any_number, exposed, changed_spans)
            and not except.has(any_number)
            and done < rows.size
            and any_number >= rows[done].0)
      }
    }

    invariant every any_number: Int {
      @revision_count(any_number)
        <= (old self).revision_count(any_number) + Int(
          exposed.has(any_number)
            and not except.has(any_number)
            and (done == rows.size or any_number < rows[done].0)
        )
    }

    if exposed.has(number) and not except.has(number) {
      stated = @current(number).losses
      losses = capacity.reworked_loss(eras, earlier, outage, stated, changed_spans)
      proof lists_earlier(@outages, reach, rows, done, earlier)
      proof if was_ready {
        reworking_is_enough(
          @plants,
          eras,
          outages_below(@outages, number),
          earlier,
          outage,
          stated,
          losses,
          changed_spans,
        )
      }

      @restate_losses(number, losses)
    }

    earlier.push(outage)
  }
}

fn Board.restate_losses(edit self, number: Int, take losses: Timeline) {
  claim @adds_to_next_release(old self)
    and @differs_only_in(old self, number)
    and identical(@outages, old @outages)
  claim latest(@revisions, number) is some(now) and now.losses == losses
  claim @revision_count(number) <= (old self).revision_count(number) + 1
  claim if (old self).counts_outage_of(number) and @outages.row(number) is not none {
    @counts_outage_of(number)
  }

  current = @current(number)
  if losses == current.losses { return }
  _ = @add_revision(number, Revision {
    ..current,
    release: @next_release(),
    reason: :linked,
    losses,
  })
}

fn Board.current(self, number: Int) -> Revision {
  claim identical(latest(@revisions, number), some(result))

  @revision(@current_id(number)) else panic("the bulletin has been published")
}

fn Board.last_number(self) -> Int {
  claim every key: (Int, Int) {
    if @revisions.row(key) is not none { key.0 <= result }
  }

  claim if is_numbered_from_one(@revisions) { result >= 0 }

  @revisions.all().reversed().limit(1).keys().first()?.0 else 0
}

fn Board.next_release(self) -> Int { @last_release() + 1 }

fn Board.add_revision(edit self, number: Int, take revision: Revision) -> RevisionId {
  claim if revision.release == (old self).next_release() { @adds_to_next_release(old self) }
  claim @differs_only_in(old self, number) and identical(@outages, old @outages)
  claim identical(latest(@revisions, number), some(revision))
  claim @revision_count(number) == (old self).revision_count(number) + 1

  @revisions.insert((number, @current_id(number).revision + 1), revision)
  prove every other: Int {
    other == number
      or @revisions.count_in(:under(other)) == (old @revisions).count_in(:under(other))
  }

  @current_id(number)
}

fn Board.add_release(edit self, cause: Cause, signature: Signature) -> Int {
  claim identical(@revisions, old @revisions) and @last_release() == (old self).last_release() + 1
  claim @keeps_releases_of(old self)
  claim if (old self).is_sound() { @is_sound() }

  @releases.insert(@next_release(), Release { signature, cause })
  @last_release()
}
