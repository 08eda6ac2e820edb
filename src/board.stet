// Everything that has been published. It's all that traders' replies are worked out from.
import server/saved_state { Tx }
import server/store
import ./bulletin { Cause, Proposal, Reason, Release, Revision, RevisionId, Wording }
import ./capacity { Outage }
import ./plant { Era, Plant, UnitKind }
import ./timeline { Span, Timeline }

pub type Board {
  // Each plant is in service from its key until the next one.
  plants: store.Table<Moment, Plant> = store.Table(),

  // By bulletin number and revision. A bulletin's last revision is its current one.
  revisions: store.Table<(Int, Int), Revision, store.InMemory, RevisionIndexes> = store.Table(),

  // The outage of each current bulletin, by its number.
  outages: store.Table<Int, Outage, store.InMemory, OutageIndexes> = store.Table(),
  releases: store.Table<Int, Release> = store.Table(),
}

pub Board is store.Tables

data RevisionIndexes { release: store.Index<Int> }

RevisionIndexes is store.Indexes<(Int, Int), Revision> {
  fn add_keys(edit self, _id: (Int, Int), revision: Revision) { @release.add(revision.release) }
}

// Looking outages up by their end skips the years that have passed.
data OutageIndexes { end: store.Index<Moment> }

OutageIndexes is store.Indexes<Int, Outage> {
  fn add_keys(edit self, _number: Int, outage: Outage) { @end.add(outage.to) }
}

pub fn Board.new() -> Board { Board {} }

// The eras that overlap the span, in order.
pub fn Board.eras_during(self, span: Span) -> List<Era> {
  first = @plants.all().through(span.from).reversed().limit(1).to_list()
  later = @plants.all().after(span.from).before(span.to).to_list()
  (first + later).map(((from, plant)) => Era { from, plant })
}

// The current outages that overlap the span, with their bulletins' numbers, in that order.
pub fn Board.outages_during(self, span: Span) -> List<(Int, Outage)> {
  var found = @outages.all_by(it => it.end).after(span.from).to_list()
  found.retain(((_, outage)) => outage.from < span.to)
  found.sort_by_int(((number, _)) => number)
  found
}

pub fn Board.full_capacity(self, span: Span) -> Timeline {
  capacity.available(@eras_during(span), [], span)
}

pub fn Board.available_capacity(self, span: Span) -> Timeline {
  capacity.available(@eras_during(span), @outages_during(span).map(((_, outage)) => outage), span)
}

// This is 0 before the first release.
pub fn Board.last_release(self) -> Int { @releases.size() }

pub fn Board.release(self, number: Int) -> Release? { @releases.get(number) }

pub fn Board.revisions_in(self, release: Int) -> List<RevisionId> {
  keys = @revisions.all_with_key(it => it.release, release).keys()
  keys.map(((number, revision)) => RevisionId { number, revision })
}

pub fn Board.revision(self, id: RevisionId) -> Revision? {
  @revisions.get((id.number, id.revision))
}

// Its revision is 0 if there's no such bulletin.
pub fn Board.current_id(self, number: Int) -> RevisionId {
  RevisionId { number, revision: @revisions.count_under(number) }
}

pub table Refusal | message: Literal {
  unknown_unit    | "the plant has no such unit at that time"
}

// Makes one release, and returns its number. If it's refused, nothing has changed.
pub fn Board.publish(edit self, proposal: Proposal, tx: Tx) -> Int {
  match proposal {
    :announce(new) => {
      last_number = @revisions.all().reversed().limit(1).keys().first()?.0 else 0
      @state_outage(last_number + 1, :announced, new.outage, new.wording, tx)
    }
  }
}

pub fn Board.set_plant(edit self, from: Moment, take plant: Plant, tx: Tx) -> Int {
  @plants.put(from, plant)
  @add_release(:plant_change(from), tx)
}

fn Board.state_outage(
  edit self,
  number: Int,
  reason: Reason,
  outage: Outage,
  wording: Wording,
  tx: Tx,
) -> Int {
  eras = @eras_during(outage.span())
  unit_kind = kind_of(eras, outage.unit) else fail Refusal.unknown_unit
  earlier = @outages_during(outage.span()).filter_map(((other_number, other)) => {
    if other_number < number { other } else { none }
  })

  losses = capacity.extra_loss(eras, earlier, outage)
  id = @add_revision(number, Revision {
    release: @last_release() + 1,
    reason,
    outage,
    unit_kind,
    wording,
    losses,
  })

  @outages.put(number, outage)
  @add_release(:bulletin(id), tx)
}

fn kind_of(eras: [Era], name: Str) -> UnitKind? {
  eras.filter_map(era => era.plant.units.first_where(unit => unit.name == name)?.kind).first()
}

fn Board.add_revision(edit self, number: Int, take revision: Revision) -> RevisionId {
  @revisions.insert((number, @current_id(number).revision + 1), revision)
  @current_id(number)
}

fn Board.add_release(edit self, cause: Cause, tx: Tx) -> Int {
  @releases.insert(@last_release() + 1, Release { at: tx.now, officer_id: tx.user_id, cause })
  @last_release()
}

pub fn Board.is_unchanged_since(self, before: Board) -> Bool {
  // A new table won't compile until it's listed here.
  Board { plants, revisions, outages, releases } = self
  plants.all_changes(before.plants, (_, _, _) => false)
    and revisions.all_changes(before.revisions, (_, _, _) => false)
    and outages.all_changes(before.outages, (_, _, _) => false)
    and releases.all_changes(before.releases, (_, _, _) => false)
}
