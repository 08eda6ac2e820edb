// What staff propose to publish, and what is kept once they have.
import json { Json }
import ./capacity { Outage }
import ./plant { Era, UnitKind }
import ./timeline { Time, Timeline }

pub type Wording = Text where not it.is_blank() and it.char_count() <= 4_000

// One revision of a bulletin. Both numbers count from 1.
pub data RevisionId { number: Int, revision: Int }

pub data Announcement { outage: Outage, wording: Wording }
pub data Correction { supersedes: RevisionId, outage: Outage, wording: Wording }
pub data Withdrawal { supersedes: RevisionId, wording: Wording }

pub data TakeBack { from: Time }

pub type Item =
  | announce(Announcement)
  | revise(Correction)
  | withdraw(Withdrawal)
  | set_plant(Era)
  | take_back_plant(TakeBack)

pub Item is Json { tag = :member("action") }

// The bulletin that an item is for, if that has been published already.
fn Item.bulletin(self) -> Int? {
  match self {
    :announce(_) | :set_plant(_) | :take_back_plant(_) => none
    :revise(new) => new.supersedes.number
    :withdraw(withdrawal) => withdrawal.supersedes.number
  }
}

// The outage that an item announces, or revises its bulletin to.
pub fn Item.outage(self) -> Outage? {
  match self {
    :announce(new) => new.outage
    :revise(new) => new.outage
    :withdraw(_) | :set_plant(_) | :take_back_plant(_) => none
  }
}

// The `from` of the plant that an item sets or takes back.
pub fn Item.plant_change(self) -> Time? {
  match self {
    :announce(_) | :revise(_) | :withdraw(_) => none
    :set_plant(era) => era.from
    :take_back_plant(taken) => taken.from
  }
}

fn has_rivals(items: [Item]) -> Bool {
  bulletins = items.filter_map(item => item.bulletin())
  times = items.filter_map(item => item.plant_change())
  Set.of(bulletins).size < bulletins.size or Set.of(times).size < times.size
}

pub type Items = List<Item> where 1 <= it.size <= 200

// Several changes that go out as one release.
pub data Bundle { items: Items }
  where not has_rivals(items), "has two items for one bulletin, or for one plant's `from`"

pub type Proposal =
  | announce(Announcement)
  | revise(Correction)
  | withdraw(Withdrawal)
  | bundle(Bundle)

pub Proposal is Json { tag = :member("action") }

// A linked revision has new losses, because of another change in its release, and nothing else new.
pub type Reason = announced | revised | withdrawn | linked

pub data Revision {
  release: Int,
  reason: Reason,
  outage: Outage,
  unit_kind: UnitKind,
  wording: Wording,
  losses: Timeline,
}

// What a duty officer published.
pub type Cause = bulletin(RevisionId) | plant_change(Moment) | bundle(BundleCause)

// What a bundle's items were for. Both lists are ascending.
pub data BundleCause { bulletins: List<Int>, plant_changes: List<Moment> }

// Who published, and when. Traders are shown only the time.
pub data Signature { officer_id: Text, at: Moment }

// One act of publishing. All of its revisions become public together.
pub data Release { signature: Signature, cause: Cause }
