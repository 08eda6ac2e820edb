// What staff propose to publish, and what is kept once they have.
import json { Json }
import ./capacity { Outage }
import ./plant { UnitKind }
import ./timeline { Timeline }

pub type Wording = Text where not it.is_blank() and it.char_count() <= 4_000

// One revision of a bulletin. Both numbers count from 1.
pub data RevisionId { number: Int, revision: Int }

pub data Announcement { outage: Outage, wording: Wording }
pub data Correction { supersedes: RevisionId, outage: Outage, wording: Wording }
pub data Withdrawal { supersedes: RevisionId, wording: Wording }

pub type Proposal = announce(Announcement) | revise(Correction) | withdraw(Withdrawal)
pub Proposal is Json { tag = :member("action") }

// A linked revision has new losses, because of another change in its release, and nothing else new.
pub type Reason = announced | revised | withdrawn | linked

pub data Revision {
  release: Int,
  reason: Reason,
  outage: Outage,
  unit_kind: UnitKind,
  wording: Wording,
  losses: Timeline,
}

// What a duty officer published.
pub type Cause = bulletin(RevisionId) | plant_change(Moment)

// Who published, and when. Traders are shown only the time.
pub data Signature { officer_id: Text, at: Moment }

// One act of publishing. All of its revisions become public together.
pub data Release { signature: Signature, cause: Cause }
