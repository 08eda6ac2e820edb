// The published data, as anyone may see it. A field that's added to a stored row stays private
// until it's added here.
import error
import json { Json }
import ./board { Board }
import ./bulletin { Cause, Reason, RevisionId }
import ./capacity { Outage }
import ./plant { UnitKind }
import ./timeline { Span, Timeline }

pub data ReleaseView is Json {
  release: Int,
  published_at: Moment,
  cause: Cause,
  revisions: List<RevisionId>,
}

pub fn release(board: Board, number: Int) -> ReleaseView {
  stored = error.found(board.release(number))
  ReleaseView {
    release: number,
    published_at: stored.signature.at,
    cause: stored.cause,
    revisions: board.revisions_in(number),
  }
}

pub data RevisionView is Json {
  number: Int,
  revision: Int,
  reason: Reason,
  release: Int,
  published_at: Moment,
  linked_to: Cause?,
  superseded_by: RevisionId?,
  outage: Outage,
  unit_kind: UnitKind,
  wording: Text,
  losses: Timeline,
}

pub fn revision(board: Board, id: RevisionId) -> RevisionView {
  stored = error.found(board.revision(id))
  its_release = board.release(stored.release) else panic("each revision has a release")
  is_current = id == board.current_id(id.number)
  RevisionView {
    number: id.number,
    revision: id.revision,
    reason: stored.reason,
    release: stored.release,
    published_at: its_release.signature.at,
    linked_to: if stored.reason is :linked { its_release.cause } else { none },
    superseded_by: if is_current { none } else { RevisionId { ..id, revision: id.revision + 1 } },
    outage: stored.outage,
    unit_kind: stored.unit_kind,
    wording: stored.wording,
    losses: stored.losses,
  }
}

pub data CapacityView is Json { full: Timeline, available: Timeline, unavailable: Timeline }

pub fn capacity_during(board: Board, span: Span) -> CapacityView {
  (full, available) = (board.full_capacity(span), board.available_capacity(span))
  CapacityView { unavailable: timeline.difference(full, available, span), full, available }
}
