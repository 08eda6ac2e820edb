// The published data, as anyone may see it. A field that's added to a stored row stays private
// until it's added here.
import error
import json { Json }
import ./board { Board }
import ./bulletin { Cause, RevisionId }

pub data ReleaseView is Json {
  release: Int,
  published_at: Moment,
  cause: Cause,
  revisions: List<RevisionId>,
}

pub fn release(board: Board, number: Int) -> ReleaseView {
  stored = error.found(board.release(number))
  ReleaseView {
    release: number,
    published_at: stored.at,
    cause: stored.cause,
    revisions: board.revisions_in(number),
  }
}
