// The rules of NOTES.md, as a trader would check them on the replies.
part of views

// Rule 1. The list and the capacity may be for different spans, if both have that moment.
pub proof fn shown_losses_add_up(
  board: Board,
  list_span: Span,
  limit: Size,
  span: Span,
  direction: Direction,
  at: Moment,
) {
  require board.is_sound(), list_span.from <= at < list_span.to, span.from <= at < span.to
  claim if bulletins_during(board, list_span, 0, limit) returns page
      and not page.has_more
      and capacity_during(board, span) returns shown {
    page.total_loss(direction, at) == rate_at(shown.unavailable, direction, at)
      and page.total_loss(direction, at)
        == rate_at(shown.full, direction, at) - rate_at(shown.available, direction, at)
  }
}

// Rule 2.
pub proof fn no_shown_loss_is_negative(
  board: Board,
  number: Int,
  direction: Direction,
  at: Moment,
) {
  require board.is_sound()
  claim if bulletin(board, number) returns view { rate_at(view.losses, direction, at) >= 0 }

  no_stated_loss_is_negative(board, number, direction, at)
}

pub proof fn shown_capacity_is_within_full(
  board: Board,
  span: Span,
  direction: Direction,
  at: Moment,
) {
  require span.from <= at < span.to
  claim if capacity_during(board, span) returns shown {
    0 <= rate_at(shown.available, direction, at) <= rate_at(shown.full, direction, at)
  }
}

// Rule 4. A revision that could be read once reads the same ever after, but for `superseded_by`.
pub proof fn old_revision_reads_the_same(before: Board, after: Board, id: RevisionId) {
  require after.only_adds_to(before)
  claim if before.revision(id) is not none { after.revision(id) is not none }
  claim if revision(before, id) returns was and revision(after, id) returns now {
    RevisionView { ..now, superseded_by: was.superseded_by } == was
  }
}

pub proof fn old_release_reads_the_same(before: Board, after: Board, number: Int) {
  require after.only_adds_to(before), number <= before.last_release()
  claim if before.release(number) is not none { after.release(number) is not none }
  claim if release(before, number) returns was and release(after, number) returns now { now == was }

  old_release_has_same_revisions(before, after, number)
}
