// The rules of NOTES.md, as a trader would check them on the replies.
part of views

// Rule 1. The list and the capacity may be for different spans, if both have that moment.
pub proof fn shown_losses_add_up(
  board: Board,
  list_span: Span,
  limit: Size,
  span: Span,
  direction: Direction,
  at: Moment,
) {
  require board.is_sound(), list_span.from <= at < list_span.to, span.from <= at < span.to
  claim if bulletins_during(board, list_span, 0, limit) returns page
      and not page.has_more
      and capacity_during(board, span) returns shown {
    page.total_loss(direction, at) == rate_at(shown.unavailable, direction, at)
      and page.total_loss(direction, at)
        == rate_at(shown.full, direction, at) - rate_at(shown.available, direction, at)
  }
}

// Rule 2.
pub proof fn no_shown_loss_is_negative(
  board: Board,
  number: Int,
  direction: Direction,
  at: Moment,
) {
  require board.is_sound()
  claim if bulletin(board, number) returns view { rate_at(view.losses, direction, at) >= 0 }

  no_stated_loss_is_negative(board, number, direction, at)
}

pub proof fn shown_capacity_is_within_full(
  board: Board,
  span: Span,
  direction: Direction,
  at: Moment,
) {
  require span.from <= at < span.to
  claim if capacity_during(board, span) returns shown {
    0 <= rate_at(shown.available, direction, at) <= rate_at(shown.full, direction, at)
  }
}
