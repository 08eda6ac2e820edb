// What a gas day's amounts mean, and rules 1, 2 and 9 of NOTES.md for them.
part of views

spec fn energy_in(periods: [Period], span: Span, direction: Direction) -> Int {
  moments(span.from, span.to).sum(at => rate_at(periods, direction, at))
}

spec fn full_energy(board: Board, span: Span, direction: Direction) -> Int {
  moments(span.from, span.to).sum(at => board.full_at(direction, at))
}

spec fn available_energy(board: Board, span: Span, direction: Direction) -> Int {
  moments(span.from, span.to).sum(at => board.available_at(direction, at))
}

spec fn unavailable_energy(board: Board, span: Span, direction: Direction) -> Int {
  moments(span.from, span.to)
    .sum(at => board.full_at(direction, at) - board.available_at(direction, at))
}

spec fn lost_energy(board: Board, number: Int, span: Span, direction: Direction) -> Int {
  moments(span.from, span.to).sum(at => board.stated_loss(number, direction, at))
}

pub spec fn GasDayView.has_near_totals(
  self,
  board: Board,
  span: Span,
  direction: Direction,
) -> Bool {
  is_near(@full.amount(direction), full_energy(board, span, direction))
    and is_near(@available.amount(direction), available_energy(board, span, direction))
    and is_near(@unavailable.amount(direction), unavailable_energy(board, span, direction))
}

// Whether these are just the bulletins that overlap the span, in order, each near its exact loss.
pub spec fn are_losses_during(losses: [DayLoss], board: Board, span: Span) -> Bool {
  (every i in 1..losses.size { losses[i - 1].number < losses[i].number })
    and (every number: Int {
      board.stands_during(number, span) == any loss in losses { loss.number == number }
    })
    and every loss in losses {
      every direction: Direction {
        is_near(loss.lost.value.amount(direction), lost_energy(board, loss.number, span, direction))
      }
    }
}

pub spec fn GasDayView.adds_up(self, direction: Direction) -> Bool {
  @bulletins.sum(it => it.lost.value.amount(direction)) == @unavailable.amount(direction)
    and @unavailable.amount(direction) == @full.amount(direction) - @available.amount(direction)
}

proof fn shows_each_row(
  board: Board,
  span: Span,
  rows: [(Int, Outage)],
  exact: [Energy],
  rounded: [Mwh],
  losses: [DayLoss],
) {
  require board.lists(rows, span),
    exact.size == rows.size,
    rounded.size == rows.size,
    losses.size == rows.size
  require every i in 0..rows.size {
    losses[i].number == rows[i].0 and losses[i].lost.value == rounded[i]
  }

  require every direction: Direction {
    every i in 0..rows.size {
      exact[i].amount(direction) == lost_energy(board, rows[i].0, span, direction)
        and is_near(rounded[i].amount(direction), exact[i].amount(direction))
    }
  }

  claim are_losses_during(losses, board, span)
  claim every direction: Direction {
    losses.sum(it => it.lost.value.amount(direction)) == rounded.sum(it => it.amount(direction))
  }

  claim every direction: Direction {
    if board.is_sound() {
      exact.sum(it => it.amount(direction)) == unavailable_energy(board, span, direction)
    }
  } by {
    if board.is_sound() { lost_energies_add_up(board, rows, span, direction) }
    prove exact.map(it => it.amount(direction))
      == rows.map(((number, _)) => lost_energy(board, number, span, direction))
  }
}

proof fn lost_energies_add_up(
  board: Board,
  rows: [(Int, Outage)],
  span: Span,
  direction: Direction,
) {
  require board.is_sound(), board.lists(rows, span)
  claim rows.sum(((number, _)) => lost_energy(board, number, span, direction))
    == unavailable_energy(board, span, direction)

  prove every at in moments(span.from, span.to) {
    rows.sum(((number, _)) => board.stated_loss(number, direction, at))
      == board.full_at(direction, at) - board.available_at(direction, at)
  } by {
    stated_losses_add_up(board, rows, span, direction, at)
  }

  sum_by_rows_or_columns(
    rows,
    moments(span.from, span.to),
    ((number, _), at) => board.stated_loss(number, direction, at),
    ((number, _)) => lost_energy(board, number, span, direction),
    at => board.full_at(direction, at) - board.available_at(direction, at),
  )
}

// Rounding never shows an outage as adding capacity, or more available than there is.
pub proof fn no_shown_energy_is_negative(board: Board, day: GasDay, direction: Direction) {
  require board.is_sound()
  claim if energy_on(board, day) returns shown {
    0 <= shown.available.amount(direction) <= shown.full.amount(direction)
      and every loss in shown.bulletins { loss.lost.value.amount(direction) >= 0 }
  }

  prove every number: Int, span: Span { lost_energy(board, number, span, direction) >= 0 } by {
    prove every at: Moment { board.stated_loss(number, direction, at) >= 0 } by {
      no_stated_loss_is_negative(board, number, direction, at)
    }
  }
}
