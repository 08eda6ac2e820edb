// The published data, as anyone may see it. A field that's added to a stored row stays private
// until it's added here.
part proofs/gas_days, proofs/views

import error
import format { Flat }
import json { Json }
import time { Date, Timestamp }
import ./board {
  Board, no_stated_loss_is_negative, old_release_has_same_revisions, stated_losses_add_up,
}
import ./bulletin { Cause, Reason, RevisionId }
import ./capacity { Outage }
import ./energy { Energy, Mwh, is_near, moments }
import ./gas_day { GasDay }
import ./plant { UnitKind }
import ./timeline { Direction, Period, Span, Timeline, rate_at }

pub data ReleaseView is Json {
  release: Int,
  published_at: Moment,
  cause: Cause,
  revisions: List<RevisionId>,
}

pub fn release(board: Board, number: Int) -> ReleaseView {
  claim fails == (board.release(number) is none)

  stored = error.found(board.release(number))
  ReleaseView {
    release: number,
    published_at: stored.signature.at,
    cause: stored.cause,
    revisions: board.revisions_in(number),
  }
}

pub data RevisionView is Json {
  number: Int,
  revision: Int,
  reason: Reason,
  release: Int,
  published_at: Moment,
  linked_to: Cause?,
  superseded_by: RevisionId?,
  outage: Outage,
  unit_kind: UnitKind,
  wording: Text,
  losses: Timeline,
}

pub fn revision(board: Board, id: RevisionId) -> RevisionView {
  claim fails == (board.revision(id) is none)

  stored = error.found(board.revision(id))
  its_release = board.release(stored.release) else panic("each revision has a release")
  is_current = id == board.current_id(id.number)
  RevisionView {
    number: id.number,
    revision: id.revision,
    reason: stored.reason,
    release: stored.release,
    published_at: its_release.signature.at,
    linked_to: if stored.reason is :linked { its_release.cause } else { none },
    superseded_by: if is_current { none } else { RevisionId { ..id, revision: id.revision + 1 } },
    outage: stored.outage,
    unit_kind: stored.unit_kind,
    wording: stored.wording,
    losses: stored.losses,
  }
}

// A bulletin's current revision.
pub fn bulletin(board: Board, number: Int) -> RevisionView {
  claim if succeeds {
    result.number == number and every direction: Direction, at: Moment {
      rate_at(result.losses, direction, at) == board.stated_loss(number, direction, at)
    }
  }

  revision(board, board.current_id(number))
}

pub data BulletinPage is Json { as_of_release: Int, bulletins: List<RevisionView>, has_more: Bool }

// The first `limit` of the bulletins that stand, overlap the span, and are numbered above `after`.
pub fn bulletins_during(board: Board, span: Span, after: Size, limit: Size) -> BulletinPage {
  claim if succeeds and board.is_sound() and after == 0 and not result.has_more {
    every direction: Direction, at: Moment {
      if span.from <= at < span.to {
        result.total_loss(direction, at)
          == board.full_at(direction, at) - board.available_at(direction, at)
      }
    }
  }

  rows = board.outages_during(span)
  wanted = rows.filter(((number, _)) => number > after)
  bulletins = wanted.first_items(limit).map(((number, _)) => bulletin(board, number))
  proof if board.is_sound() and after == 0 and wanted.size <= limit {
    prove identical(wanted, rows)
    prove every direction: Direction, at: Moment {
      if span.from <= at < span.to {
        bulletins.sum(view => rate_at(view.losses, direction, at))
          == board.full_at(direction, at) - board.available_at(direction, at)
      }
    } by {
      stated_losses_add_up(board, rows, span, direction, at)
      prove bulletins.map(view => rate_at(view.losses, direction, at))
        == rows.map(((number, _)) => board.stated_loss(number, direction, at))
    }
  }

  BulletinPage { as_of_release: board.last_release(), bulletins, has_more: wanted.size > limit }
}

pub spec fn BulletinPage.total_loss(self, direction: Direction, at: Moment) -> Int {
  @bulletins.sum(view => rate_at(view.losses, direction, at))
}

pub data CapacityView is Json { full: Timeline, available: Timeline, unavailable: Timeline }

pub fn capacity_during(board: Board, span: Span) -> CapacityView {
  claim every direction: Direction, at: Moment {
    if span.from <= at < span.to {
      rate_at(result.full, direction, at) == board.full_at(direction, at)
        and rate_at(result.available, direction, at) == board.available_at(direction, at)
        and rate_at(result.unavailable, direction, at)
          == board.full_at(direction, at) - board.available_at(direction, at)
    }
  }

  (full, available) = (board.full_capacity(span), board.available_capacity(span))
  CapacityView { unavailable: timeline.difference(full, available, span), full, available }
}

pub data DayLoss is Json { number: Int, revision: Int, lost: Flat<Mwh> }

pub data GasDayView is Json {
  as_of_release: Int,
  date: Date,
  from: Timestamp,
  to: Timestamp,
  full: Mwh,
  available: Mwh,
  unavailable: Mwh,
  bulletins: List<DayLoss>,
}

// Only `full` and `unavailable` are rounded by themselves, so that the whole MWh still add up.
pub fn energy_on(board: Board, day: GasDay) -> GasDayView {
  claim if succeeds {
    every direction: Direction { result.has_near_totals(board, gas_day.span(day), direction) }
  }

  claim if succeeds {
    are_losses_during(result.bulletins, board, gas_day.span(day))
  }

  claim if succeeds and board.is_sound() {
    every direction: Direction { result.adds_up(direction) }
  }

  span = gas_day.span(day)
  rates = capacity_during(board, span)
  full = energy.during(rates.full, span).rounded_down()
  unavailable = energy.during(rates.unavailable, span).rounded_down()
  bulletins = losses_during(board, span)
  prove every direction: Direction {
    full_energy(board, span, direction) == energy_in(rates.full, span, direction)
      and unavailable_energy(board, span, direction)
        == energy_in(rates.unavailable, span, direction)
      and available_energy(board, span, direction)
        == full_energy(board, span, direction) - unavailable_energy(board, span, direction)
  }

  GasDayView {
    as_of_release: board.last_release(),
    date: day,
    from: Timestamp.of(span.from),
    to: Timestamp.of(span.to),
    full,
    available: full.minus(unavailable),
    unavailable,
    bulletins,
  }
}

fn losses_during(board: Board, span: Span) -> List<DayLoss> {
  claim if succeeds { are_losses_during(result, board, span) }
  claim if succeeds and board.is_sound() {
    every direction: Direction {
      result.sum(it => it.lost.value.amount(direction))
        == unavailable_energy(board, span, direction).floor_div(energy.one_mwh)
    }
  }

  rows = board.outages_during(span)
  exact = rows.map(((number, _)) => loss_during(board, number, span))
  rounded = energy.rounded_parts(exact)
  losses = List.filled_by(rows.size, i => {
    number = rows[i].0
    DayLoss { number, revision: board.current_id(number).revision, lost: Flat(rounded[i]) }
  })

  proof shows_each_row(board, span, rows, exact, rounded, losses)
  losses
}

fn loss_during(board: Board, number: Int, span: Span) -> Energy {
  claim if succeeds {
    every direction: Direction {
      result.amount(direction) == lost_energy(board, number, span, direction)
    }
  }

  energy.during(bulletin(board, number).losses, span)
}
