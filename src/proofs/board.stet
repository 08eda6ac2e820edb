// Lemmas about the board.
part of board

// Taking out the repeats of a sorted list leaves each number once.
proof fn each_number_once(rows: [(Int, Outage)], kept: [(Int, Outage)]) {
  require identical(kept, rows.deduped_by(((number, _)) => number))
  require every j in 0..rows.size {
    every i in 0..j { rows[i].0 < rows[j].0 or rows[i] == rows[j] }
  }

  claim every row in rows { kept.has(row) }
  claim every row in kept { rows.has(row) }
  claim every j in 0..kept.size {
    every i in 0..j { kept[i].0 < kept[j].0 }
  }

  decreases rows.size

  if rows.size > 0 {
    rest = rows[..rows.size - 1]
    each_number_once(rest, rest.deduped_by(((number, _)) => number))
  }
}

proof fn finds_each_plant(plants: Plants, eras: [Era], span: Span) {
  require every j in 0..eras.size {
    every i in 0..j { eras[i].from < eras[j].from }
  }

  require every era in eras { identical(plants.row(era.from), some(era.plant)) }
  require every from: Moment {
    if plants.row(from) is not none and from < span.to {
      any era in eras { era.from == from or from < era.from <= span.from }
    }
  }

  claim every at: Moment {
    if span.from <= at < span.to { identical(plant_at(eras, at), plant_in(plants, at)) }
  }
}

pub proof fn new_board_is_sound() { claim Board {}.is_sound() }

// Losses that were worked out from just the eras and outages of a span are the right ones.
proof fn span_is_enough(
  plants: Plants,
  eras: [Era],
  all_earlier: [Outage],
  earlier: [Outage],
  outage: Outage,
  losses: [Period],
) {
  require every at: Moment {
    if outage.covers(at) { identical(plant_at(eras, at), plant_in(plants, at)) }
  }

  require overlaps_are_among(all_earlier, earlier, outage),
    overlaps_are_among(earlier, all_earlier, outage)
  require every direction: Direction, at: Moment {
    rate_at(losses, direction, at) == loss_at(plant_at(eras, at), earlier, outage, direction, at)
  }

  claim is_extra_loss(plants, all_earlier, outage, losses)

  prove every direction: Direction, at: Moment {
    rate_at(losses, direction, at)
      == loss_at(plant_in(plants, at), all_earlier, outage, direction, at)
  } by {
    only_overlaps_count(plant_at(eras, at), earlier, all_earlier, outage, direction, at)
    no_loss_outside(plant_at(eras, at), all_earlier, outage, direction, at)
  }
}

// Losses stay right for each moment at which the plant and the earlier outages are as they were.
proof fn losses_stay_right(
  old_plants: Plants,
  plants: Plants,
  old_earlier: [Outage],
  earlier: [Outage],
  outage: Outage,
  losses: [Period],
  spans: [Span],
) {
  require is_extra_loss(old_plants, old_earlier, outage, losses)
  require every at: Moment {
    if outage.covers(at) and not is_in_any(spans, at) {
      identical(plant_in(plants, at), plant_in(old_plants, at))
        and has_likes_in(old_earlier, earlier, at)
        and has_likes_in(earlier, old_earlier, at)
    }
  }

  claim is_extra_loss_outside(plants, earlier, outage, losses, spans)
  claim is_extra_loss(plants, earlier, outage, losses)
    or any span in spans { is_during(outage, span) }

  prove every direction: Direction, at: Moment {
    (outage.covers(at) and is_in_any(spans, at))
      or rate_at(losses, direction, at)
        == loss_at(plant_in(plants, at), earlier, outage, direction, at)
  } by {
    no_loss_outside(plant_in(old_plants, at), old_earlier, outage, direction, at)
    if outage.covers(at) and not is_in_any(spans, at) {
      like_outages_same_loss(
        plant_in(plants, at),
        earlier,
        outage,
        old_earlier,
        outage,
        direction,
        at,
      )
    }
  }
}

// Whether, if `a` is an outage at this moment, `b` acts like it.
spec fn is_matched(a: Outage?, b: Outage?, at: Moment) -> Bool {
  if a is some(outage) and outage.covers(at) { b is some(other) and other.acts_like(outage, at) }
}

proof fn lower_outages_have_likes(a: Outages, b: Outages, number: Int, at: Moment) {
  require every lower: Int {
    if lower < number { is_matched(a.row(lower), b.row(lower), at) }
  }

  claim has_likes_in(outages_below(a, number), outages_below(b, number), at)
}

// A change to one bulletin leaves the others right, but for later ones during the changed spans.
proof fn only_exposed_are_wrong(before: Board, after: Board, changed: Int, spans: [Span]) {
  require before.is_sound(), changed >= 1, after.differs_only_in(before, changed)
  require after.counts_outage_of(changed), after.has_right_losses(changed)
  require every at: Moment {
    is_in_any(spans, at)
      or (is_matched(before.outages.row(changed), after.outages.row(changed), at)
        and is_matched(after.outages.row(changed), before.outages.row(changed), at))
  }

  claim after.awaits_links(:above(changed), spans)

  prove every number: Int {
    after.counts_outage_of(number)
      and (after.has_right_losses(number) or after.awaits_link(number, :above(changed), spans))
  } by {
    if number != changed
        and after.outages.row(number) is some(outage)
        and latest(after.revisions, number) is some(current) {
      old_earlier = outages_below(before.outages, number)
      earlier = outages_below(after.outages, number)
      its_spans = if number > changed { spans } else { [] }
      prove every at: Moment {
        is_in_any(its_spans, at)
          or (has_likes_in(old_earlier, earlier, at) and has_likes_in(earlier, old_earlier, at))
      } by {
        if not is_in_any(its_spans, at) {
          // The lower-numbered outages match up in both directions.
          lower_outages_have_likes(after.outages, before.outages, number, at)
          lower_outages_have_likes(before.outages, after.outages, number, at)
        }
      }

      losses_stay_right(
        before.plants, after.plants, old_earlier, earlier, outage, current.losses, its_spans,
      )
    }
  }
}

// A change of plant makes no difference before it begins, or once the next plant has.
proof fn other_eras_stay(before: Plants, after: Plants, span: Span) {
  require after.differs_only_at(before, span.from), is_era(before, span)
  claim differ_only_during(before, after, [span])
}

// So it leaves the bulletins right for those times.
proof fn only_era_is_wrong(before: Board, after: Board, span: Span) {
  require before.is_sound(), after.plants.differs_only_at(before.plants, span.from)
  require identical(after.outages, before.outages), identical(after.revisions, before.revisions)
  require is_era(before.plants, span)
  claim after.awaits_links(:every_bulletin, [span])

  other_eras_stay(before.plants, after.plants, span)
  prove every number: Int {
    after.counts_outage_of(number)
      and (after.has_right_losses(number) or after.awaits_link(number, :every_bulletin, [span]))
  } by {
    if after.outages.row(number) is some(outage)
        and latest(after.revisions, number) is some(current) {
      earlier = outages_below(before.outages, number)
      losses_stay_right(before.plants, after.plants, earlier, earlier, outage, current.losses, [
        span,
      ])
    }
  }
}

spec fn has_same_plants(was: [Era], now: [Era], a: Moment, b: Moment) -> Bool {
  identical(plant_at(was, a), plant_at(was, b)) and identical(plant_at(now, a), plant_at(now, b))
}

// Whether both lists have the plants at `at` that they had at `from`, or as a later era began.
spec fn is_like_a_start(was: [Era], now: [Era], from: Moment, at: Moment) -> Bool {
  has_same_plants(was, now, from, at)
    or (any era in was {
      from < era.from <= at and has_same_plants(was, now, era.from, at)
    })
    or any era in now {
      from < era.from <= at and has_same_plants(was, now, era.from, at)
    }
}

// The rows above an outage have all the earlier ones, for any moment in their span.
proof fn lists_earlier(
  outages: Outages,
  span: Span,
  rows: [(Int, Outage)],
  index: Int,
  earlier: [Outage],
) {
  require lists_outages(rows, outages, span), 0 <= index < rows.size
  require earlier.size == index and every i in 0..index { earlier[i] == rows[i].1 }
  claim every at: Moment {
    if span.from <= at < span.to {
      is_among(outages_below(outages, rows[index].0), at, earlier, at)
        and is_among(earlier, at, outages_below(outages, rows[index].0), at)
    }
  }
}

// Losses that were right outside the spans are right once they've been reworked during them.
proof fn reworking_is_enough(
  plants: Plants,
  eras: [Era],
  all_earlier: [Outage],
  earlier: [Outage],
  outage: Outage,
  old_losses: [Period],
  losses: [Period],
  spans: [Span],
) {
  require is_extra_loss(plants, all_earlier, outage, old_losses)
    or is_extra_loss_outside(plants, all_earlier, outage, old_losses, spans)
  require every at: Moment {
    if is_in_any(spans, at) {
      identical(plant_at(eras, at), plant_in(plants, at))
        and is_among(all_earlier, at, earlier, at)
        and is_among(earlier, at, all_earlier, at)
    }
  }

  require every direction: Direction, at: Moment {
    rate_at(losses, direction, at)
      == if outage.covers(at) and is_in_any(spans, at) {
        loss_at(plant_at(eras, at), earlier, outage, direction, at)
      } else {
        rate_at(old_losses, direction, at)
      }
  }

  claim is_extra_loss(plants, all_earlier, outage, losses)

  prove every direction: Direction, at: Moment {
    rate_at(losses, direction, at)
      == loss_at(plant_in(plants, at), all_earlier, outage, direction, at)
  } by {
    if is_in_any(spans, at) {
      like_outages_same_loss(
        plant_in(plants, at),
        earlier,
        outage,
        all_earlier,
        outage,
        direction,
        at,
      )
    }
  }
}

proof fn listed_outages_are_enough(board: Board, rows: [(Int, Outage)], span: Span) {
  require board.lists(rows, span)
  claim every direction: Direction, at: Moment {
    if span.from <= at < span.to {
      capacity_at(plant_in(board.plants, at), rows.map(((_, outage)) => outage), direction, at)
        == board.available_at(direction, at)
    }
  } by {
    listed = rows.map(((_, outage)) => outage)
    same_outages_same_capacity(
      plant_in(board.plants, at),
      listed,
      at,
      all_outages(board.outages),
      at,
      direction,
    )
  }
}

// Rule 2 of NOTES.md, for the stored bulletins.
pub proof fn no_stated_loss_is_negative(
  board: Board,
  number: Int,
  direction: Direction,
  at: Moment,
) {
  require board.is_sound()
  claim board.stated_loss(number, direction, at) >= 0

  prove board.counts_outage_of(number) and board.has_right_losses(number)

  if board.outages.row(number) is some(outage) {
    no_outage_adds_capacity(
      plant_in(board.plants, at),
      outages_below(board.outages, number),
      outage,
      direction,
      at,
    )
  }
}

// Rule 1, for the stored bulletins. Those that are listed for a span account for all that's
// unavailable in it, and no other has a loss then.
pub proof fn stated_losses_add_up(
  board: Board,
  rows: [(Int, Outage)],
  span: Span,
  direction: Direction,
  at: Moment,
) {
  require board.is_sound(), board.lists(rows, span), span.from <= at < span.to
  claim rows.sum(((number, _)) => board.stated_loss(number, direction, at))
    == board.full_at(direction, at) - board.available_at(direction, at)
  claim every number: Int {
    board.stated_loss(number, direction, at) == 0 or any row in rows { row.0 == number }
  } by {
    prove board.counts_outage_of(number) and board.has_right_losses(number)
    if board.outages.row(number) is some(outage) {
      no_loss_outside(
        plant_in(board.plants, at),
        outages_below(board.outages, number),
        outage,
        direction,
        at,
      )
    }
  }

  plant = plant_in(board.plants, at)
  listed = rows.map(((_, outage)) => outage)
  losses = rows.map(((number, _)) => board.stated_loss(number, direction, at))
  prove every i in 0..rows.size {
    losses[i] == loss_at(plant, listed[..i], listed[i], direction, at)
  } by {
    listed_loss_is_right(board, rows, span, i, direction, at)
  }

  losses_add_up(losses, plant, listed, direction, at)
  listed_outages_are_enough(board, rows, span)
}

proof fn listed_loss_is_right(
  board: Board,
  rows: [(Int, Outage)],
  span: Span,
  index: Int,
  direction: Direction,
  at: Moment,
) {
  require board.is_sound(),
    board.lists(rows, span),
    span.from <= at < span.to,
    0 <= index < rows.size
  claim board.stated_loss(rows[index].0, direction, at) == loss_at(
    plant_in(board.plants, at),
    rows.map(((_, outage)) => outage)[..index],
    rows[index].1,
    direction,
    at,
  )

  (number, outage) = rows[index]
  plant = plant_in(board.plants, at)
  listed = rows.map(((_, other)) => other)[..index]
  earlier = outages_below(board.outages, number)
  prove board.has_right_losses(number)
  prove board.stated_loss(number, direction, at) == loss_at(plant, earlier, outage, direction, at)
  same_outages_same_capacity(plant, listed, at, earlier, at, direction)
  same_outages_same_capacity(plant, listed + [outage], at, earlier + [outage], at, direction)
}

// So what each change keeps is kept by any number of them.
pub proof fn additions_add_up(first: Board, second: Board, third: Board) {
  require second.only_adds_to(first), third.only_adds_to(second)
  claim third.only_adds_to(first)
}

pub proof fn old_release_has_same_revisions(before: Board, after: Board, release: Int) {
  require after.only_adds_to(before), release <= before.last_release()
  claim if before.revisions_in(release) returns was and after.revisions_in(release) returns now {
    now == was
  }

  if before.revisions_in(release) returns was and after.revisions_in(release) returns now {
    same_members_sorted(was, now, (a, b) => is_before(a, b))
  }
}
