// Lemmas about capacity. The last three are rules 1 and 2 of NOTES.md, for the calculation.
part of capacity

proof fn same_share_same_flow(network: Network, a: fn(Str) -> Int, b: fn(Str) -> Int) {
  require every name: Text { 0 <= a(name) and a(name) == b(name) }
  claim network.flow_with(a) == network.flow_with(b)
}

// Whether each outage of `a` at `a_at` is also one of `b` at `b_at`.
spec fn is_among(a: [Outage], a_at: Moment, b: [Outage], b_at: Moment) -> Bool {
  every outage in a {
    if outage.covers(a_at) { b.has(outage) and outage.covers(b_at) }
  }
}

spec fn in_same_era(eras: [Era], a_at: Moment, b_at: Moment) -> Bool {
  every era in eras { (era.from <= a_at) == (era.from <= b_at) }
}

proof fn more_outages_less_capacity(
  eras: [Era],
  a: [Outage],
  a_at: Moment,
  b: [Outage],
  b_at: Moment,
  direction: Direction,
) {
  require in_same_era(eras, a_at, b_at), is_among(a, a_at, b, b_at)
  claim 0 <= capacity_at(eras, b, direction, b_at) <= capacity_at(eras, a, direction, a_at)

  if eras.find_last_where(era => era.from <= a_at) is some(index) {
    less_share_less_flow(
      network_for(eras[index].plant, direction),
      unit => share_at(b, unit, b_at),
      unit => share_at(a, unit, a_at),
    )
  }
}

proof fn same_outages_same_capacity(
  eras: [Era],
  a: [Outage],
  a_at: Moment,
  b: [Outage],
  b_at: Moment,
  direction: Direction,
) {
  require in_same_era(eras, a_at, b_at), is_among(a, a_at, b, b_at), is_among(b, b_at, a, a_at)
  claim capacity_at(eras, a, direction, a_at) == capacity_at(eras, b, direction, b_at)

  more_outages_less_capacity(eras, a, a_at, b, b_at, direction)
  more_outages_less_capacity(eras, b, b_at, a, a_at, direction)
}

// An outage makes no difference outside its own time, and within it only those that overlap it do.
proof fn only_overlaps_count(
  eras: [Era],
  earlier: [Outage],
  overlapping: [Outage],
  outage: Outage,
) {
  require every other in overlapping { earlier.has(other) }
  require every other in earlier {
    if other.from < outage.to and outage.from < other.to { overlapping.has(other) }
  }

  claim every direction: Direction, at: Moment {
    if outage.covers(at) {
      capacity_at(eras, overlapping, direction, at) == capacity_at(eras, earlier, direction, at)
        and capacity_at(eras, overlapping + [outage], direction, at)
          == capacity_at(eras, earlier + [outage], direction, at)
    } else {
      capacity_at(eras, earlier, direction, at)
        == capacity_at(eras, earlier + [outage], direction, at)
    }
  } by {
    if outage.covers(at) {
      same_outages_same_capacity(eras, overlapping, at, earlier, at, direction)
      same_outages_same_capacity(
        eras,
        overlapping + [outage],
        at,
        earlier + [outage],
        at,
        direction,
      )
    } else {
      same_outages_same_capacity(eras, earlier, at, earlier + [outage], at, direction)
    }
  }
}

// Whether these are the figures that `extra_loss` gives each outage, after the ones before it.
pub spec fn are_losses_of(
  losses: [Timeline],
  eras: [Era],
  outages: [Outage],
  direction: Direction,
  at: Moment,
) -> Bool {
  losses.size == outages.size and every i in 0..outages.size {
    rate_at(losses[i], direction, at)
      == capacity_at(eras, outages[..i], direction, at)
        - capacity_at(eras, outages[..i] + [outages[i]], direction, at)
  }
}

pub proof fn losses_add_up(
  losses: [Timeline],
  eras: [Era],
  outages: [Outage],
  direction: Direction,
  at: Moment,
) {
  require are_losses_of(losses, eras, outages, direction, at)
  claim losses.sum(loss => rate_at(loss, direction, at))
    == capacity_at(eras, [], direction, at) - capacity_at(eras, outages, direction, at)

  if outages.size > 0 {
    last = outages.size - 1
    losses_add_up(losses[..last], eras, outages[..last], direction, at)
  }
}

pub proof fn no_outage_adds_capacity(
  eras: [Era],
  earlier: [Outage],
  outage: Outage,
  direction: Direction,
  at: Moment,
) {
  claim rate_at(extra_loss(eras, earlier, outage), direction, at) >= 0

  more_outages_less_capacity(eras, earlier, at, earlier + [outage], at, direction)
}

// `available` is proved to give `capacity_at`, so this is true of what it returns.
pub proof fn available_is_within_full(
  eras: [Era],
  outages: [Outage],
  direction: Direction,
  at: Moment,
) {
  claim 0 <= capacity_at(eras, outages, direction, at) <= capacity_at(eras, [], direction, at)

  more_outages_less_capacity(eras, [], at, outages, at, direction)
}
