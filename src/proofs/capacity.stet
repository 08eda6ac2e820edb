// Lemmas about capacity. The last three are rules 1 and 2 of NOTES.md, for the calculation.
part of capacity

proof fn same_share_same_flow(network: Network, a: fn(Str) -> Int, b: fn(Str) -> Int) {
  require every name: Text { 0 <= a(name) and a(name) == b(name) }
  claim network.flow_with(a) == network.flow_with(b)
}

// Whether each outage of `a` at `a_at` is also one of `b` at `b_at`.
pub spec fn is_among(a: [Outage], a_at: Moment, b: [Outage], b_at: Moment) -> Bool {
  every outage in a {
    if outage.covers(a_at) { b.has(outage) and outage.covers(b_at) }
  }
}

proof fn more_outages_less_capacity(
  plant: Plant?,
  a: [Outage],
  a_at: Moment,
  b: [Outage],
  b_at: Moment,
  direction: Direction,
) {
  require is_among(a, a_at, b, b_at)
  claim 0 <= capacity_at(plant, b, direction, b_at) <= capacity_at(plant, a, direction, a_at)

  if plant is some(in_service) {
    less_share_less_flow(
      network_for(in_service, direction),
      unit => share_at(b, unit, b_at),
      unit => share_at(a, unit, a_at),
    )
  }
}

pub proof fn same_outages_same_capacity(
  plant: Plant?,
  a: [Outage],
  a_at: Moment,
  b: [Outage],
  b_at: Moment,
  direction: Direction,
) {
  require is_among(a, a_at, b, b_at), is_among(b, b_at, a, a_at)
  claim capacity_at(plant, a, direction, a_at) == capacity_at(plant, b, direction, b_at)

  more_outages_less_capacity(plant, a, a_at, b, b_at, direction)
  more_outages_less_capacity(plant, b, b_at, a, a_at, direction)
}

// Whether each outage of `a` at this moment acts like one of `b`.
pub spec fn has_likes_in(a: [Outage], b: [Outage], at: Moment) -> Bool {
  every outage in a {
    if outage.covers(at) {
      any other in b { other.acts_like(outage, at) }
    }
  }
}

proof fn like_outages_same_capacity(
  plant: Plant?,
  a: [Outage],
  b: [Outage],
  direction: Direction,
  at: Moment,
) {
  require has_likes_in(a, b, at), has_likes_in(b, a, at)
  claim capacity_at(plant, a, direction, at) == capacity_at(plant, b, direction, at)

  if plant is some(in_service) {
    same_share_same_flow(
      network_for(in_service, direction),
      unit => share_at(a, unit, at),
      unit => share_at(b, unit, at),
    )
  }
}

// A loss at one moment depends only on what the outages do at that moment.
pub proof fn like_outages_same_loss(
  plant: Plant?,
  a: [Outage],
  after_a: Outage,
  b: [Outage],
  after_b: Outage,
  direction: Direction,
  at: Moment,
) {
  require has_likes_in(a, b, at), has_likes_in(b, a, at), after_a.acts_like(after_b, at)
  claim loss_at(plant, a, after_a, direction, at) == loss_at(plant, b, after_b, direction, at)

  // A loss is the difference of these two capacities.
  like_outages_same_capacity(plant, a, b, direction, at)
  like_outages_same_capacity(plant, a + [after_a], b + [after_b], direction, at)
}

pub proof fn no_loss_outside(
  plant: Plant?,
  earlier: [Outage],
  outage: Outage,
  direction: Direction,
  at: Moment,
) {
  claim outage.covers(at) or loss_at(plant, earlier, outage, direction, at) == 0

  if not outage.covers(at) {
    same_outages_same_capacity(plant, earlier, at, earlier + [outage], at, direction)
  }
}

// Whether each outage of `a` that overlaps `outage` is also one of `b`.
pub spec fn overlaps_are_among(a: [Outage], b: [Outage], outage: Outage) -> Bool {
  every other in a {
    if other.from < outage.to and outage.from < other.to { b.has(other) }
  }
}

// An outage's loss depends only on the earlier ones that overlap it.
pub proof fn only_overlaps_count(
  plant: Plant?,
  a: [Outage],
  b: [Outage],
  outage: Outage,
  direction: Direction,
  at: Moment,
) {
  require overlaps_are_among(a, b, outage), overlaps_are_among(b, a, outage)
  claim loss_at(plant, a, outage, direction, at) == loss_at(plant, b, outage, direction, at)

  no_loss_outside(plant, a, outage, direction, at)
  if outage.covers(at) {
    same_outages_same_capacity(plant, a, at, b, at, direction)
    same_outages_same_capacity(plant, a + [outage], at, b + [outage], at, direction)
  }
}

// If each outage has the loss that it adds to the ones before it, nothing is left over.
pub proof fn losses_add_up(
  losses: [Int],
  plant: Plant?,
  outages: [Outage],
  direction: Direction,
  at: Moment,
) {
  require losses.size == outages.size
  require every i in 0..outages.size {
    losses[i] == loss_at(plant, outages[..i], outages[i], direction, at)
  }

  claim losses.sum()
    == capacity_at(plant, [], direction, at) - capacity_at(plant, outages, direction, at)

  if outages.size > 0 {
    last = outages.size - 1
    losses_add_up(losses[..last], plant, outages[..last], direction, at)
  }
}

pub proof fn no_outage_adds_capacity(
  plant: Plant?,
  earlier: [Outage],
  outage: Outage,
  direction: Direction,
  at: Moment,
) {
  claim loss_at(plant, earlier, outage, direction, at) >= 0

  more_outages_less_capacity(plant, earlier, at, earlier + [outage], at, direction)
}

// `available` is proved to give `capacity_at`, so this is true of what it returns.
pub proof fn available_is_within_full(
  plant: Plant?,
  outages: [Outage],
  direction: Direction,
  at: Moment,
) {
  claim 0 <= capacity_at(plant, outages, direction, at) <= capacity_at(plant, [], direction, at)

  more_outages_less_capacity(plant, [], at, outages, at, direction)
}
