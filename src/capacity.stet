// Works out the capacity that outages leave, and the extra loss that each one causes.
part capacity_flows, proofs/capacity, proofs/flows

import json { Json }
import ./network { Network, RatedUnit, Rating, UnitName, least, less_share_less_flow }
import ./plant { Era, Plant }
import ./timeline { Direction, Join, Period, Span, Time, Timeline, is_in_any, rate_at, runs }

pub type Percent = Int where 0 <= it <= 99

// From `from` until just before `to`, a unit has only this much of its rate, in each direction.
pub data Outage { unit: UnitName, from: Time, to: Time, available_percent: Percent = 0 }
  where from < to, "must end after it begins"

pub Outage is Json

pub fn Outage.span(self) -> Span { Span { from: @from, to: @to } }

pub spec fn Outage.covers(self, at: Moment) -> Bool { @from <= at < @to }

// Whether, at this moment, the two take the same away from the same unit, or neither takes
// anything.
pub spec fn Outage.acts_like(self, other: Outage, at: Moment) -> Bool {
  @covers(at) == other.covers(at)
    and if @covers(at) {
      @unit == other.unit and @available_percent == other.available_percent
    }
}

// The times at which it makes a difference to put this outage in place of `was`.
pub fn Outage.changes_from(self, was: Outage) -> List<Span> {
  claim every at: Moment { is_in_any(result, at) == not @acts_like(was, at) }

  if not @span().overlaps(was.span()) { return [was.span(), @span()] }
  if @unit != was.unit or @available_percent != was.available_percent {
    return [@span().widened_to(was.span())]
  }

  var spans = List<Span>()
  if @from != was.from {
    spans.push(Span { from: min(@from, was.from), to: max(@from, was.from) })
  }

  if @to != was.to {
    spans.push(Span { from: min(@to, was.to), to: max(@to, was.to) })
  }

  spans
}

// The percent of its rate that a unit has at a moment, which is what its worst outage leaves.
pub spec fn share_at(outages: [Outage], unit: Str, at: Moment) -> Int {
  claim 0 <= result <= 100
  claim every outage in outages {
    if outage.unit == unit and outage.covers(at) { result <= outage.available_percent }
  }

  claim result == 100 or any outage in outages {
    outage.unit == unit and outage.covers(at) and outage.available_percent == result
  }

  last = outages.last() else return 100
  rest = share_at(outages[..outages.size - 1], unit, at)
  if last.unit == unit and last.covers(at) { min(rest, last.available_percent) } else { rest }
}

pub spec fn network_for(plant: Plant, direction: Direction) -> Network {
  match direction {
    :injection => plant.injection
    :withdrawal => plant.withdrawal
  }
}

// What capacity means, for one moment. With no outages, it's the full capacity.
pub spec fn capacity_at(plant: Plant?, outages: [Outage], direction: Direction, at: Moment) -> Int {
  opaque
  in_service = plant else return 0
  network_for(in_service, direction).flow_with(unit => share_at(outages, unit, at))
}

// What an outage's extra loss means, for one moment.
pub spec fn loss_at(
  plant: Plant?,
  earlier: [Outage],
  outage: Outage,
  direction: Direction,
  at: Moment,
) -> Int {
  capacity_at(plant, earlier, direction, at) - capacity_at(plant, earlier + [outage], direction, at)
}

// The plant that's in service at a moment, if the eras are in order.
pub spec fn plant_at(eras: [Era], at: Moment) -> Plant? {
  index = eras.find_last_where(era => era.from <= at) else return none
  eras[index].plant
}

// The site's capacity through `span`. The eras are in order, and there's none before the first.
pub fn available(eras: [Era], outages: [Outage], span: Span) -> Timeline {
  claim runs(result, span.from, span.to)
  claim every direction: Direction, moment: Moment {
    rate_at(result, direction, moment)
      == if span.from <= moment < span.to {
        capacity_at(plant_at(eras, moment), outages, direction, moment)
      } else {
        0
      }
  }

  by_unit = outages.group_by(outage => Text(outage.unit))
  var periods = Timeline(), at = span.from
  while at < span.to {
    invariant span.from <= at <= span.to and runs(periods, span.from, at)
    invariant every direction: Direction, moment: Moment {
      rate_at(periods, direction, moment)
        == if span.from <= moment < at {
          capacity_at(plant_at(eras, moment), outages, direction, moment)
        } else {
          0
        }
    }

    until = next_change(eras, at, span.to)
    part = with_one_plant(eras, by_unit, Span { from: at, to: until })
    prove every direction: Direction, moment: Moment {
      if at <= moment < until {
        rate_at(part, direction, moment)
          == capacity_at(plant_at(eras, moment), outages, direction, moment)
      }
    } by {
      grouping_keeps_capacity(plant_at(eras, at), by_unit, outages, direction, moment)
    }

    timeline.extend_by(edit periods, part, Span { from: at, to: until })
    at = until
  }

  periods
}

// The capacity that `outage` takes away, beyond what the earlier ones already have.
pub fn extra_loss(eras: [Era], earlier: [Outage], outage: Outage) -> Timeline {
  claim runs(result, outage.from, outage.to)
  claim every direction: Direction, at: Moment {
    rate_at(result, direction, at) == loss_at(plant_at(eras, at), earlier, outage, direction, at)
  }

  var outages = earlier.filter(other => other.span().overlaps(outage.span()))
  without_it = available(eras, outages, outage.span())
  prove every direction: Direction, at: Moment {
    loss_at(plant_at(eras, at), earlier, outage, direction, at)
      == if outage.covers(at) {
        loss_at(plant_at(eras, at), outages, outage, direction, at)
      } else {
        0
      }
  } by {
    no_loss_outside(plant_at(eras, at), earlier, outage, direction, at)
    only_overlaps_count(plant_at(eras, at), earlier, outages, outage, direction, at)
  }

  outages.push(outage)
  timeline.difference(without_it, available(eras, outages, outage.span()), outage.span())
}

// An outage's losses, worked out again during the spans, and kept as they are for any other time.
pub fn reworked_loss(
  eras: [Era],
  earlier: [Outage],
  outage: Outage,
  take losses: Timeline,
  spans: [Span],
) -> Timeline {
  claim every direction: Direction, at: Moment {
    rate_at(result, direction, at)
      == if outage.covers(at) and is_in_any(spans, at) {
        loss_at(plant_at(eras, at), earlier, outage, direction, at)
      } else {
        rate_at(old losses, direction, at)
      }
  }

  for span in spans {
    if not span.overlaps(outage.span()) { continue }
    part = Outage { ..outage, from: max(outage.from, span.from), to: min(outage.to, span.to) }
    prove every direction: Direction, at: Moment {
      loss_at(plant_at(eras, at), earlier, part, direction, at)
        == if part.covers(at) {
          loss_at(plant_at(eras, at), earlier, outage, direction, at)
        } else {
          0
        }
    } by {
      no_loss_outside(plant_at(eras, at), earlier, part, direction, at)
      if part.covers(at) {
        like_outages_same_loss(plant_at(eras, at), earlier, part, earlier, outage, direction, at)
      }
    }

    losses = timeline.spliced(losses, part.span(), extra_loss(eras, earlier, part))
  }

  losses
}

// The first time after `at` that the plant changes, or else `limit`.
fn next_change(eras: [Era], at: Moment, limit: Moment) -> Moment {
  claim result <= limit and every era in eras { era.from <= at or result <= era.from }
  claim if at < limit { at < result }

  var next = limit
  for era in eras {
    if era.from > at { next = min(next, era.from) }
  }

  next
}

// The capacity through a span in which the plant doesn't change.
fn with_one_plant(eras: [Era], by_unit: OutagesByUnit, span: Span) -> Timeline {
  proved require is_by_unit(by_unit)
  claim runs(result, span.from, span.to)
  claim every direction: Direction, at: Moment {
    if span.from <= at < span.to {
      rate_at(result, direction, at)
        == capacity_in(plant_at(eras, span.from), by_unit, direction, at)
    }
  }

  index =
    eras.find_last_where(era => era.from <= span.from) else return [level(span.from, span.to, 0)]
  plant = eras[index].plant
  injection = flow_through(plant.injection, by_unit, span).periods(span)
  withdrawal = flow_through(plant.withdrawal, by_unit, span).periods(span)
  timeline.joined_rates(:paired, injection, withdrawal, span)
}
