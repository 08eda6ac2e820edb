// What a network carries through a span. Each unit's flow is worked out from its own outages, and
// each group's from its parts, so an outage's start or end costs a step in only the groups around
// its unit. A bundle of long outages would take minutes if each cost a pass over the whole plant.
part of capacity

type OutagesByUnit = Map<Text, List<Outage>>

// Most parts are steady, and need no list. A network is for one direction, but doesn't know which,
// so its periods have the same rate in both.
type Flow = steady(Int) | varying(Timeline)

spec fn Flow.lasts(self, span: Span) -> Bool {
  if self is :varying(periods) { runs(periods, span.from, span.to) }
}

spec fn Flow.rate(self, direction: Direction, at: Moment) -> Int {
  match self {
    :steady(rate) => rate
    :varying(periods) => rate_at(periods, direction, at)
  }
}

fn Flow.periods(take self, span: Span) -> Timeline {
  proved require @lasts(span)
  claim runs(result, span.from, span.to)
  claim every direction: Direction, at: Moment {
    if span.from <= at < span.to {
      rate_at(result, direction, at) == (old self).rate(direction, at)
    }
  }

  match take self {
    :steady(rate) => [level(span.from, span.to, rate)]
    :varying(periods) => periods
  }
}

fn level(from: Moment, to: Moment, rate: Int) -> Period {
  Period { from, to, injection: rate, withdrawal: rate }
}

// Gas has to pass through every part of a series, and is shared among parts in parallel. If a unit
// has several outages at once, the worst one counts.
fn flow_through(network: Network, by_unit: OutagesByUnit, span: Span) -> Flow {
  proved require is_by_unit(by_unit)
  claim result.lasts(span)
  claim every direction: Direction, at: Moment {
    if span.from <= at < span.to {
      result.rate(direction, at) == network.flow_with(unit => share_in(by_unit, unit, at))
    }
  }

  match network {
    :unit(unit) => {
      outages = by_unit.get(unit.name) else return :steady(unit.rate)
      flows = outages.map(outage => flow_despite(unit.rate, outage, span))
      prove every direction: Direction, at: Moment {
        if span.from <= at < span.to {
          least(rates(flows, direction, at)) == unit.rate * share_at(outages, unit.name, at) / 100
        }
      } by {
        if span.from <= at < span.to {
          worst_outage_counts(unit, outages, rates(flows, direction, at), at)
        }
      }

      combined(:least, flows, span)
    }
    :series(parts) | :parallel(parts) => {
      flows = parts.map(part => flow_through(part, by_unit, span))
      combined(if network is :series(_) { :least } else { :sum }, flows, span)
    }
  }
}

// A unit's share is rounded down, so that no more is offered than it can move.
fn flow_despite(rate: Rating, outage: Outage, span: Span) -> Flow {
  claim result.lasts(span)
  claim every direction: Direction, at: Moment {
    if span.from <= at < span.to { result.rate(direction, at) == rate_despite(rate, outage, at) }
  }

  left = rate * outage.available_percent / 100
  (from, to) = (max(outage.from, span.from), min(outage.to, span.to))
  if from >= to { return :steady(rate) }
  if from == span.from and to == span.to { return :steady(left) }

  var periods = Timeline()
  if span.from < from { timeline.extend(edit periods, level(span.from, from, rate)) }
  timeline.extend(edit periods, level(from, to, left))
  if to < span.to { timeline.extend(edit periods, level(to, span.to, rate)) }
  :varying(periods)
}

// Halving the list keeps a period from being gone over once for each of the other flows.
// allow(deep-input): it goes only as deep as the list can be halved.
fn combined(join: Join, flows: [Flow], span: Span) -> Flow {
  proved require join is :least | :sum and every flow in flows { flow.lasts(span) }
  claim terminates
  claim result.lasts(span)
  claim every direction: Direction, at: Moment {
    if span.from <= at < span.to {
      result.rate(direction, at) == all_joined(join, rates(flows, direction, at))
    }
  }

  if flows.size <= 1 { return flows.first() else :steady(0) }
  if join is :sum and steady_sum(flows) is some(sum) { return :steady(sum) }

  half = flows.size / 2
  (first, second) = (combined(join, flows[..half], span), combined(join, flows[half..], span))
  prove every direction: Direction, at: Moment {
    all_joined(join, rates(flows, direction, at)) == join.exact(
      all_joined(join, rates(flows[..half], direction, at)),
      all_joined(join, rates(flows[half..], direction, at)),
      direction,
    )
  }

  if first is :steady(a) and second is :steady(b) { return :steady(join.of(a, b, :injection)) }
  :varying(timeline.joined_rates(join, first.periods(span), second.periods(span), span))
}

// A plant's largest group is usually its wells, in parallel, and halving that is slow.
fn steady_sum(flows: [Flow]) -> Int? {
  claim if result is some(sum) {
    every direction: Direction, at: Moment { sum == rates(flows, direction, at).sum() }
  }

  var sum = 0
  for flow in flows {
    :steady(rate) = flow else return none
    sum += rate
  }

  sum
}
