// Rates that change through time.
part proofs/timeline

import json { Json }

// A time that RFC 3339 can write in UTC, which is in the years 0 to 9999. Traders' programs may not
// be able to read any other, and a published one can't be taken back.
pub type Time = Moment where first_time <= it <= last_time, "must be in the years 0 to 9999, in UTC"

const first_time = Moment.from_seconds(-62_167_219_200)
pub const last_time = Moment.from_seconds(253_402_300_800) - 1us

pub const one_year = 24h * 365

// A stretch of time, which includes `from` and not `to`.
pub data Span { from: Moment, to: Moment } where from < to

pub fn Span.overlaps(self, other: Span) -> Bool { @from < other.to and other.from < @to }

pub spec fn is_in_any(spans: [Span], at: Moment) -> Bool {
  any span in spans { span.from <= at < span.to }
}

// The shortest span that covers both.
pub fn Span.widened_to(self, other: Span) -> Span {
  Span { from: min(@from, other.from), to: max(@to, other.to) }
}

// The shortest span that covers them all.
pub fn covering(spans: [Span]) -> Span? {
  claim every span in spans {
    result is some(all) and all.from <= span.from and span.to <= all.to
  }

  var reach = try spans.first()
  for span in spans { reach = reach.widened_to(span) }
  reach
}

// The same times, in spans that don't overlap or touch.
pub fn merged(spans: [Span]) -> List<Span> {
  claim every at: Moment { is_in_any(result, at) == is_in_any(spans, at) }

  by_start = spans.sorted_by(each => each.from)
  var apart = List<Span>()
  for done, span in by_start {
    invariant every at: Moment { is_in_any(apart, at) == is_in_any(by_start[..done], at) }

    if edit apart.last() is some(last) and span.from <= last.to {
      last = last.widened_to(span)
    } else {
      apart.push(span)
    }
  }

  apart
}

// Every Time from this one on. Adding `forever` wouldn't do, since that's only 31 years.
pub fn onward(from: Time) -> Span {
  claim result.from == from and every later: Time { later < result.to }

  Span { from, to: last_time + 1us }
}

// The rates are in kWh/h, and hold from `from` until just before `to`.
pub data Period is Json { from: Moment, to: Moment, injection: Int, withdrawal: Int }

// Periods in order, each beginning where the one before it ends. Neighbors have different rates, so
// two timelines with the same figures are equal.
pub type Timeline = List<Period>

pub type Direction = injection | withdrawal

pub spec fn Period.rate(self, direction: Direction) -> Int {
  match direction {
    :injection => @injection
    :withdrawal => @withdrawal
  }
}

// A period has no rate outside its own time.
pub spec fn Period.rate_at(self, direction: Direction, at: Moment) -> Int {
  if @from <= at < @to { @rate(direction) } else { 0 }
}

// What a trader reads from a list of periods for one moment.
pub spec fn rate_at(periods: [Period], direction: Direction, at: Moment) -> Int {
  periods.sum(period => period.rate_at(direction, at))
}

// Whether the periods run from `from` to `to`, with no gap or overlap.
pub spec fn runs(periods: [Period], from: Moment, to: Moment) -> Bool {
  if periods.size == 0 { return from == to }

  periods[0].from == from
    and periods[periods.size - 1].to == to
    and (every period in periods { from <= period.from < period.to <= to })
    and (every i in 1..periods.size { periods[i - 1].to == periods[i].from })
    and (every j in 0..periods.size {
      every i in 0..j { periods[i].to <= periods[j].from }
    })
}

// Adds a period to the end, as part of the last one if it carries that on.
pub fn extend(edit timeline: Timeline, period: Period) {
  proved require period.from < period.to
  proved require if timeline.last() is some(last) { last.from < last.to }
  claim every from: Moment {
    if runs(old timeline, from, period.from) { runs(timeline, from, period.to) }
  }

  claim every direction: Direction, at: Moment {
    rate_at(timeline, direction, at)
      == rate_at(old timeline, direction, at) + period.rate_at(direction, at)
  }

  if edit timeline.last() is some(last)
      and last.to == period.from
      and last.injection == period.injection
      and last.withdrawal == period.withdrawal {
    last.to = period.to
  } else {
    timeline.push(period)
  }
}

// The same for all the periods of a span.
pub fn extend_by(edit timeline: Timeline, part: [Period], span: Span) {
  proved require runs(part, span.from, span.to)
  proved require if timeline.last() is some(last) { last.from < last.to }
  claim every from: Moment {
    if runs(old timeline, from, span.from) { runs(timeline, from, span.to) }
  }

  claim every direction: Direction, at: Moment {
    rate_at(timeline, direction, at)
      == rate_at(old timeline, direction, at) + rate_at(part, direction, at)
  }

  for done, period in part {
    invariant every from: Moment {
      if runs(old timeline, from, span.from) {
        runs(timeline, from, if done == 0 { span.from } else { part[done - 1].to })
      }
    }

    invariant every direction: Direction, at: Moment {
      rate_at(timeline, direction, at)
        == rate_at(old timeline, direction, at) + rate_at(part[..done], direction, at)
    }

    extend(edit timeline, period)
  }
}

// The periods, with `part` in place of what they had during `span`.
pub fn spliced(periods: [Period], span: Span, part: [Period]) -> Timeline {
  claim every direction: Direction, at: Moment {
    rate_at(result, direction, at)
      == rate_at(part, direction, at)
        + if span.from <= at < span.to { 0 } else { rate_at(periods, direction, at) }
  }

  leading = periods.map(period => Period { ..period, to: min(period.to, span.from) })
  trailing = periods.map(period => Period { ..period, from: max(period.from, span.to) })
  prove every direction: Direction, at: Moment {
    rate_at(leading, direction, at)
      == if at < span.from { rate_at(periods, direction, at) } else { 0 }
  }

  prove every direction: Direction, at: Moment {
    rate_at(trailing, direction, at)
      == if at >= span.to { rate_at(periods, direction, at) } else { 0 }
  }

  pieces = leading + part + trailing
  var timeline = Timeline()
  for done, period in pieces {
    invariant every direction: Direction, at: Moment {
      rate_at(timeline, direction, at) == rate_at(pieces[..done], direction, at)
    }

    if period.from < period.to { extend(edit timeline, period) }
  }

  timeline
}

// How two rates make one. `paired` takes the first's injection and the second's withdrawal.
pub type Join = sum | least | difference | paired

pub spec fn Join.exact(self, first: Int, second: Int, direction: Direction) -> Int {
  match self {
    :sum => first + second
    :least => if first <= second { first } else { second }
    :difference => first - second
    :paired => if direction is :injection { first } else { second }
  }
}

pub fn Join.of(self, first: Int, second: Int, direction: Direction) -> Int {
  claim result == @exact(first, second, direction)

  match self {
    :sum => first + second
    :least => min(first, second)
    :difference => first - second
    :paired => if direction is :injection { first } else { second }
  }
}

// Joins the rates of two timelines, moment by moment. Both cover the same span.
pub fn joined_rates(join: Join, first: [Period], second: [Period], span: Span) -> Timeline {
  proved require runs(first, span.from, span.to) and runs(second, span.from, span.to)
  claim runs(result, span.from, span.to)
  claim every direction: Direction, at: Moment {
    rate_at(result, direction, at)
      == join.exact(rate_at(first, direction, at), rate_at(second, direction, at), direction)
  }

  proof none_outside(first, span.from, span.to)
  var timeline = Timeline(), i = 0, j = 0, reached = span.from
  while reached < span.to {
    invariant if reached < span.to {
      i < first.size
        and first[i].from <= reached < first[i].to
        and j < second.size
        and second[j].from <= reached < second[j].to
    }

    invariant every direction: Direction, at: Moment {
      rate_at(timeline, direction, at)
        == if at < reached {
          join.exact(rate_at(first, direction, at), rate_at(second, direction, at), direction)
        } else {
          0
        }
    }

    proof only_period(first, span.from, span.to, i)
    proof only_period(second, span.from, span.to, j)
    (one, other) = (first[i], second[j])
    until = min(one.to, other.to)
    extend(edit timeline, Period {
      from: reached,
      to: until,
      injection: join.of(one.injection, other.injection, :injection),
      withdrawal: join.of(one.withdrawal, other.withdrawal, :withdrawal),
    })

    if one.to == until { i += 1 }
    if other.to == until { j += 1 }
    reached = until
  }

  timeline
}

// Subtracts one timeline from another that covers the same span.
pub fn difference(larger: [Period], smaller: [Period], span: Span) -> Timeline {
  proved require runs(larger, span.from, span.to) and runs(smaller, span.from, span.to)
  claim runs(result, span.from, span.to)
  claim every direction: Direction, at: Moment {
    rate_at(result, direction, at)
      == rate_at(larger, direction, at) - rate_at(smaller, direction, at)
  }

  joined_rates(:difference, larger, smaller, span)
}
