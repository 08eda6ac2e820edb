// The energy that rates come to, and how it's rounded to whole MWh.
part proofs/energy

import json { Json }
import ./timeline { Direction, Period, Span, rate_at }

// An exact amount, as kWh/h times microseconds. A day of a large plant wouldn't fit in an Int.
pub data Energy { injection: i128 = 0, withdrawal: i128 = 0 }

pub const one_mwh: i128 = 1_000 * 3_600_000_000

pub data Mwh is Json { injection: Int, withdrawal: Int }

pub spec fn Energy.amount(self, direction: Direction) -> Int {
  if direction is :injection { @injection } else { @withdrawal }
}

pub spec fn Mwh.amount(self, direction: Direction) -> Int {
  if direction is :injection { @injection } else { @withdrawal }
}

// Every microsecond from `from` until just before `to`. A rate's exact energy is its sum over them.
pub spec fn moments(from: Moment, to: Moment) -> [Moment] {
  decreases to.micros() - from.micros()
  claim every at in result { from <= at < to }

  if to <= from { [] } else { moments(from, to - 1us) + [to - 1us] }
}

// Whether a number of MWh is less than 1 MWh from an exact energy.
pub spec fn is_near(mwh: Int, exact: Int) -> Bool {
  (mwh - 1) * 1000 * 1h.micros() < exact < (mwh + 1) * 1000 * 1h.micros()
}

// Each rate times how long it lasts within the span.
pub fn during(periods: [Period], span: Span) -> Energy {
  claim every direction: Direction {
    result.amount(direction)
      == moments(span.from, span.to).sum(at => rate_at(periods, direction, at))
  } by {
    sum_by_periods(periods, span, direction)
  }

  var total = Energy {}
  for done, period in periods {
    invariant every direction: Direction {
      total.amount(direction)
        == periods[..done].sum(it => energy_of(it, direction, span.from, span.to))
    }

    (from, to) = (max(period.from, span.from), min(period.to, span.to))
    if from >= to { continue }

    micros = i128(to.micros() - from.micros())
    total.injection += micros * period.injection
    total.withdrawal += micros * period.withdrawal
  }

  total
}

pub fn Energy.rounded_down(self) -> Mwh {
  Mwh {
    injection: Int(@injection.floor_div(one_mwh)),
    withdrawal: Int(@withdrawal.floor_div(one_mwh)),
  }
}

pub fn Mwh.minus(self, other: Mwh) -> Mwh {
  Mwh { injection: @injection - other.injection, withdrawal: @withdrawal - other.withdrawal }
}

// Rounds the parts so that they add up to their total, rounded down, which they wouldn't if each
// were rounded by itself. Each gets what it adds to the rounded total of those before it.
pub fn rounded_parts(parts: [Energy]) -> List<Mwh> {
  claim result.size == parts.size
  claim every direction: Direction {
    result.sum(it => it.amount(direction))
      == parts.sum(it => it.amount(direction)).floor_div(one_mwh)
  }

  claim every direction: Direction {
    every i in 0..parts.size {
      is_near(result[i].amount(direction), parts[i].amount(direction))
    }
  }

  var rounded = List<Mwh>(), total = Energy {}
  for done, part in parts {
    invariant every direction: Direction {
      total.amount(direction) == parts[..done].sum(it => it.amount(direction))
        and rounded.sum(it => it.amount(direction)) == total.amount(direction).floor_div(one_mwh)
    }

    before = total.rounded_down()
    total.injection += part.injection
    total.withdrawal += part.withdrawal
    rounded.push(total.rounded_down().minus(before))
  }

  rounded
}
