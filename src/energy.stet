// The energy that rates come to, and how it's rounded to whole MWh.
import json { Json }
import ./timeline { Period, Span }

// An exact amount, as kWh/h times microseconds. A day of a large plant wouldn't fit in an Int.
pub data Energy { injection: i128 = 0, withdrawal: i128 = 0 }

const one_mwh: i128 = 1_000 * 3_600_000_000

pub data Mwh is Json { injection: Int, withdrawal: Int }

// Each rate times how long it lasts within the span.
pub fn during(periods: [Period], span: Span) -> Energy {
  var total = Energy {}
  for period in periods {
    (from, to) = (max(period.from, span.from), min(period.to, span.to))
    if from >= to { continue }

    micros = i128(to.micros() - from.micros())
    total.injection += micros * period.injection
    total.withdrawal += micros * period.withdrawal
  }

  total
}

pub fn Energy.rounded_down(self) -> Mwh {
  Mwh {
    injection: Int(@injection.floor_div(one_mwh)),
    withdrawal: Int(@withdrawal.floor_div(one_mwh)),
  }
}

pub fn Mwh.minus(self, other: Mwh) -> Mwh {
  Mwh { injection: @injection - other.injection, withdrawal: @withdrawal - other.withdrawal }
}

// Rounds the parts so that they add up to their total, rounded down, which they wouldn't if each
// were rounded by itself. Each gets what it adds to the rounded total of those before it.
pub fn rounded_parts(parts: [Energy]) -> List<Mwh> {
  var rounded = List<Mwh>(), total = Energy {}
  for part in parts {
    before = total.rounded_down()
    total.injection += part.injection
    total.withdrawal += part.withdrawal
    rounded.push(total.rounded_down().minus(before))
  }

  rounded
}
