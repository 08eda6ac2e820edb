// Rates that change through time.
import json { Json }

// A stretch of time, which includes `from` and not `to`.
pub data Span { from: Moment, to: Moment } where from < to

pub fn Span.overlaps(self, other: Span) -> Bool { @from < other.to and other.from < @to }

// The shortest span that covers both.
pub fn Span.joined(self, other: Span) -> Span {
  Span { from: min(@from, other.from), to: max(@to, other.to) }
}

// This ends long after the year 9999, which is the last that a request can name.
pub fn onward(from: Moment) -> Span { Span { from, to: from + forever } }

// The rates are in kWh/h, and hold from `from` until just before `to`.
pub data Period is Json { from: Moment, to: Moment, injection: Int, withdrawal: Int }

// Periods in order, each beginning where the one before it ends. Neighbors have different rates, so
// two timelines with the same figures are equal.
pub type Timeline = List<Period>

// Adds a period that begins where the timeline ends.
pub fn extend(edit timeline: Timeline, period: Period) {
  if edit timeline.last() is some(last)
      and last.injection == period.injection
      and last.withdrawal == period.withdrawal {
    last.to = period.to
  } else {
    timeline.push(period)
  }
}

// Subtracts one timeline from another that covers the same span.
pub fn difference(larger: [Period], smaller: [Period]) -> Timeline {
  var timeline = Timeline(), i = 0, j = 0
  while i < larger.size {
    (high, low) = (larger[i], smaller[j])
    extend(edit timeline, Period {
      from: max(high.from, low.from),
      to: min(high.to, low.to),
      injection: high.injection - low.injection,
      withdrawal: high.withdrawal - low.withdrawal,
    })

    if high.to <= low.to { i += 1 }
    if low.to <= high.to { j += 1 }
  }

  timeline
}
