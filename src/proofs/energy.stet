// Adding a rate up over each microsecond gives the same as multiplying it by how long it lasts.
part of energy

spec fn energy_of(period: Period, direction: Direction, from: Moment, to: Moment) -> Int {
  micros = min(period.to, to).micros() - max(period.from, from).micros()
  if micros > 0 { micros * period.rate(direction) } else { 0 }
}

proof fn sum_of_period(period: Period, direction: Direction, from: Moment, to: Moment) {
  decreases to.micros() - from.micros()
  claim moments(from, to).sum(at => period.rate_at(direction, at))
    == energy_of(period, direction, from, to)

  if from < to { sum_of_period(period, direction, from, to - 1us) }
}

proof fn sum_by_periods(periods: [Period], span: Span, direction: Direction) {
  claim moments(span.from, span.to).sum(at => rate_at(periods, direction, at))
    == periods.sum(it => energy_of(it, direction, span.from, span.to))

  prove every period in periods {
    energy_of(period, direction, span.from, span.to)
      == moments(span.from, span.to).sum(at => period.rate_at(direction, at))
  } by {
    sum_of_period(period, direction, span.from, span.to)
  }

  sum_by_rows_or_columns(
    periods,
    moments(span.from, span.to),
    (period, at) => period.rate_at(direction, at),
    period => energy_of(period, direction, span.from, span.to),
    at => rate_at(periods, direction, at),
  )
}
