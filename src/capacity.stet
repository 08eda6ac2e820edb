// Works out the capacity that outages leave, and the extra loss that each one causes.
import json { Json }
import ./network { Shares, UnitName }
import ./plant { Era }
import ./timeline { Period, Span, Timeline }

pub type Percent = Int where 0 <= it <= 99

// From `from` until just before `to`, a unit has only this much of its rate, in each direction.
pub data Outage { unit: UnitName, from: Moment, to: Moment, available_percent: Percent = 0 }
  where from < to, "must end after it begins"

pub Outage is Json

pub fn Outage.span(self) -> Span { Span { from: @from, to: @to } }

// The site's capacity through `span`. The eras are in order, and there's none before the first.
pub fn available(eras: [Era], outages: [Outage], span: Span) -> Timeline {
  by_start = outages.sorted_by(outage => outage.from)
  var periods = Timeline(), running = List<Outage>(), begun = 0, at = span.from
  while at < span.to {
    while begun < by_start.size and by_start[begun].from <= at {
      running.push(by_start[begun])
      begun += 1
    }

    running.retain(outage => at < outage.to)

    until = next_change(eras, running, by_start[begun..], at, span.to)
    timeline.extend(edit periods, steady_period(eras, running, at, until))
    at = until
  }

  periods
}

// The capacity that `outage` takes away, beyond what the earlier ones already have.
pub fn extra_loss(eras: [Era], earlier: [Outage], outage: Outage) -> Timeline {
  var outages = earlier.filter(other => other.span().overlaps(outage.span()))
  without_it = available(eras, outages, outage.span())
  outages.push(outage)
  timeline.difference(without_it, available(eras, outages, outage.span()))
}

// The first time after `at` that an outage ends or begins or the plant changes, or else `limit`.
fn next_change(
  eras: [Era],
  running: [Outage],
  to_come: [Outage],
  at: Moment,
  limit: Moment,
) -> Moment {
  var next = limit
  if to_come.first() is some(outage) { next = min(next, outage.from) }
  for outage in running { next = min(next, outage.to) }
  for era in eras {
    if era.from > at { next = min(next, era.from) }
  }

  next
}

// The capacity for a period in which nothing changes.
fn steady_period(eras: [Era], running: [Outage], from: Moment, to: Moment) -> Period {
  era = eras.last_where(era => era.from <= from)
    else return Period { from, to, injection: 0, withdrawal: 0 }
  shares = shares_left(running)
  Period {
    from,
    to,
    injection: era.plant.injection.flow(shares),
    withdrawal: era.plant.withdrawal.flow(shares),
  }
}

// If a unit has several outages at once, the worst one counts.
fn shares_left(running: [Outage]) -> Shares {
  var shares = Shares()
  for outage in running {
    shares[outage.unit] = min(shares.get(outage.unit) else 100, outage.available_percent)
  }

  shares
}
