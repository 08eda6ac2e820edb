// When a gas day begins and ends.
import time { Date }
import ./timeline { Span }

// The date of a gas day that traders may ask about.
pub type GasDay = Date where 2000 <= it.year <= 2999

pub fn parse(text: Str) -> GasDay? { GasDay.of(try Date.parse(text)) }

// From 06:00 German time on its date to 06:00 on the next, which is 23, 24 or 25 hours.
pub fn span(day: GasDay) -> Span {
  next = day.plus_days(1) else panic("dates go on to the year 9999")
  Span { from: start(day), to: start(next) }
}

// Rule 10 of NOTES.md.
pub proof fn days_follow_on(day: GasDay, next: GasDay) {
  require day.plus_days(1) == next
  claim span(day).to == span(next).from
}

// The clocks change at 01:00 UTC, so by 06:00 on that Sunday they've already changed.
fn start(date: Date) -> Moment {
  is_summer = last_sunday(date.year, 3) <= date < last_sunday(date.year, 10)
  date.start_of_day() + 6h - if is_summer { 2h } else { 1h }
}

fn last_sunday(year: time.Year, month: time.Month) -> Date {
  last = time.YearMonth { year, month }.last_day()
  last.with_day(last.day - last.weekday() % 7)
}
