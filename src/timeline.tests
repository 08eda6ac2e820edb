import time
import ./samples { days, period }

test "spans that only touch don't overlap" {
  expect days(1, 3).overlaps(days(2, 5)) and days(2, 3).overlaps(days(1, 5))
  expect not days(1, 3).overlaps(days(3, 5)) and not days(3, 5).overlaps(days(1, 3))
}

test "merging joins the spans that overlap or touch, in any order" {
  expect merged([days(7, 8), days(2, 3), days(1, 4), days(4, 5)]) == [days(1, 5), days(7, 8)]
  expect merged([]).is_empty()
}

test "a difference has a new period just where its rates change" {
  larger = [period(1, 3, 10, 10), period(3, 6, 8, 10), period(6, 9, 8, 9)]
  smaller = [period(1, 2, 10, 10), period(2, 3, 7, 10), period(3, 9, 5, 10)]
  expect difference(larger, smaller, days(1, 9))
    == [period(1, 2, 0, 0), period(2, 6, 3, 0), period(6, 9, 3, -1)]
}

test "a splice cuts the periods at its ends, and leaves no seam where the rates carry on" {
  periods = [period(1, 4, 5, 0), period(4, 9, 7, 0)]
  expect spliced(periods, days(2, 6), [period(2, 6, 7, 0)])
    == [period(1, 2, 5, 0), period(2, 9, 7, 0)]
  expect spliced(periods, days(5, 6), [period(5, 6, 7, 1)])
    == [period(1, 4, 5, 0), period(4, 5, 7, 0), period(5, 6, 7, 1), period(6, 9, 7, 0)]
  expect spliced(periods, days(3, 5), [period(3, 4, 5, 0), period(4, 5, 7, 0)]) == periods
}

type Nudge = Int where -2_000_000 <= it <= 2_000_000

// The years come from how the library writes a moment, and not from our own constants.
test "a moment is a Time just if its year has four digits" (micros: Nudge) {
  text = each("0000-01-01T00:00:00Z", "9999-12-31T23:59:59.999999Z")
  edge = time.parse(text) else panic("both are RFC 3339")
  moment = edge + 1us * micros
  expect (Time.of(moment) is not none) == "{moment}".bytes[..4].all(byte => byte.is_digit())
}
