import ./samples { april, days, period }

fn kwh(injection: Int, withdrawal: Int) -> Energy {
  Energy { injection: one_mwh / 1000 * injection, withdrawal: one_mwh / 1000 * withdrawal }
}

test "only the part of a period that's within the span counts" {
  periods = [period(1, 2, 7, 7), period(2, 4, 1000, 0), period(4, 9, 10, 500), period(9, 10, 7, 7)]
  expect during(periods, days(3, 6)) == kwh(24_000 + 480, 24_000)
  expect during(periods, days(3, 6)).rounded_down() == Mwh { injection: 24, withdrawal: 24 }
  expect during(periods, each(days(0, 1), days(10, 11))) == kwh(0, 0)
}

test "the largest plant's energy is exact, for a microsecond or for the longest day" {
  periods = [period(1, 3, 500_000_000_000, 1)]
  expect during(periods, Span { from: april(1), to: april(1) + 1us })
    == Energy { injection: 500_000_000_000, withdrawal: 1 }
  expect during(periods, Span { from: april(1), to: april(1) + 25h }).rounded_down()
    == Mwh { injection: 12_500_000_000, withdrawal: 0 }
}

test "fractions are carried on, past the parts that have none" {
  rounded = rounded_parts([kwh(600, 1500), kwh(0, 2000), kwh(600, 0), kwh(1800, 499)])
  expect rounded.map(part => part.injection) == [0, 0, 1, 2]
  expect rounded.map(part => part.withdrawal) == [1, 2, 0, 0]
  expect rounded_parts([]).is_empty()
}
