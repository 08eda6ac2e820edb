import zone

fn day(text: Str) -> GasDay { parse(text) else panic("it's a gas day") }

fn times(text: Str) -> Text { "{span(day(text)).from} {span(day(text)).to}" }

test "a gas day is an hour shorter or longer when the clocks change" {
  expect times("2027-02-01") == "2027-02-01T05:00:00.000Z 2027-02-02T05:00:00.000Z"
  expect times("2027-03-27") == "2027-03-27T05:00:00.000Z 2027-03-28T04:00:00.000Z"
  expect times("2027-03-28") == "2027-03-28T04:00:00.000Z 2027-03-29T04:00:00.000Z"
  expect times("2027-10-30") == "2027-10-30T04:00:00.000Z 2027-10-31T05:00:00.000Z"
  expect times("2027-10-31") == "2027-10-31T05:00:00.000Z 2027-11-01T05:00:00.000Z"
}

test "only a real date of the years 2000 to 2999, written in full, is a gas day" {
  expect parse(each("2000-01-01", "2000-02-29", "2999-12-31")) is not none
  for text in [
    "1999-12-31", "3000-01-01", "2027-02-30", "2100-02-29", "2027-13-01", "2027-01-00", "2027-2-1",
    "20270201", "+2027-02-01", "02027-02-01", "2027-+2-01", " 2027-02-01", "2027-02-01 ",
    "2027-02-01T06:00:00Z", "",
  ] {
    expect parse(text) is none
  }
}

// The library works German time out in its own way, from a POSIX description of README.md's rule.
test "every gas day begins at 06:00 German time, just as the one before it ends" {
  germany = zone.parse_posix("CET-1CEST,M3.5.0,M10.5.0/3") else panic("it's a zone")
  var reached = span(day("2000-01-01")).from
  for date in day("2000-01-01").through(day("2999-12-31")) {
    hours = span(GasDay(date))
    local = germany.to_local(hours.from)
    expect hours.from == reached and local.date == date
    expect local.time.ms_since_midnight() == 6h.ms()
    reached = hours.to
  }

  expect "{reached}" == "3000-01-01T05:00:00.000Z"
}
