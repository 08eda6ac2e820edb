import ./network
import ./samples { april, days, outage, period, small_plant }

fn one_era() -> List<Era> { [Era { from: april(1), plant: small_plant() }] }

test "a series is as fast as its slowest part, and parallel parts add up" {
  expect available(one_era(), [], days(1, 9)) == [period(1, 9, 1000, 900)]
  expect available(one_era(), [outage("W1", 4, 7), outage("K1", 2, 5)], days(1, 9)) == [
    period(1, 2, 1000, 900),
    period(2, 4, 600, 900),
    period(4, 7, 500, 700),
    period(7, 9, 1000, 900),
  ]
}

test "the worst of a unit's outages counts" {
  outages = [outage("D1", 1, 4, 50), outage("D1", 2, 3, 10), outage("D1", 2, 9, 80)]
  expect available(one_era(), outages, days(1, 5)) == [
    period(1, 2, 1000, 450),
    period(2, 3, 1000, 90),
    period(3, 4, 1000, 450),
    period(4, 5, 1000, 720),
  ]
}

test "each era has its own plant, and there's no capacity before the first" {
  var larger = small_plant()
  larger.withdrawal = Frozen.of(:unit(network.RatedUnit { name: "D1", rate: 999 }))
  eras = [Era { from: april(2), plant: small_plant() }, Era { from: april(4), plant: larger }]
  expect available(eras, [outage("D1", 1, 5, 50)], days(1, 6)) == [
    period(1, 2, 0, 0),
    period(2, 4, 1000, 450),
    period(4, 5, 1000, 499),
    period(5, 6, 1000, 999),
  ]
}

test "the second of two parallel units loses the slack that hid the first" {
  expect extra_loss(one_era(), [], outage("K1", 2, 5)) == [period(2, 5, 400, 0)]
  expect extra_loss(one_era(), [outage("K1", 2, 5)], outage("K2", 4, 7))
    == [period(4, 5, 600, 0), period(5, 7, 400, 0)]
}

test "an outage behind a stopped unit loses nothing more" {
  expect extra_loss(one_era(), [outage("D1", 1, 9)], outage("W1", 2, 3)) == [period(2, 3, 500, 0)]
  expect extra_loss(one_era(), [outage("D1", 1, 9)], outage("D1", 2, 3)) == [period(2, 3, 0, 0)]
}
