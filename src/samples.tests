// A small site for the tests. It injects up to 1,000 kWh/h, and withdraws up to 900.
//
//   injection:   (K1 600 | K2 600) - (W1 500 | W2 500)
//   withdrawal:  (W1 700 | W2 700) - D1 900
import json
import time
import ./bulletin { Signature }
import ./capacity { Outage, Percent }
import ./network { Network, RatedUnit, UnitName }
import ./plant { Plant }
import ./timeline { Period, Span }

pub const plant_json = """
  \{"units": [
    \{"name": "K1", "kind": "compressor"}, \{"name": "K2", "kind": "compressor"},
    \{"name": "D1", "kind": "dryer"},
    \{"name": "W1", "kind": "well"}, \{"name": "W2", "kind": "well"}],
  "injection": \{"series": [
    \{"parallel": [\{"unit": \{"name": "K1", "rate": 600}}, \{"unit": \{"name": "K2", "rate": 600}}]},
    \{"parallel": [\{"unit": \{"name": "W1", "rate": 500}}, \{"unit": \{"name": "W2", "rate": 500}}]}]},
  "withdrawal": \{"series": [
    \{"parallel": [\{"unit": \{"name": "W1", "rate": 700}}, \{"unit": \{"name": "W2", "rate": 700}}]},
    \{"unit": \{"name": "D1", "rate": 900}}]}}
  """

// README.md's plant, which injects up to 1,000,000 kWh/h, and withdraws up to 900,000.
pub const readme_plant = """
  \{"units": [
    \{"name": "K1", "kind": "compressor"}, \{"name": "K2", "kind": "compressor"},
    \{"name": "W1", "kind": "well"}, \{"name": "D1", "kind": "dryer"}],
  "injection": \{"series": [
    \{"parallel": [
      \{"unit": \{"name": "K1", "rate": 600000}}, \{"unit": \{"name": "K2", "rate": 600000}}]},
    \{"unit": \{"name": "W1", "rate": 1000000}}]},
  "withdrawal": \{"series": [
    \{"unit": \{"name": "W1", "rate": 1400000}}, \{"unit": \{"name": "D1", "rate": 900000}}]}}
  """

pub fn small_plant() -> Plant { plant_with_dryer(900) }

pub fn plant_with_dryer(rate: Int) -> Plant {
  json.decode<Plant>(plant_json.replace("900", "{rate}")) catch e { panic("{e}") }
}

// The small plant, with its dryer inside `depth` groups.
pub fn nested_plant(depth: Int) -> Text {
  dryer = `{"unit": {"name": "D1", "rate": 900}}`
  plant_json.replace(dryer, `{"series":[`.repeat(depth - 1) + dryer + "]}".repeat(depth - 1))
}

pub fn readme_plant_with_k2(rate: Int) -> Text {
  readme_plant.replace(`"K2", "rate": 600000`, "\"K2\", \"rate\": {rate}")
}

// The small site, and three ways to rebuild it.
pub type Layout = usual | without_k2 | k2_as_dryer | two_trains

pub fn plant_of(layout: Layout, dryer_rate: Int = 900) -> Plant {
  usual = plant_with_dryer(dryer_rate)
  var units = copy usual.units.value
  var injection = copy usual.injection.value, withdrawal = copy usual.withdrawal.value
  k1_alone = Network.series([unit("K1", 600), :parallel([unit("W1", 500), unit("W2", 500)])])
  match layout {
    :usual => {}
    :without_k2 => {
      units.remove(1)
      injection = k1_alone
    }
    :k2_as_dryer => {
      units[1].kind = :dryer
      injection = k1_alone
      withdrawal = :series([
        :parallel([unit("W1", 700), unit("W2", 700)]),
        :parallel([unit("D1", dryer_rate), unit("K2", 300)]),
      ])
    }
    :two_trains => {
      injection = :parallel([
        :series([unit("K1", 600), unit("W1", 500)]),
        :series([unit("K2", 600), unit("W2", 500)]),
      ])
      withdrawal = :parallel([:series([unit("W1", 700), unit("D1", dryer_rate)]), unit("W2", 700)])
    }
  }

  Plant {
    units: Frozen.of(units),
    injection: Frozen.of(injection),
    withdrawal: Frozen.of(withdrawal),
  }
}

fn unit(name: UnitName, rate: Int) -> Network { :unit(RatedUnit { name, rate }) }

// The start of a day in April 2027.
pub fn april(day: Int) -> Moment { Moment.from_seconds(1_806_537_600) + 24h * (day - 1) }

expect "{april(1)}" == "2027-04-01T00:00:00.000Z"

pub fn time_of(text: Str) -> Moment { time.parse(text) else panic("it's an RFC 3339 time") }

// The day that `april` takes to give this date.
pub fn day_of(date: Str) -> Int {
  (time_of("{date}T00:00:00Z") - april(1)).seconds() / 86_400 + 1
}

expect "{april(day_of("2027-01-01"))}" == "2027-01-01T00:00:00.000Z"

pub fn days(from: Int, to: Int) -> Span { Span { from: april(from), to: april(to) } }

pub fn period(from: Int, to: Int, injection: Int, withdrawal: Int) -> Period {
  Period { from: april(from), to: april(to), injection, withdrawal }
}

pub fn outage(unit: UnitName, from: Int, to: Int, available_percent: Percent = 0) -> Outage {
  Outage { unit, from: april(from), to: april(to), available_percent }
}

pub fn signature() -> Signature { Signature { officer_id: "olga", at: april(1) } }
