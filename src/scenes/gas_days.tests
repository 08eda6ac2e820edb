// Reading a gas day in whole MWh.
import tasks
import server/scenarios { Reply }
import ../capacity { Outage }
import ../main { with_server }
import ../samples { outage, readme_plant_with_k2, time_of }
import ./calls { draft, gas_day_of, open_site, publish, publish_draft, restart, set_plant }
import ./proposals { announcement, withdrawal }

with scenarios

fn mwh_at(reply: Reply, path: Str) -> (Int, Int) {
  (reply.int_at("{path}.injection"), reply.int_at("{path}.withdrawal"))
}

// Each bulletin's number, revision, injection and withdrawal.
fn day_losses(reply: Reply) -> List<(Int, Int, Int, Int)> {
  List.filled_by(reply.int_at("bulletins.size"), i => {
    at = "bulletins.{i}"
    (injection, withdrawal) = mwh_at(reply, at)
    (reply.int_at("{at}.number"), reply.int_at("{at}.revision"), injection, withdrawal)
  })
}

test "a gas day with no outages has its full capacity for 23, 24 or 25 hours" {
  with_server(() => {
    _ = open_site(:readme)
    for (date, from, to, full) in [
      ("2027-02-01", "2027-02-01T05:00:00Z", "2027-02-02T05:00:00Z", (24_000, 21_600)),
      ("2027-03-27", "2027-03-27T05:00:00Z", "2027-03-28T04:00:00Z", (23_000, 20_700)),
      ("2027-10-30", "2027-10-30T04:00:00Z", "2027-10-31T05:00:00Z", (25_000, 22_500)),
    ] {
      reply = gas_day_of(date)
      expect reply.int_at("as_of_release") == 1 and reply.text_at("date") == date
      expect reply.text_at("from") == from and reply.text_at("to") == to
      expect mwh_at(reply, "full") == full and mwh_at(reply, "available") == full
      expect mwh_at(reply, "unavailable") == (0, 0) and day_losses(reply).is_empty()
    }
  })
}

test "a gas day has what each current bulletin loses within it" {
  with_server(() => {
    (_, olga) = open_site(:readme)
    k1 = Outage {
      unit: "K1",
      from: time_of("2027-04-01T06:00:00+02:00"),
      to: time_of("2027-04-08T06:00:00+02:00"),
    }

    k2 = Outage {
      unit: "K2",
      from: time_of("2027-04-02T18:00:00+02:00"),
      to: time_of("2027-04-03T12:00:00+02:00"),
    }

    for each_outage in [k1, k2] { publish(olga, announcement(each_outage)) }
    expect gas_day_of("2027-04-02").body
      == [
        `{"as_of_release":3,"date":"2027-04-02",`,
        `"from":"2027-04-02T04:00:00Z","to":"2027-04-03T04:00:00Z",`,
        `"full":{"injection":24000,"withdrawal":21600},`,
        `"available":{"injection":7200,"withdrawal":21600},`,
        `"unavailable":{"injection":16800,"withdrawal":0},`,
        `"bulletins":[{"number":1,"revision":1,"injection":9600,"withdrawal":0},`,
        `{"number":2,"revision":1,"injection":7200,"withdrawal":0}]}`,
      ].join("")
    expect day_losses(gas_day_of("2027-04-03")) == [(1, 1, 9600, 0), (2, 1, 3600, 0)]
    for date in ["2027-03-31", "2027-04-08"] { expect day_losses(gas_day_of(date)).is_empty() }

    publish(olga, withdrawal(1, 1))
    reply = gas_day_of("2027-04-02")
    expect reply.int_at("as_of_release") == 4 and day_losses(reply) == [(2, 2, 4800, 0)]
    expect mwh_at(reply, "available") == (19_200, 21_600)

    restart()
    expect gas_day_of("2027-04-02").body == reply.body
  })
}

test "a gas day follows a change of plant, and lists a bulletin that loses nothing" {
  with_server(() => {
    (_, olga) = open_site(:readme)
    d1 = Outage {
      unit: "D1",
      from: time_of("2027-05-03T06:00:00+02:00"),
      to: time_of("2027-05-04T06:00:00+02:00"),
    }

    for _ in 0..2 { publish(olga, announcement(d1)) }
    evening = time_of("2027-05-03T18:00:00+02:00")
    expect set_plant(olga, evening, readme_plant_with_k2(300_000)).status() == 201
    reply = gas_day_of("2027-05-03")
    expect mwh_at(reply, "full") == (22_800, 21_600)
    expect day_losses(reply) == [(1, 1, 0, 21_600), (2, 1, 0, 0)]
  })
}

// Each of these outages loses 66 2/3 MWh.
test "a gas day's whole MWh add up, though its bulletins lose fractions" {
  with_server(() => {
    (_, olga) = open_site(:readme)
    losses = [(1, 1, 66, 0), (2, 1, 67, 0), (3, 1, 67, 0)]
    for i, lost in [66, 133, 200] {
      from = time_of("2027-02-01T10:00:00+01:00") + 1h * i
      publish(olga, announcement(Outage { unit: "K1", from, to: from + 10m }))
      reply = gas_day_of("2027-02-01")
      expect day_losses(reply) == losses[..i + 1]
      expect mwh_at(reply, "unavailable") == (lost, 0)
      expect mwh_at(reply, "available") == (24_000 - lost, 21_600)
    }
  })
}

test "a gas day that's read during a release has all of it or none" {
  with_server(() => {
    (_, olga) = open_site(:readme)
    for unit in ["K1", "K2"] { publish(olga, announcement(outage(unit, 1, 8))) }
    id = draft(olga, withdrawal(1, 1))
    before = gas_day_of("2027-04-02")
    replies = simulate(only: [], () => tasks.map_index(3, i => {
      if i == 1 { publish_draft(olga, id) } else { gas_day_of("2027-04-02") }
    }))

    after = gas_day_of("2027-04-02")
    expect replies[1].status() == 201 and day_losses(after) == [(2, 2, 9600, 0)]
    for seen in [replies[0], replies[2]] { expect [before.body, after.body].has(seen.body) }
  })
}

test "a gas day before the first plant is empty, and a bad date is refused" {
  with_server(() => {
    _ = open_site(:readme)
    for date in ["2026-12-31", "2000-01-01"] {
      reply = gas_day_of(date)
      expect reply.status() == 200 and day_losses(reply).is_empty()
      for path in ["full", "available", "unavailable"] { expect mwh_at(reply, path) == (0, 0) }
    }

    expect gas_day_of("2999-12-31").text_at("to") == "3000-01-01T05:00:00Z"
    for date in [
      "2027-02-30", "2027-2-1", "1999-12-31", "3000-01-01", "tomorrow", "2027%2F02%2F01", "%FF",
    ] {
      expect (date, gas_day_of(date).status()) == (date, 400)
    }
  })
}
