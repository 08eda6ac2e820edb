// These tests run the real server on a simulated network, disk and clock.
import json
import tasks
import server/access_test { Customer }
import server/request_search
import server/scenarios { Reply, TestClient, anonymous }
import ./capacity { Outage }
import ./model { Action, Model, Pace, Stop, april_gas_day, last_day, opening }
import ./samples { april, outage, plant_json, readme_plant_with_k2, time_of }
import ./scenes/calls {
  add_staff, draft, gas_day_of, log_in, open_site, preview_of, publish, publish_draft, restart,
  rewrite_draft, set_plant, take_action, take_back,
}
import ./scenes/proposals {
  announcement, bundle, correction, json_of, plant_item, take_back_item, withdrawal,
}
import ./timeline { Timeline }
import ./views { BulletinPage, GasDayView, RevisionView }

pub fn with_server(scene: fn()) {
  scenarios.run(main, settings: ["ADMIN_NAME=ada", "ADMIN_PASSWORD=ada password"], scene)
}

// Sends a working request to each route, for the search to start from.
fn set_up_staff(name: Str) -> Customer {
  ada = log_in("ada")
  _ = add_staff(ada, name, "duty_officer")
  spare = add_staff(ada, "{name}2", "duty_officer").text_at("id")
  _ = ada.put("/staff/{spare}/role", `{"role":"engineer"}`)
  officer = log_in(name)
  for from_day in [1, 3, 6] { _ = set_plant(officer, april(from_day)) }
  _ = take_back(officer, april(6))

  first = publish_draft(officer, draft(officer, announcement(outage("K1", 2, 5))))
  number = first.int_at("revisions.0.number")
  publish(officer, announcement(outage("K2", 4, 7)))
  id = draft(officer, withdrawal(number, 1))
  _ = rewrite_draft(officer, id, correction(number, 1, outage("W1", 1, 9)))
  items = [
    plant_item(april(8), plant_json),
    take_back_item(april(3)),
    announcement(outage("D1", 2, 9)),
  ]
  _ = preview_of(officer, draft(officer, bundle(items + [withdrawal(number, 1)])))
  Customer { people: [officer, log_in("{name}2"), ada] }
}

test "no sequence of requests breaks a rule or causes a panic" (seed: request_search.Seed)
    with scenarios {
  set_time_limit(120s)
  request_search.run(with_server, seed, set_up_staff)
}

fn mwh_at(reply: Reply, path: Str) -> (Int, Int) {
  (reply.int_at("{path}.injection"), reply.int_at("{path}.withdrawal"))
}

// Each bulletin's number, revision, injection and withdrawal.
fn day_losses(reply: Reply) -> List<(Int, Int, Int, Int)> {
  List.filled_by(reply.int_at("bulletins.size"), i => {
    at = "bulletins.{i}"
    (injection, withdrawal) = mwh_at(reply, at)
    (reply.int_at("{at}.number"), reply.int_at("{at}.revision"), injection, withdrawal)
  })
}

test "a gas day with no outages has its full capacity for 23, 24 or 25 hours" with scenarios {
  with_server(() => {
    _ = open_site(:readme)
    for (date, from, to, full) in [
      ("2027-02-01", "2027-02-01T05:00:00Z", "2027-02-02T05:00:00Z", (24_000, 21_600)),
      ("2027-03-27", "2027-03-27T05:00:00Z", "2027-03-28T04:00:00Z", (23_000, 20_700)),
      ("2027-10-30", "2027-10-30T04:00:00Z", "2027-10-31T05:00:00Z", (25_000, 22_500)),
    ] {
      reply = gas_day_of(date)
      expect reply.int_at("as_of_release") == 1 and reply.text_at("date") == date
      expect reply.text_at("from") == from and reply.text_at("to") == to
      expect mwh_at(reply, "full") == full and mwh_at(reply, "available") == full
      expect mwh_at(reply, "unavailable") == (0, 0) and day_losses(reply).is_empty()
    }
  })
}

test "a gas day has what each current bulletin loses within it" with scenarios {
  with_server(() => {
    (_, olga) = open_site(:readme)
    k1 = Outage {
      unit: "K1",
      from: time_of("2027-04-01T06:00:00+02:00"),
      to: time_of("2027-04-08T06:00:00+02:00"),
    }

    k2 = Outage {
      unit: "K2",
      from: time_of("2027-04-02T18:00:00+02:00"),
      to: time_of("2027-04-03T12:00:00+02:00"),
    }

    for each_outage in [k1, k2] { publish(olga, announcement(each_outage)) }
    expect gas_day_of("2027-04-02").body
      == [
        `{"as_of_release":3,"date":"2027-04-02",`,
        `"from":"2027-04-02T04:00:00Z","to":"2027-04-03T04:00:00Z",`,
        `"full":{"injection":24000,"withdrawal":21600},`,
        `"available":{"injection":7200,"withdrawal":21600},`,
        `"unavailable":{"injection":16800,"withdrawal":0},`,
        `"bulletins":[{"number":1,"revision":1,"injection":9600,"withdrawal":0},`,
        `{"number":2,"revision":1,"injection":7200,"withdrawal":0}]}`,
      ].join("")
    expect day_losses(gas_day_of("2027-04-03")) == [(1, 1, 9600, 0), (2, 1, 3600, 0)]
    for date in ["2027-03-31", "2027-04-08"] { expect day_losses(gas_day_of(date)).is_empty() }

    publish(olga, withdrawal(1, 1))
    reply = gas_day_of("2027-04-02")
    expect reply.int_at("as_of_release") == 4 and day_losses(reply) == [(2, 2, 4800, 0)]
    expect mwh_at(reply, "available") == (19_200, 21_600)

    restart()
    expect gas_day_of("2027-04-02").body == reply.body
  })
}

test "a gas day follows a change of plant, and lists a bulletin that loses nothing" with scenarios {
  with_server(() => {
    (_, olga) = open_site(:readme)
    d1 = Outage {
      unit: "D1",
      from: time_of("2027-05-03T06:00:00+02:00"),
      to: time_of("2027-05-04T06:00:00+02:00"),
    }

    for _ in 0..2 { publish(olga, announcement(d1)) }
    evening = time_of("2027-05-03T18:00:00+02:00")
    expect set_plant(olga, evening, readme_plant_with_k2(300_000)).status() == 201
    reply = gas_day_of("2027-05-03")
    expect mwh_at(reply, "full") == (22_800, 21_600)
    expect day_losses(reply) == [(1, 1, 0, 21_600), (2, 1, 0, 0)]
  })
}

// Each of these outages loses 66 2/3 MWh.
test "a gas day's whole MWh add up, though its bulletins lose fractions" with scenarios {
  with_server(() => {
    (_, olga) = open_site(:readme)
    losses = [(1, 1, 66, 0), (2, 1, 67, 0), (3, 1, 67, 0)]
    for i, lost in [66, 133, 200] {
      from = time_of("2027-02-01T10:00:00+01:00") + 1h * i
      publish(olga, announcement(Outage { unit: "K1", from, to: from + 10m }))
      reply = gas_day_of("2027-02-01")
      expect day_losses(reply) == losses[..i + 1]
      expect mwh_at(reply, "unavailable") == (lost, 0)
      expect mwh_at(reply, "available") == (24_000 - lost, 21_600)
    }
  })
}

test "a gas day that's read during a release has all of it or none" with scenarios {
  with_server(() => {
    (_, olga) = open_site(:readme)
    for unit in ["K1", "K2"] { publish(olga, announcement(outage(unit, 1, 8))) }
    id = draft(olga, withdrawal(1, 1))
    before = gas_day_of("2027-04-02")
    replies = simulate(only: [], () => tasks.map_index(3, i => {
      if i == 1 { publish_draft(olga, id) } else { gas_day_of("2027-04-02") }
    }))

    after = gas_day_of("2027-04-02")
    expect replies[1].status() == 201 and day_losses(after) == [(2, 2, 9600, 0)]
    for seen in [replies[0], replies[2]] { expect [before.body, after.body].has(seen.body) }
  })
}

test "a gas day before the first plant is empty, and a bad date is refused" with scenarios {
  with_server(() => {
    _ = open_site(:readme)
    for date in ["2026-12-31", "2000-01-01"] {
      reply = gas_day_of(date)
      expect reply.status() == 200 and day_losses(reply).is_empty()
      for path in ["full", "available", "unavailable"] { expect mwh_at(reply, path) == (0, 0) }
    }

    expect gas_day_of("2999-12-31").text_at("to") == "3000-01-01T05:00:00Z"
    for date in [
      "2027-02-30", "2027-2-1", "1999-12-31", "3000-01-01", "tomorrow", "2027%2F02%2F01", "%FF",
    ] {
      expect (date, gas_day_of(date).status()) == (date, 400)
    }
  })
}

// Reads all that's public, and expects it to be what the model has, byte for byte but for rounding.
fn expect_replies_of(model: Model) {
  trader = anonymous()
  for view in model.revisions() {
    expect trader.get("/bulletins/{view.number}/revisions/{view.revision}").body
      == json.encode(view)
    if view.superseded_by is none {
      expect trader.get("/bulletins/{view.number}").body == json.encode(view)
    }
  }

  as_of_release = model.releases.size
  expect trader.get("/releases").json_at("releases") == json.encode(model.releases)
  expect trader.get("/releases/{as_of_release}").body
    == json.encode(model.releases[as_of_release - 1])
  expect trader.get("/bulletins").json_at("bulletins") == json.encode(model.standing(0, last_day))

  for date in [1, 3] {
    reply = trader.get("/gas-days/{april_gas_day(date).0}")
    model.expect_gas_day(json.decode<GasDayView>(reply.body), date)
  }

  for (from, to) in [(0, last_day), (3, 5)] {
    span = model.span(from, to)
    query = "from={span.from}&to={span.to}"
    (capacity, expected) = (trader.get("/capacity?{query}"), model.capacity_during(from, to))
    expect capacity.int_at("as_of_release") == as_of_release
    expect capacity.json_at("full") == json.encode(expected.full)
    expect capacity.json_at("available") == json.encode(expected.available)
    expect capacity.json_at("unavailable") == json.encode(expected.unavailable)

    bulletins = read_in_pages(trader, "/bulletins?{query}", as_of_release)
    expect bulletins == model.standing(from, to)

    // This is the trader's own sum, which takes nothing from the model.
    for each_day in from..to {
      at = model.span(each_day, each_day + 1).from
      full = rates_at(json.decode<Timeline>(capacity.json_at("full")), at)
      available = rates_at(json.decode<Timeline>(capacity.json_at("available")), at)
      lost = rates_at(bulletins.flat_map(bulletin => bulletin.losses), at)
      expect lost == (full.0 - available.0, full.1 - available.1)
    }
  }
}

fn read_in_pages(trader: TestClient, path: Str, as_of_release: Int) -> List<RevisionView> {
  var bulletins = List<RevisionView>()
  loop {
    reply = trader.get("{path}&limit=2&after={bulletins.last()?.number else 0}")
    page = json.decode<BulletinPage>(reply.body)
    expect page.as_of_release == as_of_release
    bulletins.append(page.bulletins)
    if not page.has_more { return bulletins }
  }
}

// The injection and the withdrawal that these periods add up to at a moment.
fn rates_at(periods: Timeline, at: Moment) -> (Int, Int) {
  covering = periods.filter(period => period.from <= at < period.to)
  (covering.sum(period => period.injection), covering.sum(period => period.withdrawal))
}

// The model is told nothing of the drafts that aren't published, so any trace of one is a mismatch.
type Step = act(Action) | add_draft(Action) | rewrite_draft(Action) | discard_draft | restart
type Steps = List<Step> where it.size <= 10

test "traders' replies agree with the model, whatever is drafted" (
  pace: Pace,
  first: [Stop; 3],
  steps: Steps,
) with scenarios {
  with_server(() => {
    ada = log_in("ada")
    var model = Model(pace), pending = List<Reply>()
    for action in opening(first) { take_action(ada, edit model, action) }
    expect_replies_of(model)

    for step in steps {
      match step {
        :act(action) => take_action(ada, edit model, action)
        :add_draft(action) => if model.request(action) is :proposal(proposal) {
          reply = ada.post("/drafts", json_of(proposal))
          expect (reply.status() == 201) == (model.refusal(action) is none)
          if reply.status() == 201 { pending.push(reply) }
        }
        :rewrite_draft(action) => if model.request(action) is :proposal(proposal)
            and edit pending.last() is some(last) {
          reply = rewrite_draft(ada, last.text_at("id"), json_of(proposal), last.int_at("version"))
          expect (reply.status() == 200) == (model.refusal(action) is none)
          if reply.status() == 200 { last = reply }
        }
        :discard_draft => if pending.pop() is some(last) {
          expect ada.delete("/drafts/{last.text_at("id")}").status() == 204
        }
        :restart => restart()
      }

      for each_draft in pending { _ = preview_of(ada, each_draft.text_at("id")) }
      expect_replies_of(model)
    }
  })
}
