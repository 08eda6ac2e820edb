// These tests run the real server on a simulated network, disk and clock.
import json
import tasks
import server/access_test { Customer }
import server/request_search
import server/scenarios { Reply, TestClient, anonymous }
import ./bulletin { Proposal }
import ./capacity { Outage }
import ./figures { PlantChange }
import ./model { Action, Batch, Day, Model, Pace, Site, Stop, april_gas_day, last_day, opening }
import ./plant { Era, Plant }
import ./samples {
  april, day_of, outage, period, plant_json, readme_plant, readme_plant_with_k2, time_of,
}
import ./scenes/calls {
  add_staff, approve, draft, gas_day_of, last_release, log_in, open_site, preview_of, publish,
  publish_draft, restart, rewrite_draft, set_plant, take_action, take_back,
}
import ./scenes/proposals {
  announcement, bundle, correction, json_of, plant_item, take_back_item, withdrawal,
}
import ./timeline { Timeline }
import ./views { BulletinPage, GasDayView, ReleaseView, RevisionView }

pub fn with_server(scene: fn()) {
  scenarios.run(main, settings: ["ADMIN_NAME=ada", "ADMIN_PASSWORD=ada password"], scene)
}

// Sends a working request to each route, for the search to start from.
fn set_up_staff(name: Str) -> Customer {
  ada = log_in("ada")
  _ = add_staff(ada, name, "duty_officer")
  spare = add_staff(ada, "{name}2", "duty_officer").text_at("id")
  _ = ada.put("/staff/{spare}/role", `{"role":"engineer"}`)
  officer = log_in(name)
  for from_day in [1, 3, 6] { _ = set_plant(officer, april(from_day)) }
  _ = take_back(officer, april(6))

  first = publish_draft(officer, draft(officer, announcement(outage("K1", 2, 5))))
  number = first.int_at("revisions.0.number")
  publish(officer, announcement(outage("K2", 4, 7)))
  id = draft(officer, withdrawal(number, 1))
  _ = rewrite_draft(officer, id, correction(number, 1, outage("W1", 1, 9)))
  items = [
    plant_item(april(8), plant_json),
    take_back_item(april(3)),
    announcement(outage("D1", 2, 9)),
  ]
  _ = preview_of(officer, draft(officer, bundle(items + [withdrawal(number, 1)])))
  Customer { people: [officer, log_in("{name}2"), ada] }
}

test "no sequence of requests breaks a rule or causes a panic" (seed: request_search.Seed)
    with scenarios {
  set_time_limit(120s)
  request_search.run(with_server, seed, set_up_staff)
}

test "a draft is refused if its losses aren't the ones that were approved" with scenarios {
  with_server(() => {
    (emil, olga) = open_site(:readme)
    id = draft(emil, announcement(outage("K1", 1, 8)))
    first = preview_of(olga, id)
    expect first.json_at("revisions.0.losses") == json.encode([period(1, 8, 400_000, 0)])
    publish(olga, announcement(outage("K2", 1, 8)))

    refused = approve(olga, id, first)
    expect refused.status() == 409 and refused.text_at("error") == "figures_changed"
    expect olga.get("/drafts/{id}").int_at("version") == 1 and last_release() == 2

    second = preview_of(olga, id)
    expect second.json_at("revisions.0.losses") == json.encode([period(1, 8, 600_000, 0)])
    expect approve(olga, id, second).json_at("revisions") == `[{"number":2,"revision":1}]`
  })
}

test "approved figures outlast a restart, and a release that only changes the number"
    with scenarios {
  with_server(() => {
    (emil, olga) = open_site(:readme)
    id = draft(emil, announcement(outage("K1", 1, 8)))
    preview = preview_of(olga, id)
    publish(olga, announcement(outage("D1", 1, 8)))
    restart()

    expect approve(olga, id, preview).json_at("revisions") == `[{"number":2,"revision":1}]`
    expect anonymous().get("/bulletins/2").json_at("losses")
      == json.encode([period(1, 8, 400_000, 0)])
  })
}

test "a draft is refused if it would bring a linked revision that wasn't approved" with scenarios {
  with_server(() => {
    (emil, olga) = open_site(:readme)
    for unit in ["K1", "K2"] { publish(olga, announcement(outage(unit, 1, 8))) }
    id = draft(emil, withdrawal(1, 1))
    preview = preview_of(olga, id)
    expect anonymous().get("/bulletins/2").int_at("losses.0.injection") == 600_000
    expect preview.int_at("revisions.1.losses.0.injection") == 400_000
    publish(olga, announcement(outage("W1", 1, 8)))
    expect anonymous().get("/bulletins/3").int_at("losses.0.injection") == 0

    refused = approve(olga, id, preview)
    expect refused.status() == 409 and refused.text_at("error") == "figures_changed"
    expect publish_draft(olga, id).status() == 201
    expect anonymous().get("/bulletins/3").int_at("losses.0.injection") == 600_000
  })
}

test "it matters which bulletins are linked and what each loses, but not their revisions' numbers"
    with scenarios {
  with_server(() => {
    (emil, olga) = open_site()
    publish(olga, announcement(outage("D1", 1, 9)))
    publish(olga, announcement(outage("D1", 2, 5)))
    id = draft(emil, withdrawal(1, 1))
    preview = preview_of(olga, id)

    publish(olga, correction(2, 1, outage("D1", 2, 6)))
    expect approve(olga, id, preview).text_at("error") == "figures_changed"

    // The previewed losses are back, but would go to bulletin 3.
    publish(olga, correction(2, 2, outage("K1", 2, 5)))
    publish(olga, announcement(outage("D1", 2, 5)))
    expect previewed(preview_of(olga, id)).1 == [(3, [period(2, 5, 0, 900)])]
    expect approve(olga, id, preview).text_at("error") == "figures_changed"

    publish(olga, correction(2, 3, outage("D1", 2, 5)))
    expect approve(olga, id, preview).json_at("revisions")
      == `[{"number":1,"revision":2},{"number":2,"revision":5}]`
  })
}

test "blank or made-up figures publish nothing, and other refusals come first" with scenarios {
  with_server(() => {
    (emil, olga) = open_site()
    publish(olga, announcement(outage("K1", 2, 5)))
    path = "/drafts/{draft(emil, withdrawal(1, 1))}/publish"
    expect olga.post(path, `{"version":1,"figures":""}`).text_at("error") == "figures_changed"
    expect olga.post(path, `{"version":1,"figures":"x"}`).text_at("error") == "figures_changed"
    expect olga.post(path, `{"version":1,"figures":null}`).status() == 400

    expect olga.post(path, `{"version":2,"figures":"x"}`).text_at("error") == "draft_changed"
    publish(olga, correction(1, 1, outage("K1", 2, 6)))
    expect olga.post(path, `{"version":1,"figures":"x"}`).text_at("error") == "outdated"
  })
}

test "of two approvals at once that change each other's figures, just one goes out" with scenarios {
  with_server(() => {
    (emil, olga) = open_site()
    ids = ["K1", "K2"].map(unit => draft(emil, announcement(outage(unit, 2, 5))))
    previews = ids.map(id => preview_of(olga, id))
    statuses =
      simulate(only: [], () => tasks.map_index(2, i => approve(olga, ids[i], previews[i]).status()))
    expect statuses.sorted() == [201, 409] and last_release() == 2
  })
}

test "a bundle with a plant item is refused if the full capacity isn't what was approved"
    with scenarios {
  with_server(() => {
    (emil, olga) = open_site(:readme)
    (may, june) = (day_of("2027-05-01"), day_of("2027-06-01"))
    expect set_plant(olga, april(june), readme_plant_with_k2(300_000)).status() == 201
    id = draft(emil, bundle([take_back_item(april(june))]))
    first = preview_of(olga, id)
    expect first.json_at("revisions") == "[]"
    expect first.json_at("capacity.full")
      == json.encode([period(june, june + 365, 1_000_000, 900_000)])

    expect set_plant(olga, april(may), readme_plant_with_k2(350_000)).status() == 201
    refused = approve(olga, id, first)
    expect refused.status() == 409 and refused.text_at("error") == "figures_changed"

    second = preview_of(olga, id)
    expect second.json_at("capacity.full")
      == json.encode([period(june, june + 365, 950_000, 900_000)])
    release = approve(olga, id, second)
    expect release.int_at("release") == 4 and release.json_at("revisions") == "[]"
  })
}

test "a bundle's figures cover no capacity but the full, and that only with a plant item"
    with scenarios {
  with_server(() => {
    (emil, olga) = open_site(:readme)
    plain = draft(emil, bundle([announcement(outage("D1", 1, 8))]))
    preview = preview_of(olga, plain)
    expect set_plant(olga, april(3), readme_plant_with_k2(300_000)).status() == 201
    expect approve(olga, plain, preview).status() == 201

    with_plant = draft(emil, bundle([plant_item(april(3), readme_plant_with_k2(300_000))]))
    plant_preview = preview_of(olga, with_plant)
    publish(olga, announcement(outage("K1", 4, 8)))
    expect approve(olga, with_plant, plant_preview).status() == 201
  })
}

const january_11 = time_of("2027-01-11T05:00:00Z")
const next_march = time_of("2028-03-01T05:00:00Z")

// Opens README.md's site, and drafts a bundle that cuts K2 from 11 January 2027.
fn draft_the_cut() -> (TestClient, Text) {
  (emil, olga) = open_site(:readme)
  (olga, draft(emil, bundle([plant_item(january_11, readme_plant_with_k2(100_000))])))
}

fn full_injection_on(date: Str) -> Int {
  anonymous().get("/capacity?from={date}T05:00:00Z").int_at("full.0.injection")
}

test "approved figures don't replace a plant that was posted after the preview" with scenarios {
  with_server(() => {
    (olga, id) = draft_the_cut()
    first = preview_of(olga, id)
    expect set_plant(olga, january_11, readme_plant_with_k2(300_000)).status() == 201

    refused = approve(olga, id, first)
    expect refused.status() == 409 and refused.text_at("error") == "figures_changed"
    expect full_injection_on("2027-01-12") == 900_000

    second = preview_of(olga, id)
    expect first.json_at("plant_changes")
      == `[{"from":"2027-01-11T05:00:00.000Z","replaces":false}]`
    expect second.json_at("plant_changes")
      == `[{"from":"2027-01-11T05:00:00.000Z","replaces":true}]`
    expect approve(olga, id, second).status() == 201 and full_injection_on("2027-01-12") == 700_000
  })
}

test "approved figures don't let a plant last longer than its preview showed" with scenarios {
  with_server(() => {
    (olga, id) = draft_the_cut()
    expect set_plant(olga, next_march, readme_plant).status() == 201
    first = preview_of(olga, id)
    expect take_back(olga, next_march).status() == 200

    refused = approve(olga, id, first)
    expect refused.status() == 409 and refused.text_at("error") == "figures_changed"
    expect gas_day_of("2028-04-01").int_at("full.injection") == 24_000

    second = preview_of(olga, id)
    expect first.text_at("plant_changes.0.until") == "2028-03-01T05:00:00.000Z"
    expect not second.contains("until")
    restart()
    expect approve(olga, id, second).status() == 201
    expect gas_day_of("2028-04-01").int_at("full.injection") == 16_800
  })
}

test "approved figures outlast changes to the plants that follow the previewed year"
    with scenarios {
  with_server(() => {
    (olga, id) = draft_the_cut()
    expect set_plant(olga, next_march, readme_plant).status() == 201
    preview = preview_of(olga, id)
    expect set_plant(olga, next_march, readme_plant_with_k2(300_000)).status() == 201
    expect set_plant(olga, time_of("2029-01-01T05:00:00Z"), readme_plant).status() == 201
    expect approve(olga, id, preview).status() == 201
  })
}

fn mwh_at(reply: Reply, path: Str) -> (Int, Int) {
  (reply.int_at("{path}.injection"), reply.int_at("{path}.withdrawal"))
}

// Each bulletin's number, revision, injection and withdrawal.
fn day_losses(reply: Reply) -> List<(Int, Int, Int, Int)> {
  List.filled_by(reply.int_at("bulletins.size"), i => {
    at = "bulletins.{i}"
    (injection, withdrawal) = mwh_at(reply, at)
    (reply.int_at("{at}.number"), reply.int_at("{at}.revision"), injection, withdrawal)
  })
}

test "a gas day with no outages has its full capacity for 23, 24 or 25 hours" with scenarios {
  with_server(() => {
    _ = open_site(:readme)
    for (date, from, to, full) in [
      ("2027-02-01", "2027-02-01T05:00:00Z", "2027-02-02T05:00:00Z", (24_000, 21_600)),
      ("2027-03-27", "2027-03-27T05:00:00Z", "2027-03-28T04:00:00Z", (23_000, 20_700)),
      ("2027-10-30", "2027-10-30T04:00:00Z", "2027-10-31T05:00:00Z", (25_000, 22_500)),
    ] {
      reply = gas_day_of(date)
      expect reply.int_at("as_of_release") == 1 and reply.text_at("date") == date
      expect reply.text_at("from") == from and reply.text_at("to") == to
      expect mwh_at(reply, "full") == full and mwh_at(reply, "available") == full
      expect mwh_at(reply, "unavailable") == (0, 0) and day_losses(reply).is_empty()
    }
  })
}

test "a gas day has what each current bulletin loses within it" with scenarios {
  with_server(() => {
    (_, olga) = open_site(:readme)
    k1 = Outage {
      unit: "K1",
      from: time_of("2027-04-01T06:00:00+02:00"),
      to: time_of("2027-04-08T06:00:00+02:00"),
    }

    k2 = Outage {
      unit: "K2",
      from: time_of("2027-04-02T18:00:00+02:00"),
      to: time_of("2027-04-03T12:00:00+02:00"),
    }

    for each_outage in [k1, k2] { publish(olga, announcement(each_outage)) }
    expect gas_day_of("2027-04-02").body
      == [
        `{"as_of_release":3,"date":"2027-04-02",`,
        `"from":"2027-04-02T04:00:00Z","to":"2027-04-03T04:00:00Z",`,
        `"full":{"injection":24000,"withdrawal":21600},`,
        `"available":{"injection":7200,"withdrawal":21600},`,
        `"unavailable":{"injection":16800,"withdrawal":0},`,
        `"bulletins":[{"number":1,"revision":1,"injection":9600,"withdrawal":0},`,
        `{"number":2,"revision":1,"injection":7200,"withdrawal":0}]}`,
      ].join("")
    expect day_losses(gas_day_of("2027-04-03")) == [(1, 1, 9600, 0), (2, 1, 3600, 0)]
    for date in ["2027-03-31", "2027-04-08"] { expect day_losses(gas_day_of(date)).is_empty() }

    publish(olga, withdrawal(1, 1))
    reply = gas_day_of("2027-04-02")
    expect reply.int_at("as_of_release") == 4 and day_losses(reply) == [(2, 2, 4800, 0)]
    expect mwh_at(reply, "available") == (19_200, 21_600)

    restart()
    expect gas_day_of("2027-04-02").body == reply.body
  })
}

test "a gas day follows a change of plant, and lists a bulletin that loses nothing" with scenarios {
  with_server(() => {
    (_, olga) = open_site(:readme)
    d1 = Outage {
      unit: "D1",
      from: time_of("2027-05-03T06:00:00+02:00"),
      to: time_of("2027-05-04T06:00:00+02:00"),
    }

    for _ in 0..2 { publish(olga, announcement(d1)) }
    evening = time_of("2027-05-03T18:00:00+02:00")
    expect set_plant(olga, evening, readme_plant_with_k2(300_000)).status() == 201
    reply = gas_day_of("2027-05-03")
    expect mwh_at(reply, "full") == (22_800, 21_600)
    expect day_losses(reply) == [(1, 1, 0, 21_600), (2, 1, 0, 0)]
  })
}

// Each of these outages loses 66 2/3 MWh.
test "a gas day's whole MWh add up, though its bulletins lose fractions" with scenarios {
  with_server(() => {
    (_, olga) = open_site(:readme)
    losses = [(1, 1, 66, 0), (2, 1, 67, 0), (3, 1, 67, 0)]
    for i, lost in [66, 133, 200] {
      from = time_of("2027-02-01T10:00:00+01:00") + 1h * i
      publish(olga, announcement(Outage { unit: "K1", from, to: from + 10m }))
      reply = gas_day_of("2027-02-01")
      expect day_losses(reply) == losses[..i + 1]
      expect mwh_at(reply, "unavailable") == (lost, 0)
      expect mwh_at(reply, "available") == (24_000 - lost, 21_600)
    }
  })
}

test "a gas day that's read during a release has all of it or none" with scenarios {
  with_server(() => {
    (_, olga) = open_site(:readme)
    for unit in ["K1", "K2"] { publish(olga, announcement(outage(unit, 1, 8))) }
    id = draft(olga, withdrawal(1, 1))
    before = gas_day_of("2027-04-02")
    replies = simulate(only: [], () => tasks.map_index(3, i => {
      if i == 1 { publish_draft(olga, id) } else { gas_day_of("2027-04-02") }
    }))

    after = gas_day_of("2027-04-02")
    expect replies[1].status() == 201 and day_losses(after) == [(2, 2, 9600, 0)]
    for seen in [replies[0], replies[2]] { expect [before.body, after.body].has(seen.body) }
  })
}

test "a gas day before the first plant is empty, and a bad date is refused" with scenarios {
  with_server(() => {
    _ = open_site(:readme)
    for date in ["2026-12-31", "2000-01-01"] {
      reply = gas_day_of(date)
      expect reply.status() == 200 and day_losses(reply).is_empty()
      for path in ["full", "available", "unavailable"] { expect mwh_at(reply, path) == (0, 0) }
    }

    expect gas_day_of("2999-12-31").text_at("to") == "3000-01-01T05:00:00Z"
    for date in [
      "2027-02-30", "2027-2-1", "1999-12-31", "3000-01-01", "tomorrow", "2027%2F02%2F01", "%FF",
    ] {
      expect (date, gas_day_of(date).status()) == (date, 400)
    }
  })
}

// Reads all that's public, and expects it to be what the model has, byte for byte but for rounding.
fn expect_replies_of(model: Model) {
  trader = anonymous()
  for view in model.revisions() {
    expect trader.get("/bulletins/{view.number}/revisions/{view.revision}").body
      == json.encode(view)
    if view.superseded_by is none {
      expect trader.get("/bulletins/{view.number}").body == json.encode(view)
    }
  }

  as_of_release = model.releases.size
  expect trader.get("/releases").json_at("releases") == json.encode(model.releases)
  expect trader.get("/releases/{as_of_release}").body
    == json.encode(model.releases[as_of_release - 1])
  expect trader.get("/bulletins").json_at("bulletins") == json.encode(model.standing(0, last_day))

  for date in [1, 3] {
    reply = trader.get("/gas-days/{april_gas_day(date).0}")
    model.expect_gas_day(json.decode<GasDayView>(reply.body), date)
  }

  for (from, to) in [(0, last_day), (3, 5)] {
    span = model.span(from, to)
    query = "from={span.from}&to={span.to}"
    (capacity, expected) = (trader.get("/capacity?{query}"), model.capacity_during(from, to))
    expect capacity.int_at("as_of_release") == as_of_release
    expect capacity.json_at("full") == json.encode(expected.full)
    expect capacity.json_at("available") == json.encode(expected.available)
    expect capacity.json_at("unavailable") == json.encode(expected.unavailable)

    bulletins = read_in_pages(trader, "/bulletins?{query}", as_of_release)
    expect bulletins == model.standing(from, to)

    // This is the trader's own sum, which takes nothing from the model.
    for each_day in from..to {
      at = model.span(each_day, each_day + 1).from
      full = rates_at(json.decode<Timeline>(capacity.json_at("full")), at)
      available = rates_at(json.decode<Timeline>(capacity.json_at("available")), at)
      lost = rates_at(bulletins.flat_map(bulletin => bulletin.losses), at)
      expect lost == (full.0 - available.0, full.1 - available.1)
    }
  }
}

fn read_in_pages(trader: TestClient, path: Str, as_of_release: Int) -> List<RevisionView> {
  var bulletins = List<RevisionView>()
  loop {
    reply = trader.get("{path}&limit=2&after={bulletins.last()?.number else 0}")
    page = json.decode<BulletinPage>(reply.body)
    expect page.as_of_release == as_of_release
    bulletins.append(page.bulletins)
    if not page.has_more { return bulletins }
  }
}

// The injection and the withdrawal that these periods add up to at a moment.
fn rates_at(periods: Timeline, at: Moment) -> (Int, Int) {
  covering = periods.filter(period => period.from <= at < period.to)
  (covering.sum(period => period.injection), covering.sum(period => period.withdrawal))
}

// The model is told nothing of the drafts that aren't published, so any trace of one is a mismatch.
type Step = act(Action) | add_draft(Action) | rewrite_draft(Action) | discard_draft | restart
type Steps = List<Step> where it.size <= 10

test "traders' replies agree with the model, whatever is drafted" (
  pace: Pace,
  first: [Stop; 3],
  steps: Steps,
) with scenarios {
  with_server(() => {
    ada = log_in("ada")
    var model = Model(pace), pending = List<Reply>()
    for action in opening(first) { take_action(ada, edit model, action) }
    expect_replies_of(model)

    for step in steps {
      match step {
        :act(action) => take_action(ada, edit model, action)
        :add_draft(action) => if model.request(action) is :proposal(proposal) {
          reply = ada.post("/drafts", json_of(proposal))
          expect (reply.status() == 201) == (model.refusal(action) is none)
          if reply.status() == 201 { pending.push(reply) }
        }
        :rewrite_draft(action) => if model.request(action) is :proposal(proposal)
            and edit pending.last() is some(last) {
          reply = rewrite_draft(ada, last.text_at("id"), json_of(proposal), last.int_at("version"))
          expect (reply.status() == 200) == (model.refusal(action) is none)
          if reply.status() == 200 { last = reply }
        }
        :discard_draft => if pending.pop() is some(last) {
          expect ada.delete("/drafts/{last.text_at("id")}").status() == 204
        }
        :restart => restart()
      }

      for each_draft in pending { _ = preview_of(ada, each_draft.text_at("id")) }
      expect_replies_of(model)
    }
  })
}

// The losses of each of the draft's own revisions, and the number and the losses of each bulletin
// that's linked to it.
type Seen = (List<Timeline>, List<(Int, Timeline)>)

fn seen_in(revisions: [RevisionView]) -> Seen {
  own = revisions.filter(view => view.reason is not :linked)
  linked = revisions.filter(view => view.reason is :linked)
  (own.map(view => view.losses), linked.map(view => (view.number, view.losses)))
}

fn previewed(preview: Reply) -> Seen {
  seen_in(json.decode<List<RevisionView>>(preview.json_at("revisions")))
}

fn released(release: Reply) -> Seen {
  var revisions = List<RevisionView>()
  for id in json.decode<ReleaseView>(release.body).revisions {
    reply = anonymous().get("/bulletins/{id.number}/revisions/{id.revision}")
    revisions.push(json.decode<RevisionView>(reply.body))
  }

  seen_in(revisions)
}

fn published_full_during(periods: Timeline) -> Text {
  (from, to) = (periods[0].from, periods[periods.size - 1].to)
  anonymous().get("/capacity?from={from}&to={to}").json_at("full")
}

data PlantList is json.Json { plants: List<Era> }

fn published_eras(staff: TestClient) -> List<Era> {
  json.decode<PlantList>(staff.get("/plants").body).plants
}

// Where a plant item would go among the published plants.
data Place { from: Moment, replaced: Plant?, until: Moment? }

fn Place.shown(self) -> PlantChange {
  PlantChange { from: @from, until: @until, replaces: @replaced is not none }
}

data Preview is json.Json { plant_changes: List<PlantChange>? }

fn places_among(eras: [Era], proposal: Proposal) -> List<Place> {
  :bundle(drafted) = proposal else return []
  var starts = eras.map(era => era.from)
  for item in drafted.items {
    if item is :set_plant(era) { starts.push(era.from) }
    if item is :take_back_plant(taken) { starts.retain(from => from != taken.from) }
  }

  drafted.items.filter_map(item => item.plant_change()).map(from => Place {
    from,
    replaced: eras.first_where(era => era.from == from)?.plant,
    until: starts.filter(later => later > from).min(),
  })
}

type FewActions = List<Action> where it.size <= 3

test "approved figures go out or nothing does, whatever is published in between" (
  pace: Pace,
  first: [Stop; 4],
  drafted: [Action; 6],
  between: FewActions,
) with scenarios {
  expect_approvals_to_hold(pace, opening(first), drafted, between)
}

test "a bundle's approved figures go out or nothing does" (
  pace: Pace,
  first: [Stop; 4],
  drafted: [Batch; 4],
  between: FewActions,
) with scenarios {
  expect_approvals_to_hold(
    pace,
    opening(first),
    drafted.map(batch => Action.bundle(batch)),
    between,
  )
}

data Refit { day: Day, site: Site? }

fn Refit.action(self) -> Action {
  if @site is some(site) { :refit(@day, site) } else { :take_back(@day) }
}

test "an approved plant item replaces just the previewed plant, and lasts as long as it would have" (
  pace: Pace,
  earlier: [Refit; 3],
  drafted: [[Refit; 2]; 3],
  between: Refit,
  spare: Stop,
) with scenarios {
  bundles = drafted.map(items => Action.bundle(Batch {
    actions: items.map(item => item.action()),
    spare,
    is_careful: true,
  }))

  first = opening([]) + earlier.map(refit => refit.action())
  expect_approvals_to_hold(pace, first, bundles, [between.action()])
}

// All the drafts are previewed at the start, so each one that's published comes between the
// previews and the rest. A second preview tells whether a refusal was called for.
fn expect_approvals_to_hold(pace: Pace, first: [Action], drafted: [Action], between: [Action]) {
  with_server(() => {
    ada = log_in("ada")
    var model = Model(pace), pending = List<(Text, Proposal, Reply)>()
    for action in first { take_action(ada, edit model, action) }
    for action in drafted {
      if model.request(action) is :proposal(proposal) and model.refusal(action) is none {
        id = draft(ada, json_of(proposal))
        pending.push((id, proposal, preview_of(ada, id)))
      }
    }

    previewed_eras = published_eras(ada)
    for action in between { take_action(ada, edit model, action) }

    for (id, proposal, preview) in pending {
      places = places_among(previewed_eras, proposal)
      expect json.decode<Preview>(preview.body).plant_changes
        == if proposal is :bundle(_) { some(places.map(place => place.shown())) } else { none }

      has_same_places = places_among(published_eras(ada), proposal) == places
      (now, release, stored) = (preview_of(ada, id), last_release(), ada.get("/drafts/{id}").body)
      reply = approve(ada, id, preview)
      covers_full = not places.is_empty()
      full = preview.json_at("capacity.full")
      if now.status() == 200
          and previewed(now) == previewed(preview)
          and has_same_places
          and (not covers_full or now.json_at("capacity.full") == full) {
        expect reply.status() == 201 and released(reply) == previewed(preview)
        if covers_full {
          expect published_full_during(json.decode<Timeline>(full)) == full
        }
      } else {
        code = if now.status() == 200 { "figures_changed" } else { now.text_at("error") }
        expect reply.status() == 409 and reply.text_at("error") == code
        expect last_release() == release and ada.get("/drafts/{id}").body == stored
      }
    }
  })
}
