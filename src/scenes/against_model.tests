// Compares every public reply with the slow model in model.tests, amid drafts and restarts.
import json
import server/scenarios { Reply, TestClient, anonymous }
import ../main { with_server }
import ../model { Action, Model, Pace, Stop, april_gas_day, last_day, opening }
import ../timeline { Timeline }
import ../views { BulletinPage, GasDayView, RevisionView }
import ./calls { log_in, preview_of, restart, rewrite_draft, take_action }
import ./proposals { json_of }

with scenarios

// The model is told nothing of the drafts that aren't published, so any trace of one is a mismatch.
type Step = act(Action) | add_draft(Action) | rewrite_draft(Action) | discard_draft | restart
type Steps = List<Step> where it.size <= 10

test "traders' replies agree with the model, whatever is drafted" (
  pace: Pace,
  first: [Stop; 3],
  steps: Steps,
) {
  with_server(() => {
    ada = log_in("ada")
    var model = Model(pace), pending = List<Reply>()
    for action in opening(first) { take_action(ada, edit model, action) }
    expect_replies_of(model)

    for step in steps {
      match step {
        :act(action) => take_action(ada, edit model, action)
        :add_draft(action) => if model.request(action) is :proposal(proposal) {
          reply = ada.post("/drafts", json_of(proposal))
          expect (reply.status() == 201) == (model.refusal(action) is none)
          if reply.status() == 201 { pending.push(reply) }
        }
        :rewrite_draft(action) => if model.request(action) is :proposal(proposal)
            and edit pending.last() is some(last) {
          reply = rewrite_draft(ada, last.text_at("id"), json_of(proposal), last.int_at("version"))
          expect (reply.status() == 200) == (model.refusal(action) is none)
          if reply.status() == 200 { last = reply }
        }
        :discard_draft => if pending.pop() is some(last) {
          expect ada.delete("/drafts/{last.text_at("id")}").status() == 204
        }
        :restart => restart()
      }

      for each_draft in pending { _ = preview_of(ada, each_draft.text_at("id")) }
      expect_replies_of(model)
    }
  })
}

// Reads all that's public, and expects it to be what the model has, byte for byte but for rounding.
fn expect_replies_of(model: Model) {
  trader = anonymous()
  for view in model.revisions() {
    expect trader.get("/bulletins/{view.number}/revisions/{view.revision}").body
      == json.encode(view)
    if view.superseded_by is none {
      expect trader.get("/bulletins/{view.number}").body == json.encode(view)
    }
  }

  as_of_release = model.releases.size
  expect trader.get("/releases").json_at("releases") == json.encode(model.releases)
  expect trader.get("/releases/{as_of_release}").body
    == json.encode(model.releases[as_of_release - 1])
  expect trader.get("/bulletins").json_at("bulletins") == json.encode(model.standing(0, last_day))

  for date in [1, 3] {
    reply = trader.get("/gas-days/{april_gas_day(date).0}")
    model.expect_gas_day(json.decode<GasDayView>(reply.body), date)
  }

  for (from, to) in [(0, last_day), (3, 5)] {
    span = model.span(from, to)
    query = "from={span.from}&to={span.to}"
    (capacity, expected) = (trader.get("/capacity?{query}"), model.capacity_during(from, to))
    expect capacity.int_at("as_of_release") == as_of_release
    expect capacity.json_at("full") == json.encode(expected.full)
    expect capacity.json_at("available") == json.encode(expected.available)
    expect capacity.json_at("unavailable") == json.encode(expected.unavailable)

    bulletins = read_in_pages(trader, "/bulletins?{query}", as_of_release)
    expect bulletins == model.standing(from, to)

    // This is the trader's own sum, which takes nothing from the model.
    for each_day in from..to {
      at = model.span(each_day, each_day + 1).from
      full = rates_at(json.decode<Timeline>(capacity.json_at("full")), at)
      available = rates_at(json.decode<Timeline>(capacity.json_at("available")), at)
      lost = rates_at(bulletins.flat_map(bulletin => bulletin.losses), at)
      expect lost == (full.0 - available.0, full.1 - available.1)
    }
  }
}

fn read_in_pages(trader: TestClient, path: Str, as_of_release: Int) -> List<RevisionView> {
  var bulletins = List<RevisionView>()
  loop {
    reply = trader.get("{path}&limit=2&after={bulletins.last()?.number else 0}")
    page = json.decode<BulletinPage>(reply.body)
    expect page.as_of_release == as_of_release
    bulletins.append(page.bulletins)
    if not page.has_more { return bulletins }
  }
}

// The injection and the withdrawal that these periods add up to at a moment.
fn rates_at(periods: Timeline, at: Moment) -> (Int, Int) {
  covering = periods.filter(period => period.from <= at < period.to)
  (covering.sum(period => period.injection), covering.sum(period => period.withdrawal))
}
