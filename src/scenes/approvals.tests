// Approved figures go out or nothing does, which is rule 8 of NOTES.md. The examples come first,
// and then generated drafts and releases.
import json
import tasks
import server/scenarios { Reply, TestClient, anonymous }
import ../bulletin { Proposal }
import ../figures { PlantChange }
import ../main { with_server }
import ../model { Action, Batch, Day, Model, Pace, Site, Stop, opening }
import ../plant { Era, Plant }
import ../samples { april, day_of, outage, period, readme_plant, readme_plant_with_k2, time_of }
import ../timeline { Timeline }
import ../views { ReleaseView, RevisionView }
import ./calls {
  approve, draft, gas_day_of, last_release, log_in, open_site, preview_of, publish, publish_draft,
  restart, set_plant, take_action, take_back,
}
import ./proposals {
  announcement, bundle, correction, json_of, plant_item, take_back_item, withdrawal,
}

with scenarios

test "a draft is refused if its losses aren't the ones that were approved" {
  with_server(() => {
    (emil, olga) = open_site(:readme)
    id = draft(emil, announcement(outage("K1", 1, 8)))
    first = preview_of(olga, id)
    expect first.json_at("revisions.0.losses") == json.encode([period(1, 8, 400_000, 0)])
    publish(olga, announcement(outage("K2", 1, 8)))

    refused = approve(olga, id, first)
    expect refused.status() == 409 and refused.text_at("error") == "figures_changed"
    expect olga.get("/drafts/{id}").int_at("version") == 1 and last_release() == 2

    second = preview_of(olga, id)
    expect second.json_at("revisions.0.losses") == json.encode([period(1, 8, 600_000, 0)])
    expect approve(olga, id, second).json_at("revisions") == `[{"number":2,"revision":1}]`
  })
}

test "approved figures outlast a restart, and a release that only changes the number" {
  with_server(() => {
    (emil, olga) = open_site(:readme)
    id = draft(emil, announcement(outage("K1", 1, 8)))
    preview = preview_of(olga, id)
    publish(olga, announcement(outage("D1", 1, 8)))
    restart()

    expect approve(olga, id, preview).json_at("revisions") == `[{"number":2,"revision":1}]`
    expect anonymous().get("/bulletins/2").json_at("losses")
      == json.encode([period(1, 8, 400_000, 0)])
  })
}

test "a draft is refused if it would bring a linked revision that wasn't approved" {
  with_server(() => {
    (emil, olga) = open_site(:readme)
    for unit in ["K1", "K2"] { publish(olga, announcement(outage(unit, 1, 8))) }
    id = draft(emil, withdrawal(1, 1))
    preview = preview_of(olga, id)
    expect anonymous().get("/bulletins/2").int_at("losses.0.injection") == 600_000
    expect preview.int_at("revisions.1.losses.0.injection") == 400_000
    publish(olga, announcement(outage("W1", 1, 8)))
    expect anonymous().get("/bulletins/3").int_at("losses.0.injection") == 0

    refused = approve(olga, id, preview)
    expect refused.status() == 409 and refused.text_at("error") == "figures_changed"
    expect publish_draft(olga, id).status() == 201
    expect anonymous().get("/bulletins/3").int_at("losses.0.injection") == 600_000
  })
}

test "it matters which bulletins are linked and what each loses, but not their revisions' numbers" {
  with_server(() => {
    (emil, olga) = open_site()
    publish(olga, announcement(outage("D1", 1, 9)))
    publish(olga, announcement(outage("D1", 2, 5)))
    id = draft(emil, withdrawal(1, 1))
    preview = preview_of(olga, id)

    publish(olga, correction(2, 1, outage("D1", 2, 6)))
    expect approve(olga, id, preview).text_at("error") == "figures_changed"

    // The previewed losses are back, but would go to bulletin 3.
    publish(olga, correction(2, 2, outage("K1", 2, 5)))
    publish(olga, announcement(outage("D1", 2, 5)))
    expect previewed(preview_of(olga, id)).1 == [(3, [period(2, 5, 0, 900)])]
    expect approve(olga, id, preview).text_at("error") == "figures_changed"

    publish(olga, correction(2, 3, outage("D1", 2, 5)))
    expect approve(olga, id, preview).json_at("revisions")
      == `[{"number":1,"revision":2},{"number":2,"revision":5}]`
  })
}

test "blank or made-up figures publish nothing, and other refusals come first" {
  with_server(() => {
    (emil, olga) = open_site()
    publish(olga, announcement(outage("K1", 2, 5)))
    path = "/drafts/{draft(emil, withdrawal(1, 1))}/publish"
    expect olga.post(path, `{"version":1,"figures":""}`).text_at("error") == "figures_changed"
    expect olga.post(path, `{"version":1,"figures":"x"}`).text_at("error") == "figures_changed"
    expect olga.post(path, `{"version":1,"figures":null}`).status() == 400

    expect olga.post(path, `{"version":2,"figures":"x"}`).text_at("error") == "draft_changed"
    publish(olga, correction(1, 1, outage("K1", 2, 6)))
    expect olga.post(path, `{"version":1,"figures":"x"}`).text_at("error") == "outdated"
  })
}

test "of two approvals at once that change each other's figures, just one goes out" {
  with_server(() => {
    (emil, olga) = open_site()
    ids = ["K1", "K2"].map(unit => draft(emil, announcement(outage(unit, 2, 5))))
    previews = ids.map(id => preview_of(olga, id))
    statuses =
      simulate(only: [], () => tasks.map_index(2, i => approve(olga, ids[i], previews[i]).status()))
    expect statuses.sorted() == [201, 409] and last_release() == 2
  })
}

test "a bundle with a plant item is refused if the full capacity isn't what was approved" {
  with_server(() => {
    (emil, olga) = open_site(:readme)
    (may, june) = (day_of("2027-05-01"), day_of("2027-06-01"))
    expect set_plant(olga, april(june), readme_plant_with_k2(300_000)).status() == 201
    id = draft(emil, bundle([take_back_item(april(june))]))
    first = preview_of(olga, id)
    expect first.json_at("revisions") == "[]"
    expect first.json_at("capacity.full")
      == json.encode([period(june, june + 365, 1_000_000, 900_000)])

    expect set_plant(olga, april(may), readme_plant_with_k2(350_000)).status() == 201
    refused = approve(olga, id, first)
    expect refused.status() == 409 and refused.text_at("error") == "figures_changed"

    second = preview_of(olga, id)
    expect second.json_at("capacity.full")
      == json.encode([period(june, june + 365, 950_000, 900_000)])
    release = approve(olga, id, second)
    expect release.int_at("release") == 4 and release.json_at("revisions") == "[]"
  })
}

test "a bundle's figures cover no capacity but the full, and that only with a plant item" {
  with_server(() => {
    (emil, olga) = open_site(:readme)
    plain = draft(emil, bundle([announcement(outage("D1", 1, 8))]))
    preview = preview_of(olga, plain)
    expect set_plant(olga, april(3), readme_plant_with_k2(300_000)).status() == 201
    expect approve(olga, plain, preview).status() == 201

    with_plant = draft(emil, bundle([plant_item(april(3), readme_plant_with_k2(300_000))]))
    plant_preview = preview_of(olga, with_plant)
    publish(olga, announcement(outage("K1", 4, 8)))
    expect approve(olga, with_plant, plant_preview).status() == 201
  })
}

const january_11 = time_of("2027-01-11T05:00:00Z")
const next_march = time_of("2028-03-01T05:00:00Z")

// Opens README.md's site, and drafts a bundle that cuts K2 from 11 January 2027.
fn draft_the_cut() -> (TestClient, Text) {
  (emil, olga) = open_site(:readme)
  (olga, draft(emil, bundle([plant_item(january_11, readme_plant_with_k2(100_000))])))
}

fn full_injection_on(date: Str) -> Int {
  anonymous().get("/capacity?from={date}T05:00:00Z").int_at("full.0.injection")
}

test "approved figures don't replace a plant that was posted after the preview" {
  with_server(() => {
    (olga, id) = draft_the_cut()
    first = preview_of(olga, id)
    expect set_plant(olga, january_11, readme_plant_with_k2(300_000)).status() == 201

    refused = approve(olga, id, first)
    expect refused.status() == 409 and refused.text_at("error") == "figures_changed"
    expect full_injection_on("2027-01-12") == 900_000

    second = preview_of(olga, id)
    expect first.json_at("plant_changes")
      == `[{"from":"2027-01-11T05:00:00.000Z","replaces":false}]`
    expect second.json_at("plant_changes")
      == `[{"from":"2027-01-11T05:00:00.000Z","replaces":true}]`
    expect approve(olga, id, second).status() == 201 and full_injection_on("2027-01-12") == 700_000
  })
}

test "a plant that's posted again is the previewed one only with its units in the same order" {
  with_server(() => {
    (olga, id) = draft_the_cut()
    posted = readme_plant_with_k2(300_000)
    expect set_plant(olga, january_11, posted).status() == 201
    preview = preview_of(olga, id)

    var reordered = json.decode<Plant>(posted)
    reordered.units.edit_value(units => units.reverse())
    expect set_plant(olga, january_11, json.encode_deep(reordered)).status() == 201
    refused = approve(olga, id, preview)
    expect refused.status() == 409 and refused.text_at("error") == "figures_changed"

    expect set_plant(olga, january_11, posted).status() == 201
    release = approve(olga, id, preview)
    expect release.status() == 201 and release.int_at("release") == 5
    expect full_injection_on("2027-01-12") == 700_000
  })
}

test "approved figures don't let a plant last longer than its preview showed" {
  with_server(() => {
    (olga, id) = draft_the_cut()
    expect set_plant(olga, next_march, readme_plant).status() == 201
    first = preview_of(olga, id)
    expect take_back(olga, next_march).status() == 200

    refused = approve(olga, id, first)
    expect refused.status() == 409 and refused.text_at("error") == "figures_changed"
    expect gas_day_of("2028-04-01").int_at("full.injection") == 24_000

    second = preview_of(olga, id)
    expect first.text_at("plant_changes.0.until") == "2028-03-01T05:00:00.000Z"
    expect not second.contains("until")
    restart()
    expect approve(olga, id, second).status() == 201
    expect gas_day_of("2028-04-01").int_at("full.injection") == 16_800
  })
}

test "approved figures outlast changes to the plants that follow the previewed year" {
  with_server(() => {
    (olga, id) = draft_the_cut()
    expect set_plant(olga, next_march, readme_plant).status() == 201
    preview = preview_of(olga, id)
    expect set_plant(olga, next_march, readme_plant_with_k2(300_000)).status() == 201
    expect set_plant(olga, time_of("2029-01-01T05:00:00Z"), readme_plant).status() == 201
    expect approve(olga, id, preview).status() == 201
  })
}

// An approval has to outlast an upgrade, so a later build mustn't work out another text.
test "a bundle's figures are the same text in every build, and for any order of its plant items" {
  with_server(() => {
    (emil, olga) = open_site(:readme)
    for unit in ["K1", "K2"] { publish(olga, announcement(outage(unit, 1, 8))) }
    expect set_plant(olga, next_march, readme_plant).status() == 201
    items = [
      take_back_item(next_march),
      withdrawal(1, 1),
      plant_item(january_11, readme_plant_with_k2(100_000)),
    ]

    forward = preview_of(emil, draft(emil, bundle(items)))
    backward = preview_of(emil, draft(emil, bundle(items.reversed())))
    expect forward.text_at("plant_changes.0.from") == "{next_march}"
    expect backward.text_at("plant_changes.0.from") == "{january_11}"
    for preview in [forward, backward] {
      expect preview.text_at("figures") == "zxKbQBtaDqpjO75kcLpKmhPtOCuuimJUZWidcbjjaiQ"
    }
  })
}

type FewActions = List<Action> where it.size <= 3

test "approved figures go out or nothing does, whatever is published in between" (
  pace: Pace,
  first: [Stop; 4],
  drafted: [Action; 6],
  between: FewActions,
) {
  expect_approvals_to_hold(pace, opening(first), drafted, between)
}

test "a bundle's approved figures go out or nothing does" (
  pace: Pace,
  first: [Stop; 4],
  drafted: [Batch; 4],
  between: FewActions,
) {
  expect_approvals_to_hold(
    pace,
    opening(first),
    drafted.map(batch => Action.bundle(batch)),
    between,
  )
}

data Refit { day: Day, site: Site? }

fn Refit.action(self) -> Action {
  if @site is some(site) { :refit(@day, site) } else { :take_back(@day) }
}

test "an approved plant item replaces just the previewed plant, and lasts as long as it would have" (
  pace: Pace,
  earlier: [Refit; 3],
  drafted: [[Refit; 2]; 3],
  between: Refit,
  spare: Stop,
) {
  bundles = drafted.map(items => Action.bundle(Batch {
    actions: items.map(item => item.action()),
    spare,
    is_careful: true,
  }))

  first = opening([]) + earlier.map(refit => refit.action())
  expect_approvals_to_hold(pace, first, bundles, [between.action()])
}

// All the drafts are previewed at the start, so each one that's published comes between the
// previews and the rest. A second preview tells whether a refusal was called for.
fn expect_approvals_to_hold(pace: Pace, first: [Action], drafted: [Action], between: [Action]) {
  with_server(() => {
    ada = log_in("ada")
    var model = Model(pace), pending = List<(Text, Proposal, Reply)>()
    for action in first { take_action(ada, edit model, action) }
    for action in drafted {
      if model.request(action) is :proposal(proposal) and model.refusal(action) is none {
        id = draft(ada, json_of(proposal))
        pending.push((id, proposal, preview_of(ada, id)))
      }
    }

    previewed_eras = published_eras(ada)
    for action in between { take_action(ada, edit model, action) }

    for (id, proposal, preview) in pending {
      places = places_among(previewed_eras, proposal)
      expect json.decode<Preview>(preview.body).plant_changes
        == if proposal is :bundle(_) { some(places.map(place => place.shown())) } else { none }

      has_same_places = places_among(published_eras(ada), proposal) == places
      (now, release, stored) = (preview_of(ada, id), last_release(), ada.get("/drafts/{id}").body)
      reply = approve(ada, id, preview)
      covers_full = not places.is_empty()
      full = preview.json_at("capacity.full")
      if now.status() == 200
          and previewed(now) == previewed(preview)
          and has_same_places
          and (not covers_full or now.json_at("capacity.full") == full) {
        expect reply.status() == 201 and released(reply) == previewed(preview)
        if covers_full {
          expect published_full_during(json.decode<Timeline>(full)) == full
        }
      } else {
        code = if now.status() == 200 { "figures_changed" } else { now.text_at("error") }
        expect reply.status() == 409 and reply.text_at("error") == code
        expect last_release() == release and ada.get("/drafts/{id}").body == stored
      }
    }
  })
}

// The losses of each of the draft's own revisions, and the number and the losses of each bulletin
// that's linked to it.
type Seen = (List<Timeline>, List<(Int, Timeline)>)

fn seen_in(revisions: [RevisionView]) -> Seen {
  own = revisions.filter(view => view.reason is not :linked)
  linked = revisions.filter(view => view.reason is :linked)
  (own.map(view => view.losses), linked.map(view => (view.number, view.losses)))
}

fn previewed(preview: Reply) -> Seen {
  seen_in(json.decode<List<RevisionView>>(preview.json_at("revisions")))
}

fn released(release: Reply) -> Seen {
  var revisions = List<RevisionView>()
  for id in json.decode<ReleaseView>(release.body).revisions {
    reply = anonymous().get("/bulletins/{id.number}/revisions/{id.revision}")
    revisions.push(json.decode<RevisionView>(reply.body))
  }

  seen_in(revisions)
}

fn published_full_during(periods: Timeline) -> Text {
  (from, to) = (periods[0].from, periods[periods.size - 1].to)
  anonymous().get("/capacity?from={from}&to={to}").json_at("full")
}

data PlantList is json.Json { plants: List<Era> }

fn published_eras(staff: TestClient) -> List<Era> {
  json.decode<PlantList>(staff.get("/plants").body).plants
}

data Preview is json.Json { plant_changes: List<PlantChange>? }

// Where a plant item would go among the published plants.
data Place { from: Moment, replaced: Plant?, until: Moment? }

fn Place.shown(self) -> PlantChange {
  PlantChange { from: @from, until: @until, replaces: @replaced is not none }
}

fn places_among(eras: [Era], proposal: Proposal) -> List<Place> {
  :bundle(drafted) = proposal else return []
  var starts = eras.map(era => era.from)
  for item in drafted.items {
    if item is :set_plant(era) { starts.push(era.from) }
    if item is :take_back_plant(taken) { starts.retain(from => from != taken.from) }
  }

  drafted.items.filter_map(item => item.plant_change()).map(from => Place {
    from,
    replaced: eras.first_where(era => era.from == from)?.plant,
    until: starts.filter(later => later > from).min(),
  })
}
