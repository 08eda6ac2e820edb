// Drafting and publishing several changes as one release.
import json
import server/scenarios { Reply, anonymous }
import ../main { with_server }
import ../samples { april, nested_plant, outage, period, readme_plant, time_of }
import ../timeline { Timeline }
import ../views { ReleaseView }
import ./calls {
  Opening, approve, current_bulletins, draft, last_release, open_site, preview_of, publish,
  publish_draft, restart, revisions_at, rewrite_draft,
}
import ./proposals { announcement, bundle, correction, plant_item, take_back_item, withdrawal }

with scenarios

fn shutdown() -> Text {
  bundle(["K1", "K2", "W1", "D1"].map(unit => announcement(outage(unit, 1, 8))))
}

// What each of the shutdown's bulletins loses, if it's in the week from that day.
fn shutdown_losses(from: Int) -> List<Timeline> {
  rates: List<(Int, Int)> = [(400_000, 0), (600_000, 0), (0, 900_000), (0, 0)]
  rates.map(((injected, withdrawn)) => [period(from, from + 7, injected, withdrawn)])
}

fn ids_in(release: Reply) -> List<(Int, Int)> {
  json.decode<ReleaseView>(release.body).revisions.map(id => (id.number, id.revision))
}

test "a shutdown is drafted, previewed and published as one bundle" {
  with_server(() => {
    (emil, olga) = open_site(:readme)
    id = draft(emil, shutdown())
    expect emil.get("/drafts/{id}").json_at("proposal") == shutdown()
    preview = preview_of(emil, id)
    expect revisions_at(preview, "revisions").map(view => view.losses) == shutdown_losses(1)
    expect last_release() == 1 and current_bulletins().is_empty()
    expect anonymous().get("/capacity?from={april(1)}&to={april(8)}").json_at("unavailable")
      == json.encode([period(1, 8, 0, 0)])
    expect approve(emil, id, preview).status() == 403

    release = approve(olga, id, preview)
    expect release.status() == 201 and release.int_at("release") == 2
    expect ids_in(release) == [(1, 1), (2, 1), (3, 1), (4, 1)]
    expect release.json_at("cause") == `{"bundle":{"bulletins":[1,2,3,4],"plant_changes":[]}}`
    expect current_bulletins().map(view => view.losses) == shutdown_losses(1)
  })
}

test "a shutdown is moved by a week with one revision of each bulletin" {
  with_server(() => {
    (emil, olga) = open_site(:readme)
    publish(olga, shutdown())
    units: List<(Int, Text)> = [(4, "D1"), (3, "W1"), (2, "K2"), (1, "K1")]
    id = draft(
      emil,
      bundle(units.map(((number, unit)) => correction(number, 1, outage(unit, 8, 15)))),
    )
    preview = preview_of(emil, id)
    expect revisions_at(preview, "revisions").map(view => view.number) == [1, 2, 3, 4]
    expect preview.json_at("capacity.available")
      == json.encode([period(1, 8, 1_000_000, 900_000), period(8, 15, 0, 0)])

    release = approve(olga, id, preview)
    expect release.int_at("release") == 3 and ids_in(release) == [(1, 2), (2, 2), (3, 2), (4, 2)]
    bulletins = current_bulletins()
    expect bulletins.all(view => view.reason is :revised)
    expect bulletins.map(view => view.losses) == shutdown_losses(8)

    restart()
    expect current_bulletins() == bulletins and anonymous().get("/releases/3").body == release.body
  })
}

test "a bundle links just the bulletins whose losses end up different" {
  with_server(() => {
    (_, olga) = open_site(:readme)
    for each_outage in [outage("K1", 1, 8), outage("K1", 8, 15), outage("K2", 1, 15)] {
      publish(olga, announcement(each_outage))
    }

    swap_dates = [correction(1, 1, outage("K1", 8, 15)), correction(2, 1, outage("K1", 1, 8))]
    expect ids_in(publish_draft(olga, draft(olga, bundle(swap_dates)))) == [(1, 2), (2, 2)]
    expect anonymous().get("/bulletins/3").json_at("losses")
      == json.encode([period(1, 15, 600_000, 0)])

    publish(olga, bundle([withdrawal(1, 2), announcement(outage("D1", 1, 8))]))
    linked = anonymous().get("/bulletins/3")
    expect linked.int_at("revision") == 2
    expect linked.json_at("losses")
      == json.encode([period(1, 8, 600_000, 0), period(8, 15, 400_000, 0)])
    expect linked.json_at("linked_to") == `{"bundle":{"bulletins":[1,4],"plant_changes":[]}}`
  })
}

test "a bundle is refused whole for its first item that can't go out" {
  with_server(() => {
    (emil, olga) = open_site(:readme)
    publish(olga, announcement(outage("K1", 1, 8)))
    items = [announcement(outage("D1", 1, 8)), correction(1, 1, outage("K1", 2, 9))]
    id = draft(emil, bundle(items))
    publish(olga, correction(1, 1, outage("K1", 1, 9)))

    for reply in [
      preview_of(olga, id),
      publish_draft(olga, id),
      publish_draft(olga, id, figures: "x"),
      rewrite_draft(emil, id, bundle(items + [announcement(outage("K9", 1, 8))])),
    ] {
      expect reply.status() == 409 and reply.text_at("error") == "outdated"
      expect reply.int_at("item") == 2
    }

    expect anonymous().get("/bulletins/2").status() == 404 and last_release() == 3
    kept = emil.get("/drafts/{id}")
    expect kept.int_at("version") == 1 and kept.json_at("proposal") == bundle(items)

    // An item can't supersede what another one announces.
    refused = emil.post("/drafts", bundle([items[0], withdrawal(2, 1)]))
    expect refused.text_at("error") == "unknown_bulletin" and refused.int_at("item") == 2
    expect not emil.post("/drafts", withdrawal(2, 1)).contains(`"item"`)
  })
}

test "a bundle that makes no sense is refused" {
  with_server(() => {
    (emil, olga) = open_site(:readme)
    good = announcement(outage("K1", 1, 8))
    publish(olga, good)
    id = draft(emil, bundle(List.filled(200, good)))
    june = time_of("2027-06-01T00:00:00Z")
    for proposal in [
      bundle([]),
      bundle(List.filled(201, good)),
      bundle([bundle([good])]),
      bundle([correction(1, 1, outage("K1", 2, 9)), withdrawal(1, 1)]),
      bundle([withdrawal(1, 1), good, withdrawal(1, 2)]),
      bundle([good, good.replace("Overhaul", " ")]),
      bundle([good.replace("available_percent", "percent")]),
      plant_item(april(5)),
      take_back_item(Opening.readme.from),
      bundle([plant_item(june), plant_item(june).replace("00:00:00.000Z", "02:00:00+02:00")]),
      bundle([plant_item(june), take_back_item(june)]),
      bundle([plant_item(june, readme_plant.replace(`"D1", "rate"`, `"d1", "rate"`))]),
      bundle([plant_item(june, nested_plant(21))]),
      bundle([plant_item(june, nested_plant(5000))]),
      bundle([plant_item(june).replace("2027-06", "+020000-06")]),
    ] {
      expect emil.post("/drafts", proposal).status() == 400
      expect rewrite_draft(emil, id, proposal).status() == 400
    }
  })
}
