// Writing, previewing and publishing a single draft.
import json
import tasks
import server/scenarios { anonymous }
import ../main { with_server }
import ../samples { april, outage, period, readme_plant }
import ./calls { draft, open_site, preview_of, publish, publish_draft, rewrite_draft, set_plant }
import ./proposals { announcement, bundle, correction, plant_item, withdrawal }

with scenarios

test "a draft that makes no sense is refused" {
  with_server(() => {
    (emil, _) = open_site()
    good = announcement(outage("K1", 2, 5, 50))
    expect emil.post("/drafts", good.replace("04-05", "04-02")).status() == 400
    expect emil.post("/drafts", good.replace(":50", ":100")).status() == 400
    expect emil.post("/drafts", good.replace("Overhaul", " ")).status() == 400
    expect emil.post("/drafts", good.replace("2027-04-05", "+20000-04-05")).status() == 400
    expect emil.post("/drafts", good.replace("K1", "K9")).text_at("error") == "unknown_unit"
    expect emil.post("/drafts", withdrawal(1, 1)).text_at("error") == "unknown_bulletin"
  })
}

fn misspelled_plant() -> Text { readme_plant.replace(`"D1", "rate"`, `"d1", "rate"`) }

fn bundle_with_misspelled_plant() -> Text {
  bundle([announcement(outage("K1", 1, 8)), plant_item(april(1), misspelled_plant())])
}

test "a flawed plant in a draft is refused as it is by its own route, with the item's place" {
  with_server(() => {
    (emil, olga) = open_site(:readme)
    alone = set_plant(olga, april(1), misspelled_plant())
    expect alone.status() == 400 and alone.text_at("error") == "unlisted_unit"

    id = draft(emil, announcement(outage("K1", 1, 8)))
    flawed = bundle_with_misspelled_plant()
    for reply in [emil.post("/drafts", flawed), rewrite_draft(emil, id, flawed)] {
      expect reply.status() == 400 and reply.text_at("error") == "unlisted_unit"
      expect reply.text_at("message") == "item 2: {alone.text_at("message")}"
    }
  })
}

test "a rewrite is refused for a flawed plant, then for its draft or version, then by the board" {
  with_server(() => {
    (emil, _) = open_site(:readme)
    good = announcement(outage("K1", 1, 8))
    id = draft(emil, good)
    expect rewrite_draft(emil, id, good).int_at("version") == 2

    unknown = announcement(outage("K9", 1, 8))
    for (proposal, version, status, code) in [
      (bundle_with_misspelled_plant(), 1, 400, "unlisted_unit"),
      (unknown, 1, 409, "draft_changed"),
      (unknown, 2, 409, "unknown_unit"),
    ] {
      reply = rewrite_draft(emil, id, proposal, version)
      expect reply.status() == status and reply.text_at("error") == code
    }

    expect rewrite_draft(emil, "missing", unknown, each(1, 2)).status() == 404
  })
}

test "a preview shows what publishing would, and publishes nothing" {
  with_server(() => {
    (emil, olga) = open_site()
    publish(olga, announcement(outage("K1", 1, 2)))
    publish(olga, announcement(outage("K2", 4, 7)))
    id = draft(emil, correction(1, 1, outage("K1", 4, 5)))

    preview = preview_of(emil, id)
    expect preview.int_at("revisions.size") == 2
    expect preview.json_at("capacity.available") == json.encode([period(4, 5, 0, 900)])
    expect anonymous().get("/releases").int_at("as_of_release") == 3

    _ = publish_draft(olga, id)
    for i in 0..2 {
      published = anonymous().get("/bulletins/{i + 1}")
      expect published.json_at("losses") == preview.json_at("revisions.{i}.losses")
    }
  })
}

test "an officer publishes just the version of a draft that they read, and only once" {
  with_server(() => {
    (emil, olga) = open_site()
    id = draft(emil, announcement(outage("K1", 2, 5)))
    rewritten = announcement(outage("K2", 2, 5))
    expect rewrite_draft(emil, id, rewritten).int_at("version") == 2
    expect rewrite_draft(emil, id, rewritten).text_at("error") == "draft_changed"
    expect olga.get("/drafts/{id}").text_at("proposal.outage.unit") == "K2"

    expect publish_draft(emil, id, 2).status() == 403
    expect publish_draft(olga, id, 1).text_at("error") == "draft_changed"
    expect publish_draft(olga, id, 2).json_at("revisions") == `[{"number":1,"revision":1}]`
    expect publish_draft(olga, id, 2).status() == 404
    expect emil.get("/drafts").int_at("drafts.size") == 0
  })
}

test "a draft that can no longer be published stays until it's discarded" {
  with_server(() => {
    (emil, olga) = open_site()
    publish(olga, announcement(outage("K1", 2, 5)))
    id = draft(emil, withdrawal(1, 1))
    publish(olga, correction(1, 1, outage("K1", 2, 6)))
    expect publish_draft(olga, id).text_at("error") == "outdated"
    expect emil.get("/drafts").text_at("drafts.0.id") == id
    expect emil.delete("/drafts/{id}").status() == 204
    expect emil.delete("/drafts/{id}").status() == 404
  })
}

test "a draft that's rewritten while it's being published goes out as it was read, or not at all" {
  with_server(() => {
    (emil, olga) = open_site()
    id = draft(emil, announcement(outage("K1", 2, 5)))
    rewritten = announcement(outage("K2", 2, 5))
    statuses = simulate(only: [], () => tasks.map_index(2, i => {
      if i == 0 {
        publish_draft(olga, id).status()
      } else {
        rewrite_draft(emil, id, rewritten).status()
      }
    }))

    expect statuses == [201, 404] or statuses == [409, 200]
    expect anonymous().get("/bulletins").contains("K1") == (statuses[0] == 201)
    expect not anonymous().get("/bulletins").contains("K2")
  })
}
