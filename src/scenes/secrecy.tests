// No trader can learn of a draft, which is rule 3 of NOTES.md.
import json
import server/scenarios { Reply, TestClient, anonymous }
import server/two_worlds
import ../main { with_server }
import ../samples { april, outage, plant_json, plant_of }
import ./calls { draft, open_site, preview_of, publish, publish_draft, rewrite_draft, set_plant }
import ./proposals { announcement, bundle, correction, plant_item, take_back_item, withdrawal }

with scenarios

// This runs in two worlds, and the drafts exist in only one. A trader then tries every route, and
// the test fails if they're sent anything different. A release follows the drafts, to show that its
// numbers and figures don't depend on them either.
test "no trader can tell that there are drafts" {
  two_worlds.run(with_server, worlds => {
    (emil, olga) = open_site()
    publish(olga, announcement(outage("K1", 2, 5)))
    _ = worlds.secretly(owner: emil, outsiders: [anonymous()], () => {
      _ = preview_of(emil, draft(emil, withdrawal(1, 1)))
      emil.post("/drafts", announcement(outage("W1", 1, 9)))
    })

    publish(olga, announcement(outage("K2", 4, 7)))
    worlds.also_get([
      "/bulletins/1", "/bulletins/2", "/bulletins/3", "/bulletins/1/revisions/2", "/releases/4",
      "/gas-days/2027-04-04",
    ])
  })
}

type Drafting =
  | revision
  | rewritten
  | discarded
  | refused_version
  | refused_outdated
  | refused_figures
  | refused_draft
  | bundled

// Leaves the owner something to see, whatever becomes of the draft that the step is about.
fn draft_in_secret(
  emil: TestClient,
  olga: TestClient,
  drafting: Drafting,
  outdated_id: Str,
) -> Reply {
  kept = emil.post("/drafts", correction(1, 2, outage("K1", 1, 9)))
  id = kept.text_at("id")
  expect preview_of(emil, id).int_at("revisions.size") == 2
  match drafting {
    :revision => {}
    :rewritten => {
      expect rewrite_draft(emil, id, announcement(outage("D1", 1, 9), "Secret")).status() == 200
      expect rewrite_draft(emil, id, withdrawal(2, 1), 2).status() == 200
    }
    :discarded => {
      expect emil.delete("/drafts/{draft(emil, announcement(outage("W2", 1, 9)))}").status() == 204
      expect olga.delete("/drafts/{draft(emil, withdrawal(2, 1))}").status() == 204
    }
    :refused_version => expect publish_draft(olga, id, 2).text_at("error") == "draft_changed"
    :refused_outdated => expect publish_draft(olga, outdated_id).text_at("error") == "outdated"
    :refused_figures => {
      refused = publish_draft(olga, id, figures: "x")
      expect refused.text_at("error") == "figures_changed"
    }
    :refused_draft => {
      expect emil.post("/drafts", announcement(outage("K9", 1, 9))).status() == 409
      expect rewrite_draft(emil, id, withdrawal(3, 1)).status() == 409
    }
    :bundled => {
      items = [
        announcement(outage("W2", 1, 9)),
        withdrawal(2, 1),
        plant_item(april(3), plant_json.replace("900", "700")),
      ]
      expect rewrite_draft(emil, id, bundle(items)).status() == 200
      expect preview_of(emil, id).int_at("revisions.size") == 2
      refused = publish_draft(olga, id, 2, figures: "x")
      expect refused.text_at("error") == "figures_changed"
      expect emil.post("/drafts", bundle(items + [take_back_item(april(4))])).int_at("item") == 4
    }
  }

  kept
}

// The releases that follow are of each kind, and some are about the bulletins that the drafts are.
test "no trader can tell that a draft was revising a bulletin, or was rewritten, discarded or refused" {
  set_time_limit(120s)
  drafting = each(Drafting.all)
  two_worlds.run(with_server, worlds => {
    (emil, olga) = open_site()
    publish(olga, announcement(outage("K1", 2, 5)))
    outdated_id = draft(emil, correction(1, 1, outage("W1", 2, 5)))
    publish(olga, correction(1, 1, outage("K1", 2, 6)))
    publish(olga, announcement(outage("K2", 4, 7)))
    _ = worlds.secretly(
      owner: emil,
      outsiders: [anonymous()],
      () => draft_in_secret(emil, olga, drafting, outdated_id),
    )

    for path in ["/capacity", "/gas-days/2027-04-04", "/bulletins", "/releases"] {
      _ = anonymous().get(path)
    }

    publish(olga, announcement(outage("D1", 3, 8, 50)))
    expect set_plant(olga, april(5), json.encode_deep(plant_of(:two_trains))).status() == 201
    publish(olga, withdrawal(1, 2))
    worlds.also_get([
      "/bulletins/1", "/bulletins/2", "/bulletins/3", "/bulletins/4", "/bulletins/1/revisions/3",
      "/bulletins/2/revisions/2", "/bulletins?limit=2", "/releases/5", "/releases/8",
      "/gas-days/2027-04-05",
    ])
  })
}
