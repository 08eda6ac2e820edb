// A release is seen and saved whole or not at all, despite races, crashes and disk faults.
import json
import tasks
import server/scenarios { anonymous }
import ../main { with_server }
import ../samples { april, outage, period }
import ./calls {
  current_bulletins, draft, last_release, open_site, publish, publish_draft, revisions_at,
}
import ./proposals { announcement, bundle, correction, renaming, withdrawal }

with scenarios

// `simulate` runs this many times, with the server's tasks in different orders.
test "of two rival revisions one is published, and traders see all of it or none" {
  with_server(() => {
    (_, olga) = open_site()
    publish(olga, announcement(outage("K1", 2, 5)))
    publish(olga, announcement(outage("K2", 4, 7)))
    rivals = [
      draft(olga, correction(1, 1, outage("K1", 1, 2))),
      draft(olga, correction(1, 1, outage("K1", 5, 7))),
    ]

    replies = simulate(only: [], () => tasks.map_index(5, i => {
      if i % 2 == 1 { publish_draft(olga, rivals[i / 2]) } else { anonymous().get("/bulletins") }
    }))

    expect [replies[1].status(), replies[3].status()].sorted() == [201, 409]
    for seen in [replies[0], replies[2], replies[4], anonymous().get("/bulletins")] {
      revision = seen.int_at("as_of_release") - 2
      expect seen.int_at("bulletins.0.revision") == revision
      expect seen.int_at("bulletins.1.revision") == revision
    }
  })
}

test "of two rival bundles one is published, and traders see all of it or none" {
  with_server(() => {
    (_, olga) = open_site(:readme)
    publish(olga, announcement(outage("D1", 1, 11)))
    rivals = [draft(olga, bundle(renaming())), draft(olga, bundle(renaming().reversed()))]
    replies = simulate(only: [], () => tasks.map_index(5, i => match i {
      1 | 3 => publish_draft(olga, rivals[i / 2])
      2 => anonymous().get("/capacity?from={april(1)}&to={april(11)}")
      else => anonymous().get("/bulletins")
    }))

    expect [replies[1].status(), replies[3].status()].sorted() == [201, 409] and last_release() == 3
    expect replies[2].json_at("available") == json.encode([period(1, 11, 1_000_000, 0)])
    for seen in [replies[0], replies[4], anonymous().get("/bulletins")] {
      expect revisions_at(seen, "bulletins").map(view => view.losses)
        == if seen.int_at("as_of_release") == 2 {
          [[period(1, 11, 0, 900_000)]]
        } else {
          [[period(1, 5, 0, 900_000)], [period(5, 11, 0, 900_000)]]
        }
    }
  })
}

// This runs once for each fault: a crash, a power loss, a full disk or a failed sync.
test "whatever fails, a release is saved whole or not at all, and a retry doesn't repeat it" {
  with_server(() => {
    (_, olga) = open_site()
    publish(olga, announcement(outage("K1", 2, 5)))
    publish(olga, announcement(outage("K2", 4, 7)))
    id = draft(olga, withdrawal(1, 1))
    retrying = olga.with_header("idempotency-key", "k")
    reply = simulate(() => publish_draft(retrying, id))

    revision = anonymous().get("/bulletins/1").int_at("revision")
    if reply.end is :status(201) { expect revision == 2 }
    expect anonymous().get("/bulletins/2").int_at("revision") == revision
    expect olga.get("/drafts").int_at("drafts.size") == 2 - revision

    expect publish_draft(retrying, id).int_at("release") == 4
    expect anonymous().get("/releases").int_at("as_of_release") == 4
  })
}

test "whatever fails, a bundle is saved whole or not at all, and a retry doesn't repeat it" {
  with_server(() => {
    (_, olga) = open_site(:readme)
    publish(olga, announcement(outage("D1", 1, 11)))
    id = draft(olga, bundle(renaming()))
    retrying = olga.with_header("idempotency-key", "k")
    reply = simulate(() => publish_draft(retrying, id))

    saved = last_release() - 2
    if reply.end is :status(201) { expect saved == 1 }
    expect anonymous().get("/bulletins/1").int_at("revision") == 1 + saved
    expect current_bulletins().size == 1 + saved
    expect olga.get("/plants").int_at("plants.size") == 1 + saved
    expect olga.get("/drafts").int_at("drafts.size") == 1 - saved

    expect publish_draft(retrying, id).int_at("release") == 3 and last_release() == 3
  })
}
