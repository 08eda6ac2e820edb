// Renaming or removing a unit, which no change of plant may do during its outage.
import json
import tasks
import server/scenarios { anonymous }
import ../board { UnitInOutage }
import ../main { with_server }
import ../samples { april, day_of, outage, period, readme_plant }
import ./calls {
  approve, current_bulletins, draft, expect_refused, last_release, open_site, preview_of, publish,
  publish_draft, set_plant,
}
import ./proposals { announcement, bundle, correction, renaming, take_back_item, withdrawal }

with scenarios

test "a unit can't be renamed until its outage has ended" {
  with_server(() => {
    (_, olga) = open_site(:readme)
    publish(olga, announcement(outage("D1", 1, 11)))
    renamed = readme_plant.replace("D1", "D1a")

    refused = set_plant(olga, april(5), renamed)
    expect refused.status() == 409 and refused.text_at("error") == "unit_in_outage"
    expect refused.text_at("message").contains("bulletin 1")
    expect refused.text_at("message").contains("D1")
    expect last_release() == 2 and olga.get("/plants").int_at("plants.size") == 1

    accepted = set_plant(olga, april(11), renamed)
    expect accepted.status() == 201 and accepted.json_at("revisions") == "[]"
  })
}

test "an outage can't overrun its unit's renaming, or begin before it" {
  with_server(() => {
    (emil, olga) = open_site(:readme)
    publish(olga, announcement(outage("D1", 1, 11)))
    early_draft = draft(emil, correction(1, 1, outage("D1", 1, 15)))
    expect set_plant(olga, april(11), readme_plant.replace("D1", "D1a")).status() == 201

    for reply in [
      emil.post("/drafts", correction(1, 1, outage("D1", 1, 15))),
      emil.post("/drafts", announcement(outage("D1a", 8, 15))),
      preview_of(emil, early_draft),
      publish_draft(olga, early_draft),
    ] {
      expect reply.status() == 409 and reply.text_at("error") == "unknown_unit"
    }

    publish(olga, announcement(outage("D1a", 11, 15)))
  })
}

test "a draft or a withdrawn bulletin doesn't keep its unit in the plant" {
  with_server(() => {
    (emil, olga) = open_site(:readme)
    publish(olga, announcement(outage("D1", 1, 11)))
    publish(olga, withdrawal(1, 1))
    _ = draft(emil, announcement(outage("D1", 1, 11)))
    expect set_plant(olga, april(5), readme_plant.replace("D1", "D1a")).status() == 201
  })
}

test "a plant and an outage of a unit that it drops can't both get through" {
  with_server(() => {
    (emil, olga) = open_site(:readme)
    id = draft(emil, announcement(outage("D1", 6, 11)))
    statuses = simulate(only: [], () => tasks.map_index(2, i => {
      if i == 0 {
        publish_draft(olga, id).status()
      } else {
        set_plant(olga, april(5), readme_plant.replace("D1", "D1a")).status()
      }
    }))

    expect statuses.sorted() == [201, 409] and last_release() == 2
  })
}

test "renaming a unit during its outage in four releases never shows it as back" {
  with_server(() => {
    (_, olga) = open_site(:readme)
    publish(olga, announcement(outage("D1", 1, 11)))
    (listed, rated) =
      (`{"name": "D1", "kind": "dryer"}`, `{"unit": {"name": "D1", "rate": 900000}}`)
    both = readme_plant
      .replace(listed, "{listed}, {listed.replace("D1", "D1a")}")
      .replace(rated, "{rated}, {rated.replace("D1", "D1a")}")

    for step in 1..=4 {
      match step {
        1 => expect set_plant(olga, april(5), both).status() == 201
        2 => publish(olga, announcement(outage("D1a", 5, 11)))
        3 => publish(olga, correction(1, 1, outage("D1", 1, 5)))
        else => expect set_plant(olga, april(5), readme_plant.replace("D1", "D1a")).status() == 201
      }

      expect anonymous().get("/capacity?from={april(1)}&to={april(11)}").json_at("available")
        == json.encode([period(1, 11, 1_000_000, 0)])
    }
  })
}

test "a bundle renames a unit during its outage" {
  with_server(() => {
    (emil, olga) = open_site(:readme)
    publish(olga, announcement(outage("D1", 1, 11)))
    items = renaming()
    refused = emil.post("/drafts", bundle([items[0], items[2]]))
    expect_refused(refused, :unit_in_outage(UnitInOutage { number: 1, unit: "D1" }))
    expect not refused.contains(`"item"`)

    id = draft(emil, bundle(items))
    preview = preview_of(emil, id)
    expect preview.json_at("capacity.full")
      == json.encode([period(1, day_of("2028-04-04"), 1_000_000, 900_000)])
    expect emil.get("/plants").int_at("plants.size") == 1

    release = approve(olga, id, preview)
    expect release.int_at("release") == 3
    expect release.json_at("cause")
      == `{"bundle":{"bulletins":[1,2],"plant_changes":["2027-04-05T00:00:00.000Z"]}}`
    expect current_bulletins().map(view => view.losses)
      == [[period(1, 5, 0, 900_000)], [period(5, 11, 0, 900_000)]]
    expect anonymous().get("/bulletins/2").text_at("unit_kind") == "dryer"
    expect anonymous().get("/capacity?from={april(1)}&to={april(11)}").json_at("available")
      == json.encode([period(1, 11, 1_000_000, 0)])
  })
}

test "a bundle undoes a renaming, if it names the plant's time rightly" {
  with_server(() => {
    (emil, olga) = open_site(:readme)
    publish(olga, announcement(outage("D1", 1, 11)))
    publish(olga, bundle(renaming()))
    rest = [withdrawal(2, 1), correction(1, 2, outage("D1", 1, 11))]
    refused = emil.post("/drafts", bundle([take_back_item(april(6))] + rest))
    expect refused.status() == 409 and refused.text_at("error") == "unknown_plant"
    expect refused.int_at("item") == 1

    id = draft(emil, bundle([take_back_item(april(5))] + rest))
    expect publish_draft(olga, id).int_at("release") == 4
    expect emil.get("/plants").int_at("plants.size") == 1
    expect current_bulletins().map(view => (view.number, view.losses))
      == [(1, [period(1, 11, 0, 900_000)])]
  })
}
