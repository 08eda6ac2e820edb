// The largest and deepest requests, and the last times. The scripts in test/ try the larger sizes.
import json
import server/scenarios { anonymous }
import ../main { with_server }
import ../samples {
  april, nested_plant, outage, plant_json, readme_plant, readme_plant_with_k2, time_of,
}
import ../timeline { Timeline }
import ./calls {
  approve, draft, last_release, log_in, open_site, preview_of, publish, publish_draft, restart,
  rewrite_draft, set_plant,
}
import ./proposals { announcement, bundle, plant_item }

with scenarios

fn plant_of_wells(count: Size) -> Text {
  units = List.filled_by(count, n => "\{\"name\":\"W{n}\",\"kind\":\"well\"}").join(",")
  rated = List.filled_by(count, n => "\{\"unit\":\{\"name\":\"W{n}\",\"rate\":1000}}").join(",")
  wells = "\{\"parallel\":[{rated}]}"
  "\{\"units\":[{units}],\"injection\":{wells},\"withdrawal\":{wells}}"
}

test "a plant or a wording is accepted at each limit on its size, and refused just past it" {
  with_server(() => {
    (emil, olga) = open_site(:readme)
    excess = each(0, 1)
    wording = "x".repeat(4_000 + excess)
    replies = [
      emil.post("/drafts", announcement(outage("K1", 1, 8)).replace("Overhaul", wording)),
      set_plant(olga, april(1), plant_of_wells(500 + excess)),
      set_plant(olga, april(1), readme_plant.replace("K1", "K".repeat(64 + excess))),
      set_plant(olga, april(1), readme_plant_with_k2(1_000_000_000 + excess)),
    ]

    for reply in replies {
      expect reply.status() == if excess == 0 { 201 } else { 400 }
    }

    expect last_release() == if excess == 0 { 4 } else { 1 }
  })
}

test "a page has a limit of 1 to 200" {
  with_server(() => {
    (emil, _) = open_site(:readme)
    for path in ["/bulletins", "/releases", "/drafts", "/plants"] {
      for (limit, status) in [(0, 400), (1, 200), (200, 200), (201, 400)] {
        expect (path, limit, emil.get("{path}?limit={limit}").status()) == (path, limit, status)
      }
    }
  })
}

test "only a bundle may be larger than other bodies" {
  with_server(() => {
    (emil, _) = open_site(:readme)
    good = announcement(outage("K1", 1, 8))
    id = draft(emil, good)
    padding = " ".repeat(256 << 10)
    for (proposal, status) in [
      (good + padding, 413),
      (good.replace("Overhaul", padding), 413),
      (bundle([good.replace("Overhaul", padding)]), 400),
    ] {
      expect emil.post("/drafts", proposal).status() == status
      expect rewrite_draft(emil, id, proposal).status() == status
    }

    expect emil.post("/drafts", good.pad_end(256 << 10)).status() == 201
    expect emil.post("/drafts", bundle([good + padding])).status() == 201
    expect rewrite_draft(emil, id, bundle([good + padding])).status() == 200
    expect emil.post("/drafts", bundle([good]).pad_end((16 << 20) + 1)).status() == 413
  })
}

test "the deepest plant can be read back after a restart" {
  with_server(() => {
    ada = log_in("ada")
    expect set_plant(ada, april(1), nested_plant(21)).text_at("error") == "too_deep"
    expect set_plant(ada, april(1), nested_plant(5000)).status() == 400
    expect set_plant(ada, april(1), nested_plant(20)).status() == 201

    restart()
    expect ada.get("/plants").int_at("plants.size") == 1
  })
}

test "a bundle with the deepest plant can be read back and published after a restart" {
  with_server(() => {
    ada = log_in("ada")
    proposal = bundle([plant_item(april(1), nested_plant(20)), announcement(outage("D1", 1, 8))])
    id = draft(ada, proposal)
    saved = rewrite_draft(ada, id, proposal)

    restart()
    expect ada.get("/drafts/{id}").body == saved.body
    expect ada.get("/drafts").json_at("drafts.0") == saved.body
    expect publish_draft(ada, id, 2).int_at("release") == 1
  })
}

// A reply that grows with the years would at last pass a request's limits, and then always fail.
test "no route's reply has to grow with the site's history" {
  with_server(() => {
    (emil, olga) = open_site()
    ada = log_in("ada")
    publish(olga, announcement(outage("K1", 2, 5)))
    var sizes = Map<Text, Int>()
    for from_day in 2..5 {
      expect set_plant(olga, april(from_day)).status() == 201
      publish(olga, announcement(outage("K1", 2, 5)))
      for _ in 0..2 { _ = draft(emil, announcement(outage("K2", 2, 5))) }
      for (method, path) in scenarios.served_routes() {
        if method != "GET" or path.contains(":") { continue }
        size = ada.get("{path}?limit=1&from={april(1)}&to={april(9)}").body.size
        expect (path, size) == (path, sizes.get_or_insert(path, size))
      }
    }
  })
}

test "a time that would be published with a year past 9999 is refused" {
  with_server(() => {
    (emil, olga) = open_site()
    good = announcement(outage("K1", 2, 5))
    end = "2027-04-05T00:00:00.000Z"
    for late in ["9999-12-31T23:59:59-05:00", "+020000-01-01T00:00:00Z"] {
      expect emil.post("/drafts", good.replace(end, late)).status() == 400
      expect olga.post("/plants", "\{\"from\":\"{late}\",\"plant\":{plant_json}}").status() == 400
      expect anonymous().get("/bulletins?from={late.percent_encode()}").status() == 400
    }

    publish(olga, good.replace(end, "9999-12-31T23:59:59Z"))
    final_day = anonymous().get("/capacity?from=9999-12-31T00:00:00Z")
    expect final_day.text_at("available.0.to") == "9999-12-31T23:59:59.000Z"
  })
}

test "an outage and a query may run to the very end of the year 9999" {
  with_server(() => {
    (_, olga) = open_site()
    end = each("9999-12-31T23:59:59.999Z", "9999-12-31T23:59:59.999999Z")
    publish(olga, announcement(outage("K1", 2, 5)).replace("2027-04-05T00:00:00.000Z", end))
    expect anonymous().get("/bulletins?to={end}").text_at("bulletins.0.losses.0.to") == end
    expect anonymous().get("/capacity?from={april(2)}&to={end}").text_at("available.0.to") == end
  })
}

test "a plant item's preview ends where times do" {
  with_server(() => {
    (emil, olga) = open_site(:readme)
    end = "9999-12-31T23:59:59.999999Z"
    from = each("9999-06-01T00:00:00.000Z", end)
    id = draft(emil, bundle([plant_item(time_of(from))]))
    preview = preview_of(olga, id)
    full = json.decode<Timeline>(preview.json_at("capacity.full"))
    expect full.map(it => "{it.from} {it.to}") == if from == end { [] } else { ["{from} {end}"] }
    expect approve(olga, id, preview).status() == 201
  })
}
