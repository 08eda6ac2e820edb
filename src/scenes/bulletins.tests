// What a trader reads of the capacity, the bulletins and the releases.
import json
import server/scenarios { anonymous, day, wait }
import ../main { with_server }
import ../samples { Layout, april, outage, period, plant_of }
import ./calls { open_site, publish, restart, set_plant }
import ./proposals { announcement, correction, withdrawal }

with scenarios

test "a trader reads the capacity that published outages leave" {
  with_server(() => {
    (_, olga) = open_site()
    publish(olga, announcement(outage("W1", 2, 5)))

    reply = anonymous().get("/capacity?from=2027-04-01T02:00:00%2B02:00&to={april(4)}")
    expect reply.int_at("as_of_release") == 2
    expect reply.json_at("full") == json.encode([period(1, 4, 1000, 900)])
    expect reply.json_at("available")
      == json.encode([period(1, 2, 1000, 900), period(2, 4, 500, 700)])
    expect reply.json_at("unavailable") == json.encode([period(1, 2, 0, 0), period(2, 4, 500, 200)])

    expect anonymous().get("/capacity").is_time_near("full.1.to", 365 * day)
    expect anonymous().get("/capacity?from={april(4)}&to={april(4)}").status() == 400
  })
}

test "a superseded revision stays readable, and a linked one says what caused it" {
  with_server(() => {
    (_, olga) = open_site()
    trader = anonymous()
    publish(olga, announcement(outage("K1", 2, 5), "Überholung"))
    publish(olga, announcement(outage("K2", 4, 7)))
    publish(olga, withdrawal(1, 1))

    original = trader.get("/bulletins/1/revisions/1")
    expect original.text_at("wording") == "Überholung"
    expect original.json_at("losses") == json.encode([period(2, 5, 400, 0)])
    expect original.json_at("superseded_by") == `{"number":1,"revision":2}`
    expect trader.get("/bulletins/1").text_at("reason") == "withdrawn"

    linked = trader.get("/bulletins/2")
    expect linked.json_at("linked_to") == `{"bulletin":{"number":1,"revision":2}}`
    expect linked.text_at("published_at") == trader.get("/bulletins/1").text_at("published_at")
    expect not linked.contains("superseded_by")
    expect trader.get("/releases/4").json_at("revisions")
      == `[{"number":1,"revision":2},{"number":2,"revision":2}]`

    for path in [
      "/bulletins/3", "/bulletins/1/revisions/0", "/bulletins/1/revisions/3", "/releases/5",
    ] {
      expect trader.get(path).status() == 404
    }
  })
}

test "an old revision reads as it did, after new plants, a revision and a restart" {
  with_server(() => {
    (_, olga) = open_site()
    publish(olga, announcement(outage("K2", 2, 5), "Überholung"))
    original = anonymous().get("/bulletins/1/revisions/1").body
    release = anonymous().get("/releases/2").body

    wait(1h)
    for layout in [Layout.k2_as_dryer, :two_trains] {
      expect set_plant(olga, april(1), json.encode_deep(plant_of(layout))).status() == 201
    }

    publish(olga, correction(1, 1, outage("W1", 3, 9)))
    expect set_plant(olga, april(1), json.encode_deep(plant_of(:without_k2))).status() == 201
    restart()
    expect anonymous().get("/bulletins/1").int_at("revision") == 5
    expect anonymous().get("/bulletins/1/revisions/1").body
      == original.replace(`"outage"`, `"superseded_by":{"number":1,"revision":2},"outage"`)
    expect anonymous().get("/releases/2").body == release
  })
}

test "a trader pages through the bulletins for a span, and through the releases" {
  with_server(() => {
    (_, olga) = open_site()
    trader = anonymous()
    for first_day in [5, 1, 3] {
      publish(olga, announcement(outage("K1", first_day, first_day + 2)))
    }

    first = trader.get("/bulletins?limit=2")
    expect first.int_at("bulletins.size") == 2 and first.json_at("has_more") == "true"
    rest = trader.get("/bulletins?limit=1&after=2")
    expect rest.int_at("bulletins.0.number") == 3 and rest.json_at("has_more") == "false"
    between = trader.get("/bulletins?from={april(3)}&to={april(5)}")
    expect between.int_at("bulletins.size") == 1 and between.int_at("bulletins.0.number") == 3

    releases = trader.get("/releases?after=1&limit=2")
    expect releases.int_at("releases.0.release") == 2 and releases.int_at("releases.size") == 2
    expect releases.json_at("has_more") == "true"
    expect trader.get("/releases?after=3").json_at("has_more") == "false"
    expect trader.get("/releases?after=9").int_at("releases.size") == 0
  })
}

test "a list of bulletins with no end has those of the far future" {
  with_server(() => {
    (_, olga) = open_site()
    publish(olga, announcement(outage("K1", 2, 5)))
    publish(olga, announcement(outage("K1", 2, 5)).replace("2027-", "9999-"))
    expect anonymous().get("/bulletins").int_at("bulletins.size") == 2
    expect anonymous().get("/bulletins?from=0000-01-01T00:00:00Z").int_at("bulletins.size") == 2
    expect anonymous().get("/bulletins?from=9999-12-31T23:59:59Z").int_at("bulletins.size") == 0
  })
}
