// Posting a plant and taking one back, by their own routes.
import json
import server/scenarios { anonymous }
import ../board { UnitInOutage }
import ../main { with_server }
import ../plant { Era }
import ../samples {
  april, day_of, outage, period, plant_json, readme_plant, readme_plant_with_k2, small_plant,
  time_of,
}
import ./calls { expect_refused, log_in, open_site, publish, restart, set_plant, take_back }
import ./proposals { announcement, withdrawal }

with scenarios

test "a plant is refused if it's flawed, or comes from a stranger" {
  with_server(() => {
    ada = log_in("ada")
    expect set_plant(anonymous(), april(1)).status() == 401
    expect set_plant(ada, april(1), plant_json.replace("900", "0")).status() == 400

    misspelled = set_plant(ada, april(1), plant_json.replace(`"D1", "rate"`, `"d1", "rate"`))
    expect misspelled.status() == 400 and misspelled.text_at("error") == "unlisted_unit"
    expect set_plant(ada, april(1)).status() == 201
    expect ada.get("/plants").json_at("plants")
      == json.encode_deep([Era { from: april(1), plant: small_plant() }])
  })
}

test "a plant from long ago revises today's bulletins" {
  with_server(() => {
    ada = log_in("ada")
    long_ago = april(-40 * 365)
    _ = set_plant(ada, long_ago)
    publish(ada, announcement(outage("D1", 2, 5)))

    release = set_plant(ada, long_ago, plant_json.replace("900", "1200"))
    expect release.json_at("revisions") == `[{"number":1,"revision":2}]`
    expect anonymous().get("/bulletins/1").json_at("losses") == json.encode([period(2, 5, 0, 1200)])
  })
}

test "a plant with a mistyped date is taken back, and the one before it lasts" {
  with_server(() => {
    (_, olga) = open_site(:readme)
    trader = anonymous()
    (mistyped, meant) = (time_of("2028-06-01T00:00:00Z"), time_of("2027-09-01T00:00:00Z"))
    expect set_plant(olga, mistyped, readme_plant_with_k2(300_000)).status() == 201
    expect set_plant(olga, meant, readme_plant_with_k2(350_000)).status() == 201
    (july, august) = (day_of("2028-07-01"), day_of("2028-08-01"))
    publish(olga, announcement(outage("K2", july, july + 7)))
    second_release = trader.get("/releases/2").body
    expect trader.get("/bulletins/1").int_at("losses.0.injection") == 300_000

    release = olga.delete("/plants/2028-06-01T02:00:00+02:00")
    expect release.status() == 200 and release.int_at("release") == 5
    expect release.json_at("cause") == `{"plant_change":"2028-06-01T00:00:00.000Z"}`
    expect release.json_at("revisions") == `[{"number":1,"revision":2}]`
    expect trader.get("/bulletins/1").text_at("reason") == "linked"
    expect trader.get("/bulletins/1").int_at("losses.0.injection") == 350_000
    expect trader.get("/capacity?from={april(july)}&to={april(august)}").json_at("full")
      == json.encode([period(july, august, 950_000, 900_000)])

    expect trader.get("/bulletins/1/revisions/1").int_at("losses.0.injection") == 300_000
    expect trader.get("/releases/2").body == second_release
    expect olga.delete("/plants/2028-06-01T02:00:00+02:00").status() == 404
  })
}

test "only an officer takes a plant back, and not while a unit that it added is out" {
  with_server(() => {
    (emil, olga) = open_site(:readme)
    (listed, rated) =
      (`{"name": "K2", "kind": "compressor"}`, `{"unit": {"name": "K2", "rate": 600000}}`)
    with_k3 = readme_plant
      .replace(listed, "{listed}, {listed.replace("K2", "K3")}")
      .replace(rated, "{rated}, {rated.replace("K2", "K3")}")
    (may, june) = (time_of("2027-05-01T00:00:00Z"), day_of("2027-06-01"))
    expect set_plant(olga, may, with_k3).status() == 201
    publish(olga, announcement(outage("K3", june, june + 7)))

    expect take_back(emil, may).status() == 403
    expect_refused(take_back(olga, may), :unit_in_outage(UnitInOutage { number: 1, unit: "K3" }))
    publish(olga, withdrawal(1, 1))
    expect take_back(olga, may).status() == 200
  })
}

test "a plant is taken back by its exact time, however that's written" {
  with_server(() => {
    (_, olga) = open_site()
    for text in [
      "soon", "2027-04-01", "2027-04-01T00:00:00", "2027-04-31T00:00:00Z",
      "9999-12-31T23:59:59-05:00",
    ] {
      expect olga.delete("/plants/{text}").status() == 400
    }

    for text in [
      "2027-04-01T00:00:00.000001Z", "2027-04-01T00:00:00+02:00", "0000-01-01T00:00:00Z",
    ] {
      expect olga.delete("/plants/{text}").status() == 404
    }

    from = each("2027-03-31T19:00:00-05:00", "2027-04-01T02%3A00%3A00.000%2B02%3A00")
    expect olga.delete("/plants/{from}").int_at("release") == 2
  })
}

test "once the first plant is taken back, there's no capacity until the next" {
  with_server(() => {
    (_, olga) = open_site()
    _ = set_plant(olga, april(5))
    expect take_back(olga, april(1)).status() == 200
    restart()
    expect olga.get("/plants").int_at("plants.size") == 1
    expect anonymous().get("/capacity?from={april(1)}&to={april(9)}").json_at("full")
      == json.encode([period(1, 5, 0, 0), period(5, 9, 1000, 900)])
  })
}
