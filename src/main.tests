// These tests run the real server on a simulated network, disk and clock.
import server/scenarios { Reply, TestClient, anonymous, as_user }
import ./samples { april, plant_json }

fn with_server(scene: fn()) {
  scenarios.run(main, settings: ["ADMIN_NAME=ada", "ADMIN_PASSWORD=ada password"], scene)
}

fn log_in(name: Str) -> TestClient {
  as_user(name)
    .with_login(anonymous().post("/login", "name={name}&password={name}+password", :form))
}

fn set_plant(officer: TestClient, from_day: Int, plant: Str = plant_json) -> Reply {
  officer.post("/plants", "\{\"from\":\"{april(from_day)}\",\"plant\":{plant}}")
}

test "a plant is refused if it's flawed, or comes from a stranger" with scenarios {
  with_server(() => {
    ada = log_in("ada")
    expect set_plant(anonymous(), 1).status() == 401
    expect set_plant(ada, 1, plant_json.replace("900", "0")).status() == 400

    misspelled = set_plant(ada, 1, plant_json.replace(`"D1", "rate"`, `"d1", "rate"`))
    expect misspelled.status() == 400 and misspelled.text_at("error") == "unlisted_unit"
    expect set_plant(ada, 1).status() == 204
  })
}
