// These tests run the real server on a simulated network, disk and clock.
import json
import server/scenarios { Reply, TestClient, anonymous, as_user }
import ./samples { april, plant_json }

fn with_server(scene: fn()) {
  scenarios.run(main, settings: ["ADMIN_NAME=ada", "ADMIN_PASSWORD=ada password"], scene)
}

fn log_in(name: Str) -> TestClient {
  as_user(name)
    .with_login(anonymous().post("/login", "name={name}&password={name}+password", :form))
}

fn set_plant(officer: TestClient, from_day: Int, plant: Str = plant_json) -> Reply {
  officer.post("/plants", "\{\"from\":\"{april(from_day)}\",\"plant\":{plant}}")
}

test "a plant is refused if it's flawed, or comes from a stranger" with scenarios {
  with_server(() => {
    ada = log_in("ada")
    expect set_plant(anonymous(), 1).status() == 401
    expect set_plant(ada, 1, plant_json.replace("900", "0")).status() == 400

    misspelled = set_plant(ada, 1, plant_json.replace(`"D1", "rate"`, `"d1", "rate"`))
    expect misspelled.status() == 400 and misspelled.text_at("error") == "unlisted_unit"
    expect set_plant(ada, 1).status() == 204
  })
}

fn add_staff(admin: TestClient, name: Str, role: Str) -> Reply {
  person = json.object().put("name", name).put("password", "{name} password").put("role", role)
  admin.post("/staff", person.finish())
}

test "an admin adds, promotes and dismisses staff" with scenarios {
  with_server(() => {
    ada = log_in("ada")
    id = add_staff(ada, "emil", "engineer").text_at("id")
    expect add_staff(ada, "emil", "admin").status() == 409

    emil = log_in("emil")
    expect set_plant(emil, 1).status() == 403
    expect ada.put("/staff/{id}/role", `{"role":"duty_officer"}`).status() == 204
    expect set_plant(emil, 1).status() == 204
    expect add_staff(emil, "eve", "engineer").status() == 403
    expect ada.get("/staff").int_at("staff.size") == 2

    expect ada.delete("/staff/{id}").status() == 204
    expect set_plant(emil, 1).status() == 401

    staff = ada.get("/staff")
    expect staff.int_at("staff.size") == 1 and staff.text_at("staff.0.role") == "admin"
    expect ada.delete("/staff/{staff.text_at("staff.0.id")}").status() == 403
    expect ada.delete("/staff/nobody").status() == 404
  })
}

test "a new password ends the old sessions" with scenarios {
  with_server(() => {
    ada = log_in("ada")
    changed = ada.post("/password", `{"old_password":"ada password","password":"a better one"}`)
    expect ada.get("/staff").status() == 401
    expect as_user("ada").with_login(changed).get("/staff").status() == 200
  })
}
