// The staff's accounts, and which routes each role may use.
import server/scenarios { anonymous, as_user }
import ../main { with_server }
import ../samples { april }
import ./calls { add_staff, log_in, open_site, set_plant }

with scenarios

test "an admin adds, promotes and dismisses staff" {
  with_server(() => {
    ada = log_in("ada")
    id = add_staff(ada, "emil", "engineer").text_at("id")
    expect add_staff(ada, "emil", "admin").status() == 409

    emil = log_in("emil")
    expect set_plant(emil, april(1)).status() == 403
    expect ada.put("/staff/{id}/role", `{"role":"duty_officer"}`).status() == 204
    expect set_plant(emil, april(1)).status() == 201
    expect add_staff(emil, "eve", "engineer").status() == 403
    expect ada.get("/staff").int_at("staff.size") == 2

    expect ada.delete("/staff/{id}").status() == 204
    expect set_plant(emil, april(1)).status() == 401
    expect add_staff(ada, "emil", "engineer").status() == 409

    staff = ada.get("/staff")
    expect staff.int_at("staff.size") == 1 and staff.text_at("staff.0.role") == "admin"
    expect ada.delete("/staff/{staff.text_at("staff.0.id")}").status() == 403
    expect ada.delete("/staff/nobody").status() == 404
  })
}

test "an admin can't set their own role" {
  with_server(() => {
    ada = log_in("ada")
    id = ada.get("/staff").text_at("staff.0.id")
    refused = ada.put("/staff/{id}/role", `{"role":"engineer"}`)
    expect refused.status() == 403 and refused.text_at("error") == "own_account"
  })
}

test "a new password ends the old sessions" {
  with_server(() => {
    ada = log_in("ada")
    changed = ada.post("/password", `{"old_password":"ada password","password":"a better one"}`)
    expect ada.get("/staff").status() == 401
    expect as_user("ada").with_login(changed).get("/staff").status() == 200
  })
}

test "signing out ends just that session" {
  with_server(() => {
    (first, _) = open_site(:readme)
    second = log_in("emil")
    expect first.post("/logout", "").status() == 204
    expect first.get("/drafts").status() == 401
    expect second.get("/drafts").status() == 200
  })
}

test "every route refuses the callers that it isn't for" {
  with_server(() => {
    (emil, olga) = open_site()
    for (method, pattern) in scenarios.served_routes() {
      route = "{method} {pattern}"
      is_public = [
        "GET /capacity", "GET /gas-days", "GET /bulletins", "GET /releases", "GET /healthz",
        "POST /login",
      ].any(start => route.starts_with(start))
      path = pattern.replace(":id", "1").replace(":number", "1").replace(":revision", "1")
      expect (anonymous().call(method, path, "").status() == 401) == not is_public
      if route == "POST /logout" { continue }

      for_admin = pattern.starts_with("/staff")
      for_officer = ["POST /plants", "DELETE /plants/:from", "POST /drafts/:id/publish"].has(route)
      expect (emil.call(method, path, "").status() == 403) == (for_admin or for_officer)
      expect (olga.call(method, path, "").status() == 403) == for_admin
    }
  })
}
