// Helpers that call the server as its staff and traders would. Ada is its first admin.
import json
import server/scenarios { Reply, TestClient, anonymous, as_user, kill, start }
import ../board { Rejection }
import ../model { Action, Model }
import ../samples { april, plant_json, readme_plant, time_of }
import ../views { RevisionView }
import ./proposals { json_of }

pub fn restart() {
  kill()
  start([])
}

pub fn log_in(name: Str) -> TestClient {
  as_user(name)
    .with_login(anonymous().post("/login", "name={name}&password={name}+password", :form))
}

pub fn add_staff(admin: TestClient, name: Str, role: Str) -> Reply {
  person = json.object().put("name", name).put("password", "{name} password").put("role", role)
  admin.post("/staff", person.finish())
}

// The plant that a test begins with.
pub table Opening | plant: Str   | from: Moment {
  small           | plant_json   | april(1)
  readme          | readme_plant | time_of("2027-01-01T06:00:00+01:00")
}

// Publishes the plant as release 1, and returns an engineer and a duty officer.
pub fn open_site(opening: Opening = :small) -> (TestClient, TestClient) {
  ada = log_in("ada")
  _ = add_staff(ada, "emil", "engineer")
  _ = add_staff(ada, "olga", "duty_officer")
  olga = log_in("olga")
  expect set_plant(olga, opening.from, opening.plant).status() == 201
  (log_in("emil"), olga)
}

pub fn set_plant(officer: TestClient, from: Moment, plant: Str = plant_json) -> Reply {
  officer.post("/plants", "\{\"from\":\"{from}\",\"plant\":{plant}}")
}

pub fn take_back(officer: TestClient, from: Moment) -> Reply { officer.delete("/plants/{from}") }

pub fn draft(staff: TestClient, proposal: Str) -> Text {
  staff.post("/drafts", proposal).text_at("id")
}

pub fn rewrite_draft(staff: TestClient, id: Str, proposal: Str, version: Int = 1) -> Reply {
  staff.put("/drafts/{id}", "\{\"version\":{version},\"proposal\":{proposal}}")
}

pub fn preview_of(staff: TestClient, id: Str) -> Reply { staff.get("/drafts/{id}/preview") }

pub fn publish_draft(
  officer: TestClient,
  id: Str,
  version: Int = 1,
  figures: Str? = none,
) -> Reply {
  var approval = json.object().put("version", version)
  if figures is some(approved) { approval = approval.put("figures", approved) }
  officer.post("/drafts/{id}/publish", approval.finish())
}

pub fn approve(officer: TestClient, id: Str, preview: Reply) -> Reply {
  publish_draft(officer, id, preview.int_at("version"), preview.text_at("figures"))
}

pub fn publish(officer: TestClient, proposal: Str) {
  expect publish_draft(officer, draft(officer, proposal)).status() == 201
}

pub fn last_release() -> Int { anonymous().get("/releases").int_at("as_of_release") }

pub fn gas_day_of(date: Str) -> Reply { anonymous().get("/gas-days/{date}") }

pub fn current_bulletins() -> List<RevisionView> {
  revisions_at(anonymous().get("/bulletins"), "bulletins")
}

pub fn revisions_at(reply: Reply, path: Str) -> List<RevisionView> {
  json.decode<List<RevisionView>>(reply.json_at(path))
}

// An officer takes an action, through a draft unless it's a change of plant. So does the model.
pub fn take_action(officer: TestClient, edit model: Model, action: Action) {
  reply = match model.request(action) {
    :plant(era) => officer.post("/plants", json.encode_deep(era))
    :take_back(from) => officer.delete("/plants/{from}")
    :proposal(proposal) => {
      drafted = officer.post("/drafts", json_of(proposal))
      if drafted.status() == 201 { publish_draft(officer, drafted.text_at("id")) } else { drafted }
    }
  }

  if model.refusal(action) is some(refusal) {
    expect_refused(reply, refusal)
  } else {
    expect reply.status() == if action is :take_back(_) { 200 } else { 201 }
    expect reply.is_time_near("published_at", 0s)
    model.release(action, json.decode<Moment>(reply.json_at("published_at")))
  }
}

pub fn expect_refused(reply: Reply, rejection: Rejection) {
  match rejection {
    :single(:unknown_plant) => expect reply.status() == 404
    :single(refusal) => expect reply.status() == 409 and reply.text_at("error") == refusal.name
    :item(place, refusal) => {
      expect reply.status() == 409 and reply.text_at("error") == refusal.name
      expect reply.int_at("item") == place
    }
    :unit_in_outage(found) => {
      expect reply.status() == 409 and reply.text_at("error") == "unit_in_outage"
      expect reply.text_at("message").contains(found.unit)
      expect reply.text_at("message").ends_with("bulletin {found.number}")
    }
  }
}
