// Runs the real server on a simulated network, disk and clock. The tests that do so are in scenes/,
// with a file for each subject. The one here searches all the routes at once.
import server/access_test { Customer }
import server/request_search
import server/scenarios
import ./samples { april, outage, plant_json }
import ./scenes/calls {
  add_staff, draft, log_in, preview_of, publish, publish_draft, rewrite_draft, set_plant, take_back,
}
import ./scenes/proposals {
  announcement, bundle, correction, plant_item, take_back_item, withdrawal,
}

pub fn with_server(scene: fn()) {
  scenarios.run(main, settings: ["ADMIN_NAME=ada", "ADMIN_PASSWORD=ada password"], scene)
}

// Sends a working request to each route, for the search to start from.
fn set_up_staff(name: Str) -> Customer {
  ada = log_in("ada")
  _ = add_staff(ada, name, "duty_officer")
  spare = add_staff(ada, "{name}2", "duty_officer").text_at("id")
  _ = ada.put("/staff/{spare}/role", `{"role":"engineer"}`)
  officer = log_in(name)
  for from_day in [1, 3, 6] { _ = set_plant(officer, april(from_day)) }
  _ = take_back(officer, april(6))

  first = publish_draft(officer, draft(officer, announcement(outage("K1", 2, 5))))
  number = first.int_at("revisions.0.number")
  publish(officer, announcement(outage("K2", 4, 7)))
  id = draft(officer, withdrawal(number, 1))
  _ = rewrite_draft(officer, id, correction(number, 1, outage("W1", 1, 9)))
  items = [
    plant_item(april(8), plant_json),
    take_back_item(april(3)),
    announcement(outage("D1", 2, 9)),
  ]
  _ = preview_of(officer, draft(officer, bundle(items + [withdrawal(number, 1)])))
  Customer { people: [officer, log_in("{name}2"), ada] }
}

test "no sequence of requests breaks a rule or causes a panic" (seed: request_search.Seed)
    with scenarios {
  set_time_limit(120s)
  request_search.run(with_server, seed, set_up_staff)
}
