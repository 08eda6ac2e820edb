// The 409s for what the board refuses to publish.
import error
import json { Json }
import server/http { Response }
import ./board { Rejection }

// An `error.Error` has no room for an item's place. It's also logged, so its message can't have
// text from outside, such as a unit's name.
data ErrorBody is Json { error: Text, message: Text, item: Int? = none }

pub fn rejected(rejection: Rejection) -> Response {
  match rejection {
    :single(refusal) => fail error.conflict("{refusal.message}", code: "{refusal}")
    :item(place, refusal) =>
      conflict(ErrorBody { error: refusal.name, message: "{refusal.message}", item: place })
    :unit_in_outage(refusal) => {
      (unit, number) = (refusal.unit, refusal.number)
      message = "that would take {unit} out of the plant during the outage in bulletin {number}"
      conflict(ErrorBody { error: "unit_in_outage", message })
    }
  }
}

fn conflict(body: ErrorBody) -> Response { http.json(409, json.encode(body)) }
