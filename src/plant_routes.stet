// The routes for describing the plant.
import error
import json { Json }
import time
import server/http { Created, Reply, Request, Response }
import server/verbs { Verbs }
import ./bodies
import ./bulletin { Signature }
import ./conflicts
import ./paging { Paging }
import ./plant { Era, deep_json }
import ./roles { DutyOfficer, Engineer }
import ./state { database, releasing }
import ./timeline { Time }
import ./turns
import ./views

// allow(mass-assignment): every field of a Plant is for the duty officer to set.
pub fn add_routes(edit router: http.Router<Text>) {
  router.read("GET /plants", list_plants)
  router.with(http.Options { ..releasing, max_body: bodies.large_limit }, group => {
    group.write("POST /plants", set_plant)
  })

  router.with(releasing, group => group.write("DELETE /plants/:from", take_back_plant))
}

data PlantPage is Json { plants: List<Era>, next: Text? }

fn list_plants(_: Engineer, request: Request, paging: Paging) -> Response {
  page = database.read(request, state => state.board.page_of_eras(paging.cursor, paging.limit))
  http.json(200, deep_json(PlantPage { plants: page.items, next: page.next }))
}

fn set_plant(officer: DutyOfficer, request: Request, new: Era) -> Response {
  if new.plant.flaw() is some(flaw) { fail error.bad_request("{flaw.message}", code: "{flaw}") }

  turns.as_release(() => database.write(request, officer.caller, (state, tx) => {
    signature = Signature { officer_id: tx.user_id, at: tx.now }
    release = state.board.change_plant(new.from, new.plant, signature) catch rejection {
      return conflicts.rejected(rejection)
    }

    Created(views.release(state.board, release)).respond()
  }))
}

// `from` is read here, since the library gives 404 for a path that doesn't fit its type.
fn take_back_plant(officer: DutyOfficer, request: Request, from: Str) -> Response {
  start = parse_time(from)
    else fail error.bad_request("`from` must be an RFC 3339 time, in the years 0 to 9999")
  turns.as_release(() => database.write(request, officer.caller, (state, tx) => {
    signature = Signature { officer_id: tx.user_id, at: tx.now }
    release = state.board.change_plant(start, none, signature) catch rejection {
      if rejection is :single(:unknown_plant) { fail error.not_found() }
      return conflicts.rejected(rejection)
    }

    http.json_of(200, views.release(state.board, release))
  }))
}

fn parse_time(text: Str) -> Time? { Time.of(try time.parse(text)) }
