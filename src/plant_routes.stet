// The routes for describing the plant.
import error
import json { Json }
import server/http { Created, Reply, Request, Response }
import server/verbs { Verbs }
import ./plant { Plant }
import ./roles { DutyOfficer }
import ./state { database }
import ./views

// allow(mass-assignment): every field of a Plant is for the duty officer to set.
pub fn add_routes(edit router: http.Router<Text>) { router.write("POST /plants", set_plant) }

data NewPlant is Json { from: Moment, plant: Plant }

fn set_plant(officer: DutyOfficer, request: Request, new: NewPlant) -> Response {
  if new.plant.flaw() is some(flaw) { fail error.bad_request("{flaw.message}", code: "{flaw}") }

  database.write(request, officer.caller, (state, tx) => {
    release = state.board.set_plant(new.from, new.plant, tx)
    Created(views.release(state.board, release)).respond()
  })
}
