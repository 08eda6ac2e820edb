// The staff's routes for drafting.
part proofs/secrecy

import error
import json { Json }
import server/http { Created, Reply, Request, Response }
import server/verbs { Verbs }
import ./board { Board, Rejection }
import ./bulletin { Proposal, Signature }
import ./conflicts
import ./drafts { Draft }
import ./figures
import ./paging { Paging }
import ./roles { DutyOfficer, Engineer }
import ./state { State, database, releasing }
import ./views { CapacityView, RevisionView }

// allow(mass-assignment): every field of a Proposal is for its author to set.
pub fn add_routes(edit router: http.Router<Text>) {
  // Writing, discarding and reading drafts leave the board alone. A preview only has a copy of it.
  claim never uses Board.publish except [preview, publish]

  router.read("GET /drafts", list)
  router.write("POST /drafts", create)
  router.read("GET /drafts/:id", show)
  router.write("PUT /drafts/:id", rewrite)
  router.write("DELETE /drafts/:id", discard)
  router.with(releasing, group => {
    group.read("GET /drafts/:id/preview", preview)
    group.write("POST /drafts/:id/publish", publish)
  })
}

data DraftView is Json { id: Text, version: Int, proposal: Proposal }

fn view_of(id: Str, draft: Draft) -> DraftView {
  DraftView { id, version: draft.version, proposal: draft.proposal }
}

// A bundle may hold plants, whose type puts no limit on their depth.
fn deep_json<T: Json>(status: u16, value: T) -> Response {
  http.json(status, json.encode_deep(value) catch _ { panic("a plant that's too deep is refused") })
}

data DraftPage is Json { drafts: List<DraftView>, next: Text? }

fn list(staff: Engineer, request: Request, paging: Paging) -> Response {
  database.read(request, state => {
    page = state.drafts.page(staff, paging.cursor, paging.limit)
    drafts = page.items.map(((id, draft)) => view_of(id, draft))
    deep_json(200, DraftPage { drafts, next: page.next })
  })
}

fn show(staff: Engineer, request: Request, id: Str) -> Response {
  database.read(request, state => deep_json(200, view_of(id, state.drafts.get(staff, id))))
}

fn check_plants(proposal: Proposal) {
  :bundle(bundle) = proposal else return
  for index, item in bundle.items {
    if item is :set_plant(era) and era.plant.flaw() is some(flaw) {
      fail error.bad_request("item {index + 1}: {flaw.message}", code: "{flaw}")
    }
  }
}

fn create(staff: Engineer, request: Request, proposal: Proposal) -> Response {
  check_plants(proposal)
  database.write(request, staff, (state, tx) => {
    // This only spares the author a surprise. Publishing checks again, as the board may change.
    state.board.check(proposal) catch rejection { return conflicts.rejected(rejection) }
    id = tx.new_id()
    state.drafts.add(staff, id, proposal)
    deep_json(201, view_of(id, state.drafts.get(staff, id)))
  })
}

data Rewrite is Json { version: Int, proposal: Proposal }

fn rewrite(staff: Engineer, request: Request, id: Str, new: Rewrite) -> Response {
  check_plants(new.proposal)
  database.write(request, staff, (state, _) => {
    state.drafts.rewrite(staff, id, new.version, new.proposal)
    state.board.check(new.proposal) catch rejection { return conflicts.rejected(rejection) }
    deep_json(200, view_of(id, state.drafts.get(staff, id)))
  })
}

fn discard(staff: Engineer, request: Request, id: Str) -> Response {
  database.write(request, staff, (state, _) => {
    state.drafts.discard(staff, id)
    http.empty(204)
  })
}

data Preview is Json {
  version: Int,
  figures: Text,
  revisions: List<RevisionView>,
  capacity: CapacityView,
}

// Publishes the draft on a copy of the board, which is then dropped.
fn preview(staff: Engineer, request: Request, id: Str) -> Response {
  signature = Signature { officer_id: staff.id, at: Clock.now() }
  shown = database.read(request, state => {
    draft = state.drafts.get(staff, id)
    var board = copy state.board

    // allow(lost-edit): this is a dry run.
    release = board.publish(draft.proposal, signature)

    revisions = board.revisions_in(release).map(each_id => views.revision(board, each_id))
    capacity = figures.previewed_span(board, release)
        .map(span => views.capacity_during(board, span))
      else CapacityView { full: [], available: [], unavailable: [] }
    Preview { version: draft.version, figures: figures.digest(board, release), revisions, capacity }
  }) catch Rejection(rejection) {
    return conflicts.rejected(rejection)
  }

  http.json_of(200, shown)
}

data Approval { version: Int, figures: Text? }

// A null is likelier to be a client's slip than a choice to publish unseen figures.
Approval is Json { null_is_none = false }

fn publish(officer: DutyOfficer, request: Request, id: Str, approval: Approval) -> Response {
  database.write(request, officer.caller, (state, tx) => {
    signature = Signature { officer_id: tx.user_id, at: tx.now }
    release = publish_draft(
      edit state,
      officer,
      id,
      approval,
      signature,
    ) catch Rejection(rejection) {
      return conflicts.rejected(rejection)
    }

    Created(views.release(state.board, release)).respond()
  })
}

fn publish_draft(
  edit state: State,
  officer: DutyOfficer,
  id: Str,
  approval: Approval,
  signature: Signature,
) -> Int {
  claim if fails { identical(state.board, old state.board) }
  claim if succeeds and approval.figures is some(approved) {
    figures.digest(state.board, result) == approved
  }

  proposal = state.drafts.take_to_publish(officer, id, approval.version)
  var board = copy state.board
  release = board.publish(proposal, signature)
  if approval.figures is some(approved) and approved != figures.digest(board, release) {
    fail error.conflict("the figures have changed since that preview", code: "figures_changed")
  }

  state.board = board
  release
}
