// The staff's routes for drafting.
part proofs/secrecy

import error
import json { Json }
import server/http { Created, Reply, Request, Response }
import server/verbs { Verbs }
import ./board { Board, Rejection }
import ./bodies
import ./bulletin { Proposal, Signature }
import ./conflicts
import ./drafts { Draft }
import ./figures
import ./paging { Paging }
import ./plant { deep_json }
import ./roles { DutyOfficer, Engineer }
import ./state { State, database, releasing }
import ./turns
import ./views

pub fn add_routes(edit router: http.Router<Text>) {
  // Writing, discarding and reading drafts leave the board alone. A preview only has a copy of it.
  claim never uses Board.publish except [preview, publish]

  router.with(releasing, group => {
    group.read("GET /drafts", list)
    group.read("GET /drafts/:id", show)
    group.write("DELETE /drafts/:id", discard)
    group.read("GET /drafts/:id/preview", preview)
    group.write("POST /drafts/:id/publish", publish)
  })

  router.with(http.Options { ..releasing, max_body: bodies.large_limit }, group => {
    group.write("POST /drafts", create)
    group.write("PUT /drafts/:id", rewrite)
  })
}

data DraftView is Json { id: Text, version: Int, proposal: Proposal }

fn view_of(id: Str, draft: Draft) -> DraftView {
  DraftView { id, version: draft.version, proposal: draft.proposal }
}

fn draft_reply(status: u16, id: Str, draft: Draft) -> Response {
  http.json(status, deep_json(view_of(id, draft)))
}

data DraftPage is Json { drafts: List<DraftView>, next: Text? }

fn list(staff: Engineer, request: Request, paging: Paging) -> Response {
  database.read(request, state => {
    page = state.drafts.page(staff, paging.cursor, paging.limit)
    drafts = page.items.map(((id, draft)) => view_of(id, draft))
    http.json(200, deep_json(DraftPage { drafts, next: page.next }))
  })
}

fn show(staff: Engineer, request: Request, id: Str) -> Response {
  database.read(request, state => draft_reply(200, id, state.drafts.get(staff, id)))
}

// Just enough of a body to tell whether it's a bundle, even if the rest is wrong.
data Heading is Json { action: Text }
data RewriteHeading is Json { proposal: Heading }

fn create(
  staff: Engineer,
  request: Request,
  body: http.Body,
  sent: http.Later<Proposal>,
) -> Response {
  // allow(mass-assignment): every field of a Proposal is for its author to set.
  proposal = read_within_limit(body, sent, text => json.try_decode<Heading>(text))
  save(staff, request, proposal, :new)
}

data Rewrite is Json { version: Int, proposal: Proposal }

fn rewrite(
  staff: Engineer,
  request: Request,
  id: Str,
  body: http.Body,
  sent: http.Later<Rewrite>,
) -> Response {
  // allow(mass-assignment): every field of a Proposal is for its author to set.
  new = read_within_limit(body, sent, text => json.try_decode<RewriteHeading>(text)?.proposal)
  save(staff, request, new.proposal, :existing(id, new.version))
}

// The two routes let in a large body, but only a bundle may be one.
fn read_within_limit<T: http.Input>(
  body: http.Body,
  sent: http.Later<T>,
  heading_of: fn(Str) -> Heading?,
) -> T {
  if body.bytes.size > bodies.usual_limit
      and not (body.bytes.utf8() is some(text) and heading_of(text)?.action == some("bundle")) {
    fail error.new(413, "the request is too large", code: "too_large")
  }

  sent.read()
}

// The draft that a proposal is saved as. An existing one has the version that its author read.
type Target = new | existing(id: Text, version: Int)

// Refuses a flawed plant first, then a draft that's missing or has changed, then what the board
// would refuse, and last a proposal that there's no room for.
fn save(staff: Engineer, request: Request, proposal: Proposal, target: Target) -> Response {
  check_plants(proposal)
  turns.between_releases(() => database.write(request, staff, (state, tx) => {
    if target is :existing(id, version) { state.drafts.check_version(staff, id, version) }

    // This only spares the author a surprise. Publishing checks again, as the board may change.
    state.board.check(proposal) catch rejection { return conflicts.rejected(rejection) }

    match target {
      :new => {
        id = tx.new_id()
        state.drafts.add(staff, id, proposal)
        draft_reply(201, id, state.drafts.get(staff, id))
      }
      :existing(id, version) => {
        state.drafts.rewrite(staff, id, version, proposal)
        draft_reply(200, id, state.drafts.get(staff, id))
      }
    }
  }))
}

fn check_plants(proposal: Proposal) {
  :bundle(bundle) = proposal else return
  for index, item in bundle.items {
    if item is :set_plant(era) and era.plant.flaw() is some(flaw) {
      fail error.bad_request("item {index + 1}: {flaw.message}", code: "{flaw}")
    }
  }
}

fn discard(staff: Engineer, request: Request, id: Str) -> Response {
  turns.between_releases(() => database.write(request, staff, (state, _) => {
    state.drafts.discard(staff, id)
    http.empty(204)
  }))
}

fn preview(staff: Engineer, request: Request, id: Str) -> Response {
  signature = Signature { officer_id: staff.id, at: Clock.now() }
  shown = database.read(request, state => {
    draft = state.drafts.get(staff, id)
    (after, release) = dry_run(state.board, draft.proposal, signature)
    figures.preview(state.board, after, release, draft)
  }) catch Rejection(rejection) {
    return conflicts.rejected(rejection)
  }

  http.json_of(200, shown)
}

// Publishes on a copy of the board, and returns the copy and its new release. A preview drops the
// copy, and publishing keeps it unless its figures aren't the approved ones.
fn dry_run(board: Board, proposal: Proposal, signature: Signature) -> (Board, Int) {
  var after = copy board
  release = after.publish(proposal, signature)
  (after, release)
}

data Approval { version: Int, figures: Text? }

// A null is likelier to be a client's slip than a choice to publish unseen figures.
Approval is Json { null_is_none = false }

fn publish(officer: DutyOfficer, request: Request, id: Str, approval: Approval) -> Response {
  turns.as_release(() => database.write(request, officer.caller, (state, tx) => {
    signature = Signature { officer_id: tx.user_id, at: tx.now }
    release = publish_draft(
      edit state,
      officer,
      id,
      approval,
      signature,
    ) catch Rejection(rejection) {
      return conflicts.rejected(rejection)
    }

    Created(views.release(state.board, release)).respond()
  }))
}

fn publish_draft(
  edit state: State,
  officer: DutyOfficer,
  id: Str,
  approval: Approval,
  signature: Signature,
) -> Int {
  claim if fails { identical(state.board, old state.board) }
  claim if succeeds and approval.figures is some(approved) {
    figures.digest(old state.board, state.board, result) == approved
  }

  proposal = state.drafts.take_to_publish(officer, id, approval.version)
  (after, release) = dry_run(state.board, proposal, signature)
  if approval.figures is some(approved)
      and approved != figures.digest(state.board, after, release) {
    fail error.conflict("the figures have changed since that preview", code: "figures_changed")
  }

  state.board = after
  release
}
