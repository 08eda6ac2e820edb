// The routes that traders read. Each reply is worked out from the board at one moment, so it has
// all of a release or none of it. `as_of_release` lets a trader tell that two replies belong
// together.
import error
import format { Flat }
import json { Json }
import server/http { Anyone, Request }
import server/saved_state
import server/verbs { Verbs }
import ./bulletin { RevisionId }
import ./gas_day
import ./paging { PageSize }
import ./state { read_board }
import ./timeline { Span, Time, one_year }
import ./views { BulletinPage, CapacityView, GasDayView, ReleaseView, RevisionView }

pub fn add_routes(edit router: http.Router<Text>) {
  // So no reply, and no refusal, can depend on a draft.
  claim never uses saved_state.Store except [read_board]

  router.read("GET /capacity", show_capacity)
  router.read("GET /gas-days/:date", show_gas_day)
  router.read("GET /bulletins", list_bulletins)
  router.read("GET /bulletins/:number", show_bulletin)
  router.read("GET /bulletins/:number/revisions/:revision", show_revision)
  router.read("GET /releases", list_releases)
  router.read("GET /releases/:number", show_release)
}

data CapacityQuery is http.Query { from: Time?, to: Time? }
data CapacityReply is Json { as_of_release: Int, capacity: Flat<CapacityView> }

fn show_capacity(_: Anyone, request: Request, query: CapacityQuery) -> CapacityReply {
  from = query.from else Clock.now()
  span = checked_span(from, query.to else min(from + one_year, timeline.last_time))
  read_board(request, board => CapacityReply {
    as_of_release: board.last_release(),
    capacity: Flat(views.capacity_during(board, span)),
  })
}

fn checked_span(from: Moment, to: Moment) -> Span {
  if to <= from {
    fail error.bad_request("`to` must be after `from`", code: "empty_span")
  }

  Span { from, to }
}

// The date is taken as text, since a path that doesn't fit its type would get 404.
fn show_gas_day(_: Anyone, request: Request, date: Str) -> GasDayView {
  day = gas_day.parse(date) else fail error.bad_request(
    "the date must be YYYY-MM-DD, in the years 2000 to 2999",
    code: "bad_date",
  )
  read_board(request, board => views.energy_on(board, day))
}

data BulletinQuery is http.Query { from: Time?, to: Time?, after: Size = 0, limit: PageSize = 50 }

fn list_bulletins(_: Anyone, request: Request, query: BulletinQuery) -> BulletinPage {
  from = query.from else Clock.now()
  span = if query.to is some(to) { checked_span(from, to) } else { timeline.onward(from) }
  read_board(request, board => views.bulletins_during(board, span, query.after, query.limit))
}

fn show_bulletin(_: Anyone, request: Request, number: Int) -> RevisionView {
  read_board(request, board => views.bulletin(board, number))
}

fn show_revision(_: Anyone, request: Request, number: Int, revision: Int) -> RevisionView {
  read_board(request, board => views.revision(board, RevisionId { number, revision }))
}

data ReleaseQuery is http.Query { after: Size = 0, limit: PageSize = 50 }
data ReleasePage is Json { as_of_release: Int, releases: List<ReleaseView>, has_more: Bool }

fn list_releases(_: Anyone, request: Request, query: ReleaseQuery) -> ReleasePage {
  read_board(request, board => {
    as_of_release = board.last_release()
    last = min(query.after + query.limit, as_of_release)
    var releases = List<ReleaseView>()
    for number in query.after + 1..=last { releases.push(views.release(board, number)) }
    ReleasePage { as_of_release, releases, has_more: last < as_of_release }
  })
}

fn show_release(_: Anyone, request: Request, number: Int) -> ReleaseView {
  read_board(request, board => views.release(board, number))
}
