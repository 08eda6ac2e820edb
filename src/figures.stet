// What a preview shows, and the short text by which an officer approves its figures. Both come from
// the board before and after a release, and use the same functions to find its revisions, its
// changes of plant and its span. So the text covers the figures that the officer is shown.
import codec
import json { Json }
import sha256 { Sha256 }
import ./board { Board }
import ./bulletin { Proposal, Revision, RevisionId }
import ./drafts { Draft }
import ./plant { deep_json }
import ./timeline { Span, Timeline, last_time, one_year }
import ./views { CapacityView, RevisionView }

pub data Preview is Json {
  version: Int,
  figures: Text,
  revisions: List<RevisionView>,
  capacity: CapacityView,
  plant_changes: List<PlantChange>?,  // Only a bundle has these.
}

pub fn preview(before: Board, after: Board, release: Int, draft: Draft) -> Preview {
  Preview {
    version: draft.version,
    figures: digest(before, after, release),
    revisions: after.revisions_in(release).map(id => views.revision(after, id)),
    capacity: previewed_span(after, release).map(span => views.capacity_during(after, span))
      else CapacityView { full: [], available: [], unavailable: [] },
    plant_changes: in_order_of_items(plant_changes(before, after, release), draft.proposal),
  }
}

// The draft's own revisions have no numbers here, since another release may take those that they
// had in the preview. Nor does any have its revision's number, or its release's.
data Figure is Json { linked_bulletin: Int?, losses: Timeline }

// A hash of the losses that a release gives, and of which bulletins it links. If it changes plants,
// that also covers each change, the plant that it replaces and the previewed full capacity. It
// needs nothing to be stored, so a preview writes nothing, and an approval outlasts a restart.
pub fn digest(before: Board, after: Board, release: Int) -> Text {
  var hash = Sha256()
  for id in after.revisions_in(release) {
    revision = stored(after, id)
    linked_bulletin = if revision.reason is :linked { some(id.number) } else { none }
    hash.add(json.encode(Figure { linked_bulletin, losses: revision.losses }))
  }

  changes = plant_changes(before, after, release)
  for change in changes {
    hash.add(json.encode(change))
    if before.plant_from(change.from) is some(replaced) { hash.add(deep_json(replaced)) }
  }

  if not changes.is_empty() and previewed_span(after, release) is some(span) {
    hash.add(json.encode(after.full_capacity(span)))
  }

  codec.base64_url(hash.digest())
}

// What a preview shows of a plant item. `until` is when the next plant begins after the release.
pub data PlantChange is Json { from: Moment, until: Moment?, replaces: Bool }

// A bundle's changes of plant, in order of time.
fn plant_changes(before: Board, after: Board, release: Int) -> List<PlantChange> {
  plant_starts(after, release).map(from => PlantChange {
    from,
    until: after.next_plant_start(from),
    replaces: before.plant_from(from) is not none,
  })
}

// The officer sees the changes in the bundle's own order, which makes no difference to the hash.
fn in_order_of_items(changes: [PlantChange], proposal: Proposal) -> List<PlantChange>? {
  :bundle(bundle) = proposal else return none
  starts = bundle.items.filter_map(item => item.plant_change())
  starts.map(from => changes.first_where(it => it.from == from) else panic("it's in the release"))
}

// The time for which the preview of a release shows capacity. That's its own outages, and for a
// bundle, also those that they replace and a year of each change of plant. It's none if all that
// changes is the plant for the last time that there is.
fn previewed_span(board: Board, release: Int) -> Span? {
  is_bundle = board.release(release)?.cause is some(:bundle(_))
  var spans = plant_starts(board, release).map(from => Span { from, to: from + one_year })
  for id in board.revisions_in(release) {
    revision = stored(board, id)
    if revision.reason is :linked { continue }

    spans.push(revision.outage.span())
    if is_bundle and revision.reason is :revised {
      spans.push(stored(board, RevisionId { ..id, revision: id.revision - 1 }).outage.span())
    }
  }

  reach = timeline.covering(spans) else panic("a draft changes a bulletin or a plant")
  to = min(reach.to, last_time)
  if reach.from < to { Span { from: reach.from, to } } else { none }
}

fn plant_starts(board: Board, release: Int) -> List<Moment> {
  if board.release(release)?.cause is some(:bundle(cause)) { cause.plant_changes } else { [] }
}

fn stored(board: Board, id: RevisionId) -> Revision {
  board.revision(id) else panic("a published revision is kept")
}
