// What a preview covers, and the short text by which an officer approves its figures.
import codec
import json { Json }
import sha256 { Sha256 }
import ./board { Board }
import ./bulletin { Revision, RevisionId }
import ./timeline { Span, Timeline, last_time, one_year }

// The time for which the preview of a release shows capacity. That's its own outages, and for a
// bundle, also those that they replace and a year of each change of plant. It's none if all that
// changes is the plant for the last time that there is.
pub fn previewed_span(board: Board, release: Int) -> Span? {
  is_bundle = board.release(release)?.cause is some(:bundle(_))
  var spans = plant_changes(board, release).map(from => Span { from, to: from + one_year })
  for id in board.revisions_in(release) {
    revision = stored(board, id)
    if revision.reason is :linked { continue }

    spans.push(revision.outage.span())
    if is_bundle and revision.reason is :revised {
      spans.push(stored(board, RevisionId { ..id, revision: id.revision - 1 }).outage.span())
    }
  }

  reach = timeline.covering(spans) else panic("a draft changes a bulletin or a plant")
  to = min(reach.to, last_time)
  if reach.from < to { Span { from: reach.from, to } } else { none }
}

fn plant_changes(board: Board, release: Int) -> List<Moment> {
  if board.release(release)?.cause is some(:bundle(cause)) { cause.plant_changes } else { [] }
}

// The draft's own revisions have no numbers here, since another release may take those that they
// had in the preview. Nor does any have its revision's number, or its release's.
data Figure is Json { linked_bulletin: Int?, losses: Timeline }

// A hash of the losses that a release gives, of which bulletins it links, and of the previewed full
// capacity if it changes a plant. It needs nothing to be stored, so a preview writes nothing, and
// an approval outlasts a restart.
pub fn digest(board: Board, release: Int) -> Text {
  var hash = Sha256()
  for id in board.revisions_in(release) {
    revision = stored(board, id)
    linked_bulletin = if revision.reason is :linked { some(id.number) } else { none }
    hash.add(json.encode(Figure { linked_bulletin, losses: revision.losses }))
  }

  if not plant_changes(board, release).is_empty() and previewed_span(board, release) is some(span) {
    hash.add(json.encode(board.full_capacity(span)))
  }

  codec.base64_url(hash.digest())
}

fn stored(board: Board, id: RevisionId) -> Revision {
  board.revision(id) else panic("a published revision is kept")
}
