// What a preview covers, and the short text by which an officer approves its figures.
import codec
import json { Json }
import sha256 { Sha256 }
import ./board { Board }
import ./bulletin { Revision, RevisionId }
import ./plant { deep_json }
import ./timeline { Span, Timeline, last_time, one_year }

// The time for which the preview of a release shows capacity. That's its own outages, and for a
// bundle, also those that they replace and a year of each change of plant. It's none if all that
// changes is the plant for the last time that there is.
pub fn previewed_span(board: Board, release: Int) -> Span? {
  is_bundle = board.release(release)?.cause is some(:bundle(_))
  var spans = plant_starts(board, release).map(from => Span { from, to: from + one_year })
  for id in board.revisions_in(release) {
    revision = stored(board, id)
    if revision.reason is :linked { continue }

    spans.push(revision.outage.span())
    if is_bundle and revision.reason is :revised {
      spans.push(stored(board, RevisionId { ..id, revision: id.revision - 1 }).outage.span())
    }
  }

  reach = timeline.covering(spans) else panic("a draft changes a bulletin or a plant")
  to = min(reach.to, last_time)
  if reach.from < to { Span { from: reach.from, to } } else { none }
}

fn plant_starts(board: Board, release: Int) -> List<Moment> {
  if board.release(release)?.cause is some(:bundle(cause)) { cause.plant_changes } else { [] }
}

// What a preview shows of a plant item. `until` is when the next plant begins after the release.
pub data PlantChange is Json { from: Moment, until: Moment?, replaces: Bool }

pub fn plant_change(before: Board, after: Board, from: Moment) -> PlantChange {
  PlantChange {
    from,
    until: after.next_plant_start(from),
    replaces: before.plant_from(from) is not none,
  }
}

// The draft's own revisions have no numbers here, since another release may take those that they
// had in the preview. Nor does any have its revision's number, or its release's.
data Figure is Json { linked_bulletin: Int?, losses: Timeline }

// A hash of the losses that a release gives, and of which bulletins it links. If it changes plants,
// that also covers each change, the plant that it replaces and the previewed full capacity. It
// needs nothing to be stored, so a preview writes nothing, and an approval outlasts a restart.
pub fn digest(before: Board, board: Board, release: Int) -> Text {
  var hash = Sha256()
  for id in board.revisions_in(release) {
    revision = stored(board, id)
    linked_bulletin = if revision.reason is :linked { some(id.number) } else { none }
    hash.add(json.encode(Figure { linked_bulletin, losses: revision.losses }))
  }

  starts = plant_starts(board, release)
  for from in starts {
    hash.add(json.encode(plant_change(before, board, from)))
    if before.plant_from(from) is some(replaced) { hash.add(deep_json(replaced)) }
  }

  if not starts.is_empty() and previewed_span(board, release) is some(span) {
    hash.add(json.encode(board.full_capacity(span)))
  }

  codec.base64_url(hash.digest())
}

fn stored(board: Board, id: RevisionId) -> Revision {
  board.revision(id) else panic("a published revision is kept")
}
