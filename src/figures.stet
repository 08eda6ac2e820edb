// The short text by which an officer approves a preview's figures.
import codec
import json { Json }
import sha256 { Sha256 }
import ./board { Board }
import ./timeline { Timeline }

// The draft's own revision has no number here, since another release may take the one that it had
// in the preview. Nor does any have its revision's number, or its release's.
data Figure is Json { linked_bulletin: Int?, losses: Timeline }

// A hash of the losses that a release gives, and of which bulletins it links. It needs nothing to
// be stored, so a preview writes nothing, and an approval outlasts a restart.
pub fn digest(board: Board, release: Int) -> Text {
  var hash = Sha256()
  for id in board.revisions_in(release) {
    revision = board.revision(id) else panic("a release lists stored revisions")
    linked_bulletin = if revision.reason is :linked { some(id.number) } else { none }
    hash.add(json.encode(Figure { linked_bulletin, losses: revision.losses }))
  }

  codec.base64_url(hash.digest())
}
