// The proposals that haven't been published. The table is private, and each method takes a caller
// that only the server library can vouch for, so a trader's request can't even count the rows.
import error
import server/store
import ./bulletin { Proposal }
import ./plant { deep_json }
import ./roles { DutyOfficer, Engineer }

const max_drafts = 10_000
const max_bundle_bytes = 64 << 20  // For all the drafted bundles together.

// The version goes up with each edit. Whoever edits or publishes a draft names the one they read.
pub data Draft { version: Int, proposal: Proposal }

pub type Drafts {
  rows: store.Table<Text, Draft, store.InMemory, DraftIndexes> = store.Table(max_rows: max_drafts),
}

pub Drafts is store.Tables

// This has the total size of the bundles, under its only key.
data DraftIndexes { bundle_bytes: store.Index<Int> }

DraftIndexes is store.Indexes<Text, Draft> {
  fn add_keys(edit self, _id: Text, draft: Draft) {
    if draft.proposal is :bundle(_) { @bundle_bytes.add_amount(0, size_of(draft.proposal)) }
  }
}

fn size_of(proposal: Proposal) -> Size { deep_json(proposal).size }

pub fn Drafts.new() -> Drafts { Drafts {} }

pub fn Drafts.get(self, _staff: Engineer, id: Str) -> Draft { error.found(@rows.get(id)) }

pub fn Drafts.page(self, _staff: Engineer, cursor: Str, limit: Int) -> store.Page<(Text, Draft)> {
  @rows.all().page(cursor, limit, (id, draft) => (id, draft))
}

pub fn Drafts.add(edit self, _staff: Engineer, id: Str, proposal: Proposal) {
  @check_room(proposal, none)
  @rows.insert(id, Draft { version: 1, proposal })
}

pub fn Drafts.check_version(self, _staff: Engineer, id: Str, version: Int) {
  _ = @get_version(id, version)
}

pub fn Drafts.rewrite(edit self, _staff: Engineer, id: Str, version: Int, proposal: Proposal) {
  draft = @get_version(id, version)
  @check_room(proposal, draft.proposal)
  @rows.put(id, Draft { version: draft.version + 1, proposal })
}

pub fn Drafts.discard(edit self, staff: Engineer, id: Str) {
  _ = @get(staff, id)
  @rows.remove(id)
}

// Removes the draft, so that it's published only once.
pub fn Drafts.take_to_publish(edit self, _officer: DutyOfficer, id: Str, version: Int) -> Proposal {
  draft = @get_version(id, version)
  @rows.remove(id)
  draft.proposal
}

// Whether no draft has been added or rewritten, though some may have been removed.
pub fn Drafts.has_none_written_since(self, before: Drafts) -> Bool {
  @rows.all_changes(before.rows, (_, _, draft) => draft is none)
}

pub spec fn Drafts.row(self, id: Str) -> Draft? { @rows.row(id) }

// Older data may be over the limit, so a draft can always be rewritten to one that's no larger.
fn Drafts.check_room(self, proposal: Proposal, replaced: Proposal?) {
  if proposal is not :bundle(_) { return }

  (size, old_size) = (size_of(proposal), replaced.map(it => size_of(it)) else 0)
  freed = if replaced is some(:bundle(_)) { old_size } else { 0 }
  total = @rows.sum_by(it => it.bundle_bytes, 0) - freed + size
  if size > old_size and total > max_bundle_bytes {
    fail error.new(507, "the drafted bundles would take {total} bytes", code: "full")
  }
}

fn Drafts.get_version(self, id: Str, version: Int) -> Draft {
  draft = error.found(@rows.get(id))
  if draft.version != version {
    fail error.conflict("the draft is at version {draft.version}", code: "draft_changed")
  }

  draft
}
