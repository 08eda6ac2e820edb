// Rule 3 of NOTES.md. Traders' routes are given only the board, so they could learn of a draft only
// if it made a difference to that. Nothing calls this code.
part of draft_routes

// Two sites have the same board and one draft in common, and any others. Publishing that draft is
// refused at both or at neither, and leaves them with the same board, down to its numbers.
pub fn other_drafts_change_no_release(
  edit one: State,
  edit other: State,
  officer: DutyOfficer,
  id: Str,
  approval: Approval,
  signature: Signature,
) -> ProofOnly<Bool> fails nothing {
  claim result

  spec were_alike =
    identical(one.board, other.board) and identical(one.drafts.row(id), other.drafts.row(id))
  first = try_publishing(edit one, officer, id, approval, signature)
  second = try_publishing(edit other, officer, id, approval, signature)
  proof_only(if were_alike { first == second and identical(one.board, other.board) })
}

fn try_publishing(
  edit state: State,
  officer: DutyOfficer,
  id: Str,
  approval: Approval,
  signature: Signature,
) -> Int? {
  publish_draft(edit state, officer, id, approval, signature) catch _ { return none }
}
