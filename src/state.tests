// This breaks a rule in `State.rules` on purpose, as board.tests and drafts.tests do the others.
// The routes never do, so nothing else would notice if a rule were weakened or removed.
import ./samples { april, signature, small_plant }

// Returns whether the rules let someone in this role make the edit.
fn is_allowed(role: Int, make_edit: fn(edit State)) -> Bool {
  before = State {}
  var after = copy before, tx = saved_state.fake_tx("ann", Moment.epoch(), role)
  make_edit(edit after)
  saved_state.run_rules(before, after, edit tx)
  tx.broken_rule is none
}

test "only a duty officer changes what traders see" {
  role = each(0, roles.engineer, roles.duty_officer, roles.admin)
  expect is_allowed(role, state => {
    _ = state.board.set_plant(april(1), small_plant(), signature())
  }) == (role >= 2)
}
