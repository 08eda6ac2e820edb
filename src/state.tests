// This breaks a rule in `State.rules` on purpose, as board.tests and drafts.tests do the others.
// The routes never do, so nothing else would notice if a rule were weakened or removed.
import ./samples { april, signature, small_plant }

// The name of the first of `State.rules` that someone in this role would break with the edit, if
// any.
pub fn broken_rule(before: State, role: Int, make_edit: fn(edit State)) -> Text? {
  var after = copy before, tx = saved_state.fake_tx("olga", april(1), role)
  make_edit(edit after)
  saved_state.run_rules(before, after, edit tx)
  tx.broken_rule.map(rule => "{rule.text()}")
}

test "only a duty officer changes what traders see" {
  role = each(0, roles.engineer, roles.duty_officer, roles.admin)
  broken = broken_rule(State {}, role, state => {
    _ = state.board.change_plant(april(1), small_plant(), signature())
  })

  expect broken == if role >= 2 { none } else { "only a duty officer changes what traders see" }
}
