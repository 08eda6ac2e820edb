import server/saved_state
import ./bulletin { Announcement }
import ./samples { april, outage, signature, small_plant }
import ./state { State }

fn draft(version: Int) -> Draft {
  Draft { version, proposal: :announce(Announcement { outage: outage("K1", 1, 2), wording: "x" }) }
}

// Whether the rules let a duty officer make this edit, in the same change as a release.
fn is_allowed_in_release(make_edit: fn(edit Drafts)) -> Bool {
  var before = State {}
  before.drafts.rows.put("a", draft(1))
  var after = copy before, tx = saved_state.fake_tx("olga", april(1), roles.duty_officer)
  _ = after.board.set_plant(april(1), small_plant(), signature())
  make_edit(edit after.drafts)
  saved_state.run_rules(before, after, edit tx)
  tx.broken_rule is none
}

test "a change that publishes may remove a draft, but not add or rewrite one" {
  expect is_allowed_in_release(drafts => drafts.rows.remove("a"))
  expect not is_allowed_in_release(drafts => drafts.rows.put("a", draft(2)))
  expect not is_allowed_in_release(drafts => drafts.rows.put("b", draft(1)))
}
