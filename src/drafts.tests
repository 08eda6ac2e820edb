import ./bulletin { Announcement, Bundle, Item }
import ./samples { april, outage, signature, small_plant }
import ./state { State, broken_rule }

fn draft(version: Int) -> Draft {
  Draft { version, proposal: :announce(Announcement { outage: outage("K1", 1, 2), wording: "x" }) }
}

test "a change that publishes may remove a draft, but not add or rewrite one" {
  var before = State {}
  before.drafts.rows.put("a", draft(1))
  change = each("remove", "rewrite", "add")
  broken = broken_rule(before, roles.duty_officer, state => {
    _ = state.board.change_plant(april(1), small_plant(), signature())
    match change {
      "remove" => state.drafts.rows.remove("a")
      "rewrite" => state.drafts.rows.put("a", draft(2))
      else => state.drafts.rows.put("b", draft(1))
    }
  })

  expect broken == if change == "remove" { none } else { "writing a draft publishes nothing" }
}

fn announcement(letters: Size) -> Announcement {
  Announcement { outage: outage("K1", 1, 2), wording: "x".repeat(letters) }
}

fn bundle(items: Size, letters: Size) -> Proposal {
  :bundle(Bundle { items: List.filled(items, Item.announce(announcement(letters))) })
}

fn Drafts.has_room_for(self, proposal: Proposal, replaced: Proposal?) -> Bool {
  @check_room(proposal, replaced) catch _ { return false }
  true
}

test "where older bundles are over the limit, just a bundle that's new or larger is refused" {
  var drafts = Drafts()
  for n in 0..90 {
    drafts.rows.put("{n}", Draft { version: 1, proposal: bundle(200, 4000) })
  }

  single = Proposal.announce(announcement(4000))

  expect not drafts.has_room_for(bundle(1, 1), none)
  expect not drafts.has_room_for(bundle(2, 4000), bundle(2, 3999))
  expect not drafts.has_room_for(bundle(1, 4000), single)

  expect drafts.has_room_for(single, none) and drafts.has_room_for(single, bundle(1, 1))
  expect drafts.has_room_for(bundle(200, 3999), bundle(200, 4000))
  expect drafts.has_room_for(bundle(200, 4000), bundle(200, 4000))
  expect drafts.has_room_for(bundle(1, 1), single)
}
