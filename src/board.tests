import json
import ./bulletin { Announcement }
import ./roles
import ./samples {
  april, days, outage, period, plant_json, plant_of, plant_with_dryer, signature, small_plant,
}
import ./state { State, broken_rule }

fn board_with(outages: [Outage]) -> Board {
  var board = Board()
  _ = board.change_plant(april(1), small_plant(), signature())
  for each_outage in outages { _ = board.announce(each_outage) }
  board
}

fn Board.announce(edit self, outage: Outage) -> Int {
  @publish(:announce(Announcement { outage, wording: "Overhaul" }), signature())
}

fn Board.losses(self, number: Int) -> Timeline? { @revision(@current_id(number))?.losses }

fn id(number: Int, revision: Int) -> RevisionId { RevisionId { number, revision } }

test "bulletins are numbered in order, and each has the loss that it adds to those before it" {
  board = board_with([outage("K2", 4, 7), outage("K1", 2, 5)])
  expect board.losses(1) == [period(4, 7, 400, 0)]
  expect board.losses(2) == [period(2, 4, 400, 0), period(4, 5, 600, 0)]
  expect board.revision(id(2, 1))?.unit_kind == :compressor
  expect board.last_release() == 3 and board.revisions_in(3) == [id(2, 1)]
  expect board.full_capacity(days(3, 6)) == [period(3, 6, 1000, 900)]
  expect board.available_capacity(days(3, 6))
    == [period(3, 4, 600, 900), period(4, 5, 0, 900), period(5, 6, 600, 900)]
}

test "an outage needs a unit that's in service at every moment of it" {
  var board = board_with([])
  _ = board.change_plant(april(4), plant_of(:without_k2), signature())
  _ = board.change_plant(april(6), small_plant(), signature())
  expect board.announce(outage("K9", 1, 2)) fails :single(:unknown_unit)
  for (from, to) in [(-3, 1), (-3, 2), (2, 5), (5, 8), (2, 8)] {
    expect board.announce(outage("K2", from, to)) fails :single(:unknown_unit)
  }

  expect board.announce(Outage { ..outage("K2", 1, 4), to: april(4) + 1us }) fails :single(
    :unknown_unit
  )
  expect board.announce(each(outage("K2", 1, 4), outage("K2", 6, 8), outage("K1", 1, 8))) == 4
}

fn Board.move(edit self, supersedes: RevisionId, outage: Outage) -> Int {
  @publish(:revise(Correction { supersedes, outage, wording: "Moved" }), signature())
}

fn Board.call_off(edit self, supersedes: RevisionId) -> Int {
  @publish(:withdraw(Withdrawal { supersedes, wording: "Called off" }), signature())
}

test "a revision brings linked ones where it was and where it goes, if their figures change" {
  var board =
    board_with([outage("K1", 1, 3), outage("K2", 2, 4), outage("D1", 1, 9), outage("K2", 7, 9)])
  release = board.move(id(1, 1), outage("K1", 6, 8))
  expect board.revisions_in(release) == [id(1, 2), id(2, 2), id(4, 2)]
  expect board.release(release)?.cause == :bulletin(id(1, 2))
  expect board.losses(2) == [period(2, 4, 400, 0)]
  expect board.losses(4) == [period(7, 8, 600, 0), period(8, 9, 400, 0)]
  expect board.current(2).reason == :linked and board.current(2).wording == "Overhaul"
  expect board.revision(id(2, 1))?.losses == [period(2, 3, 600, 0), period(3, 4, 400, 0)]
}

test "a linked revision still counts the outages that the change didn't touch" {
  var board = board_with([outage("K1", 7, 8), outage("K1", 1, 2), outage("K2", 1, 9)])
  _ = board.call_off(id(2, 1))
  expect board.losses(3) == [period(1, 7, 400, 0), period(7, 8, 600, 0), period(8, 9, 400, 0)]
}

test "moving both ends of an outage gives one linked revision, to just those that it changes" {
  var board = board_with([outage("K1", 3, 6), outage("K2", 1, 9), outage("D1", 1, 9)])
  release = board.move(id(1, 1), outage("K1", 4, 8))
  expect board.revisions_in(release) == [id(1, 2), id(2, 2)]
  expect board.losses(2) == [period(1, 4, 400, 0), period(4, 8, 600, 0), period(8, 9, 400, 0)]
}

test "new wording alone revises no other bulletin" {
  var board = board_with([outage("K1", 1, 3), outage("K2", 2, 4)])
  release = board.move(id(1, 1), outage("K1", 1, 3))
  expect board.revisions_in(release) == [id(1, 2)]
}

test "a withdrawal hands its loss to the outage that it hid, and is final" {
  var board = board_with([outage("D1", 1, 9), outage("D1", 2, 3)])
  _ = board.call_off(id(1, 1))
  expect board.losses(1) == [] and board.losses(2) == [period(2, 3, 0, 900)]
  expect board.move(id(1, 2), outage("D1", 1, 9)) fails :single(:withdrawn)

  _ = board.call_off(id(2, 2))
  release = board.announce(outage("K1", 1, 2))
  expect board.revisions_in(release) == [id(3, 1)]
}

test "a proposal is outdated by another person's revision, but not by a linked one" {
  var board = board_with([outage("K1", 1, 3), outage("K2", 2, 4)])
  _ = board.call_off(id(1, 1))
  expect board.current_id(2) == id(2, 2)
  expect board.move(id(2, 1), outage("K2", 2, 5)) succeeds
  expect board.move(id(2, 2), outage("K2", 2, 6)) fails :single(:outdated)
  expect board.call_off(id(2, 1)) fails :single(:outdated)
  expect board.call_off(each(id(2, 4), id(2, 0), id(3, 1))) fails :single(:unknown_bulletin)
}

test "a new plant revises the bulletins that it affects, from its first day" {
  var board = board_with([outage("D1", 1, 3), outage("D1", 4, 8), outage("K1", 4, 8)])
  release = board.change_plant(april(6), plant_with_dryer(1200), signature())
  expect board.revisions_in(release) == [id(2, 2)]
  expect board.losses(2) == [period(4, 6, 0, 900), period(6, 8, 0, 1200)]
}

test "a plant can't drop a unit that's out or slowed, even if that shows no loss" {
  var board = board_with([
    outage("K1", 1, 9),
    outage("K2", 1, 3),
    outage("K2", 4, 6, 90),
    outage("K2", 5, 6),
    outage("W1", 6, 8),
    outage("W2", 6, 8),
    outage("K2", 6, 8),
  ])
  expect board.losses(7) == [period(6, 8, 0, 0)]
  for (from, number) in [(1, 2), (2, 2), (3, 3), (5, 3), (7, 7)] {
    expect board.change_plant(
      april(from),
      plant_of(:without_k2),
      signature(),
    ) fails :unit_in_outage(UnitInOutage { number, unit: "K2" })
  }
}

test "a plant may drop a unit between its outages" {
  var board = board_with([outage("K2", 1, 3), outage("K2", 6, 8)])
  _ = board.change_plant(april(6), small_plant(), signature())
  expect board.change_plant(april(3), plant_of(:without_k2), signature()) succeeds
}

// Older builds could publish an outage whose unit is missing for some or all of it.
fn Board.drop_k2_unchecked(edit self, from_day: Int) {
  @plants.put(april(from_day), plant_of(:without_k2))
  @add_linked_revisions(:every_bulletin, [timeline.onward(april(from_day))])
  _ = @add_release(:plant_change(april(from_day)), signature())
}

test "an old outage causes no loss while its unit is out of the plant, and does once it's back" {
  var board = board_with([outage("K2", 2, 8), outage("K1", 2, 8)])
  board.drop_k2_unchecked(4)
  expect board.losses(1) == [period(2, 4, 400, 0), period(4, 8, 0, 0)]
  expect board.losses(2) == [period(2, 8, 600, 0)]

  // This takes nothing away, as the unit has already gone.
  expect board.change_plant(april(5), plant_of(:without_k2), signature()) succeeds

  back = board.change_plant(april(6), small_plant(), signature())
  expect board.revisions_in(back) == [id(1, 3)]
  expect board.losses(1) == [period(2, 4, 400, 0), period(4, 6, 0, 0), period(6, 8, 400, 0)]
}

test "a bulletin whose unit an older build took away can be withdrawn, but not revised" {
  var board = board_with([outage("K2", 2, 8)])
  board.drop_k2_unchecked(1)
  expect board.losses(1) == [period(2, 8, 0, 0)]
  expect board.change_plant(april(1), plant_of(:without_k2), signature()) succeeds
  expect board.move(id(1, 2), outage("K2", 2, 9)) fails :single(:unknown_unit)
  expect board.call_off(id(1, 2)) succeeds
  expect board.current(1).unit_kind == :compressor
}

test "an old outage that overruns its unit can be withdrawn, or revised to end in time" {
  var board = board_with([outage("K2", 2, 8)])
  board.drop_k2_unchecked(4)
  expect board.move(id(1, 2), outage("K2", 2, 8)) fails :single(:unknown_unit)
  if each(true, false) {
    expect board.call_off(id(1, 2)) succeeds
  } else {
    expect board.move(id(1, 2), outage("K2", 2, 4)) succeeds
  }
}

test "a unit's new kind changes a bulletin's losses at once, and its kind when it's next revised" {
  var board = board_with([outage("D1", 2, 8), outage("K2", 2, 8)])
  _ = board.change_plant(april(1), plant_of(:k2_as_dryer), signature())
  expect board.losses(2) == [period(2, 8, 0, 300)]
  expect board.current(2).reason == :linked and board.current(2).unit_kind == :compressor

  _ = board.move(id(2, 2), outage("K2", 2, 8))
  expect board.current(2).unit_kind == :dryer
}

test "a plant's losses are worked out however long it lasts" {
  var board = board_with([outage("K1", 1, 3), outage("D1", 20_000, 20_001)])
  release = board.change_plant(april(1), plant_with_dryer(1200), signature())
  expect board.revisions_in(release) == [id(2, 2)]
  expect board.losses(2) == [period(20_000, 20_001, 0, 1200)]
}

// The rule that a duty officer would break with this edit to a board of two bulletins.
fn broken_by_edit(make_edit: fn(edit Board)) -> Text? {
  before = State { board: board_with([outage("K1", 1, 3), outage("K2", 2, 4)]) }
  broken_rule(before, roles.duty_officer, state => make_edit(edit state.board))
}

// The same, for an edit that's made in a proper release.
fn broken_by_release(make_edit: fn(edit Board)) -> Text? {
  broken_by_edit(board => {
    make_edit(edit board)
    _ = board.add_release(:plant_change(april(1)), signature())
  })
}

test "the rules allow a revision with its linked ones" {
  expect broken_by_edit(board => { _ = board.move(id(1, 1), outage("K1", 6, 8)) }) is none
}

test "the rules refuse to change what's published" {
  rule = "what's published is never changed"
  expect broken_by_release(board => board.revisions.remove((2, 1))) == rule
  expect broken_by_release(board => {
    _ = board.revisions.update((1, 1), row => row.wording = "x")
  }) == rule

  expect broken_by_edit(board => {
    _ = board.releases.update(1, row => row.signature.at = april(2))
  }) == rule
}

test "the rules refuse a change that isn't one release" {
  rule = "a change is one release"
  expect broken_by_edit(board => board.plants.put(april(9), small_plant())) == rule
  expect broken_by_edit(board => for _ in 0..2 { _ = board.announce(outage("D1", 1, 2)) }) == rule
  expect broken_by_release(board => { _ = board.add_revision(1, board.current(1)) }) == rule
}

test "the rules refuse losses that don't add up" {
  rule = "the losses add up"

  // The linked revisions are forgotten.
  expect broken_by_release(board => { _ = board.add_outage(1, :revised, outage("K1", 6, 8), "x") })
    == rule

  expect broken_by_release(board => board.plants.put(april(3), plant_with_compressor(700))) == rule

  // The outage and its bulletin disagree.
  expect broken_by_release(board => board.outages.remove(2)) == rule
  expect broken_by_release(board => board.outages.put(3, outage("D1", 1, 2))) == rule

  wrong_losses: List<Timeline> = [
    [period(1, 3, 399, 0)],
    [period(1, 3, 400, 1)],
    [period(1, 2, 400, 0)],
  ]
  expect broken_by_release(board => board.restate_losses(1, wrong_losses[each(0..3)])) == rule
  expect broken_by_release(board => board.restate_losses(1, [
    period(1, 3, 400, 0),
    period(8, 9, 1, 0),
  ])) == rule
}

test "the rules refuse a negative loss, even if the losses add up" {
  (injection, withdrawal) = each((401, 0), (0, 1))
  expect broken_by_release(board => {
    board.restate_losses(1, [period(1, 2, 400, 0), period(2, 3, 400 - injection, -withdrawal)])
    board.restate_losses(2, [period(2, 3, 600 + injection, withdrawal), period(3, 4, 400, 0)])
  }) == "no loss is negative"
}

fn plant_with_compressor(rate: Int) -> Plant {
  json.decode<Plant>(plant_json.replace("600", "{rate}"))
}
