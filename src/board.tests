import ./bulletin { Announcement }
import ./samples { april, days, outage, period, small_plant }

fn officer() -> Tx { saved_state.fake_tx("olga", april(1), 2) }

fn board_with(outages: [Outage]) -> Board {
  var board = Board()
  _ = board.set_plant(april(1), small_plant(), officer())
  for each_outage in outages { _ = board.announce(each_outage) }
  board
}

fn Board.announce(edit self, outage: Outage) -> Int {
  @publish(:announce(Announcement { outage, wording: "Overhaul" }), officer())
}

fn Board.losses(self, number: Int) -> Timeline? { @revision(@current_id(number))?.losses }

fn id(number: Int, revision: Int) -> RevisionId { RevisionId { number, revision } }

test "bulletins are numbered in order, and each has the loss that it adds to those before it" {
  board = board_with([outage("K2", 4, 7), outage("K1", 2, 5)])
  expect board.losses(1) == [period(4, 7, 400, 0)]
  expect board.losses(2) == [period(2, 4, 400, 0), period(4, 5, 600, 0)]
  expect board.revision(id(2, 1))?.unit_kind == :compressor
  expect board.last_release() == 3 and board.revisions_in(3) == [id(2, 1)]
  expect board.full_capacity(days(3, 6)) == [period(3, 6, 1000, 900)]
  expect board.available_capacity(days(3, 6))
    == [period(3, 4, 600, 900), period(4, 5, 0, 900), period(5, 6, 600, 900)]
}

test "an outage needs a unit that's in service at some time during it" {
  var board = board_with([])
  expect board.announce(outage("K9", 1, 2)) fails :unknown_unit
  expect board.announce(outage("K1", -3, 1)) fails :unknown_unit
  expect board.announce(outage("K1", -3, 2)) == 2
  expect board.losses(1) == [period(-3, 1, 0, 0), period(1, 2, 400, 0)]
}
