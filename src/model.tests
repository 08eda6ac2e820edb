// A slow model of the spec, which works out every figure afresh for each day. It calls none of the
// code that it checks.
import ./board { Board }
import ./bulletin { Announcement, Correction, RevisionId, Withdrawal }
import ./capacity
import ./samples { april, days, outage, plant_with_dryer, signature, small_plant }
import ./timeline { Period }

// With so few units and days, outages often overlap, touch and tie.
table Equipment | label: Str {
  k1            | "K1"
  k2            | "K2"
  d1            | "D1"
  w1            | "W1"
  w2            | "W2"
}

table Severity | percent: Int {
  stopped      | 0
  slowed       | 33
  eased        | 90
}

type Day = Int where 1 <= it <= 6
type Length = Int where 1 <= it <= 4
type Pick = Int where 0 <= it <= 5
type DryerRate = Int where 1 <= it <= 1500

const last_day = 11

data Stop { unit: Equipment, first_day: Day, length: Length, severity: Severity }

type Action = announce(Stop) | revise(Pick, Stop) | withdraw(Pick) | fit_dryer(Day, DryerRate)
type Actions = List<Action> where it.size <= 30

// Bulletin n is at index n - 1 of `stops`, and is none once it's withdrawn.
data Model { stops: List<Stop?> = [], dryer_from: Map<Int, Int> = Map.of_pairs([(1, 900)]) }

// The capacity on a day, if only the first `count` bulletins had been published.
fn Model.capacity(self, count: Int, day: Int) -> (Int, Int) {
  var left = [100; 5], dryer = 0
  for entry in @stops[..count] {
    stop = entry else continue
    if stop.first_day <= day < stop.first_day + stop.length {
      left[Int(stop.unit)] = min(left[Int(stop.unit)], stop.severity.percent)
    }
  }

  for earlier in 1..=day { dryer = @dryer_from.get(earlier) else dryer }

  [k1, k2, d1, w1, w2] = left
  (min(6 * k1 + 6 * k2, 5 * w1 + 5 * w2), min(7 * w1 + 7 * w2, dryer * d1 / 100))
}

fn Model.daily_losses(self, number: Int) -> List<(Int, Int)> {
  List.filled_by(last_day, i => {
    (before, after) = (@capacity(number - 1, i + 1), @capacity(number, i + 1))
    (before.0 - after.0, before.1 - after.1)
  })
}

fn daily(periods: [Period]) -> List<(Int, Int)> {
  List.filled_by(last_day, i => {
    covering = periods.filter(period => period.from <= april(i + 1) < period.to)
    (covering.sum(period => period.injection), covering.sum(period => period.withdrawal))
  })
}

fn Stop.to_outage(self) -> capacity.Outage {
  outage(@unit.label, @first_day, @first_day + @length, @severity.percent)
}

// Returns the number of the bulletin that the action is about, or 0 for a new plant. Returns none
// if it's about a bulletin that doesn't stand.
fn take_action(edit board: Board, edit model: Model, action: Action) -> Int? {
  match action {
    :announce(stop) => {
      _ = board.publish(
        :announce(Announcement { outage: stop.to_outage(), wording: "a" }),
        signature(),
      )
      model.stops.push(stop)
      model.stops.size
    }
    :revise(pick, stop) => {
      supersedes = board.current_id(try model.standing_number(pick))
      _ = board.publish(
        :revise(Correction { supersedes, outage: stop.to_outage(), wording: "b" }),
        signature(),
      )
      model.stops[supersedes.number - 1] = stop
      supersedes.number
    }
    :withdraw(pick) => {
      supersedes = board.current_id(try model.standing_number(pick))
      _ = board.publish(:withdraw(Withdrawal { supersedes, wording: "c" }), signature())
      model.stops[supersedes.number - 1] = none
      supersedes.number
    }
    :fit_dryer(day, rate) => {
      _ = board.set_plant(april(day), plant_with_dryer(rate), signature())
      model.dryer_from[day] = rate
      0
    }
  }
}

fn Model.standing_number(self, pick: Pick) -> Int? {
  if @stops.is_empty() or @stops[pick % @stops.size] is none { return none }
  pick % @stops.size + 1
}

test "the board agrees with the model after each release" (first: [Stop; 4], actions: Actions) {
  var board = Board(), model = Model {}
  _ = board.set_plant(april(1), small_plant(), signature())

  for action in first.map(stop => Action.announce(stop)) + actions {
    old_board = copy board
    old_model = copy model
    subject = take_action(edit board, edit model, action) else continue

    var revised = List<RevisionId>()
    for number in 1..=model.stops.size {
      id = board.current_id(number)
      current = board.revision(id) else panic("a bulletin is missing")
      expect daily(current.losses) == model.daily_losses(number)
      if number == subject or model.daily_losses(number) != old_model.daily_losses(number) {
        revised.push(id)
      }
    }

    expect board.revisions_in(board.last_release()) == revised
    expect daily(board.full_capacity(days(1, last_day + 1)))
      == List.filled_by(last_day, i => model.capacity(0, i + 1))
    expect daily(board.available_capacity(days(1, last_day + 1)))
      == List.filled_by(last_day, i => model.capacity(model.stops.size, i + 1))

    // The stored rules never refuse a proper release.
    expect board.keeps_history_of(old_board) and board.is_one_release_after(old_board)
    expect board.adds_up_after(old_board)
  }
}
