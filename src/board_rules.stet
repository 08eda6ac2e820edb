// The tests behind `State.rules`. Each compares the board after a change with the board before it,
// and trusts nothing about how the change was made.
part of board

pub fn Board.is_unchanged_since(self, before: Board) -> Bool {
  // A new table won't compile until it's listed here.
  Board { plants, revisions, outages, releases } = self
  plants.all_changes(before.plants, (_, _, _) => false)
    and revisions.all_changes(before.revisions, (_, _, _) => false)
    and outages.all_changes(before.outages, (_, _, _) => false)
    and releases.all_changes(before.releases, (_, _, _) => false)
}

pub fn Board.keeps_history_of(self, before: Board) -> Bool {
  @revisions.all_old_rows(before.revisions, _ => false)
    and @releases.all_old_rows(before.releases, _ => false)
}

// A change makes at most one release, and everything that it publishes is in that one.
pub fn Board.is_one_release_after(self, before: Board) -> Bool {
  if @is_unchanged_since(before) { return true }

  release = before.next_release()
  @last_release() == release
    and @revisions.all_new_values(before.revisions, it => it.release, number => number == release)
}

pub fn Board.has_no_negative_loss_after(self, before: Board) -> Bool {
  @revisions.all_new_values(
    before.revisions,
    it => it.losses,
    losses => {
      losses.all(loss => loss.injection >= 0 and loss.withdrawal >= 0)
    },
  )
}

// Whether the losses add up at each moment that the change could have made a difference to.
pub fn Board.adds_up_after(self, before: Board) -> Bool {
  var numbers = Set<Int>(), spans = List<Span>()
  _ = @revisions.all_changes(before.revisions, ((number, _), _, _) => {
    numbers.add(number)
    true
  })

  _ = @outages.all_changes(before.outages, (number, _, _) => {
    numbers.add(number)
    true
  })

  _ = @plants.all_changes(before.plants, (from, _, _) => {
    spans.push(timeline.onward(from))
    true
  })

  for number in numbers {
    if not @has_outage_of(number) { return false }
    if before.outages.get(number) is some(outage) { spans.push(outage.span()) }
    if @outages.get(number) is some(outage) { spans.push(outage.span()) }
  }

  reach = timeline.covering(spans) else return true
  @adds_up_during(reach)
}

// Whether capacity is worked out from the outage that this bulletin tells traders about, and the
// bulletin has no losses outside that.
fn Board.has_outage_of(self, number: Int) -> Bool {
  current = @revision(@current_id(number)) else return false
  if current.reason is :withdrawn {
    return current.losses.is_empty() and not @outages.has(number)
  }

  @outages.get(number) == current.outage
    and current.losses.all(loss => current.outage.from <= loss.from < loss.to <= current.outage.to)
}

// Available capacity plus the losses minus full capacity is zero throughout if it never steps.
fn Board.adds_up_during(self, span: Span) -> Bool {
  var steps = Steps()
  add_steps(edit steps, @full_capacity(span), -1, span)
  add_steps(edit steps, @available_capacity(span), 1, span)
  for (number, _) in @outages_during(span) {
    add_steps(edit steps, @current(number).losses, 1, span)
  }

  steps.all((_, step) => step == Step {})
}

data Step { injection: Int = 0, withdrawal: Int = 0 }
type Steps = Map<Moment, Step>

fn add_steps(edit steps: Steps, periods: Timeline, sign: Int, within: Span) {
  for period in periods {
    (from, to) = (max(period.from, within.from), min(period.to, within.to))
    if from >= to { continue }

    for (at, step_sign) in [(from, sign), (to, -sign)] {
      edit step = steps.get_or_insert(at, Step {})
      step.injection += step_sign * period.injection
      step.withdrawal += step_sign * period.withdrawal
    }
  }
}
