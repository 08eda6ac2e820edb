// A slow model of the spec, which works out every figure afresh for each day, and keeps all that a
// trader should be able to read. It shares the program's types, but calls none of its code.
import time
import ./board { Board, Refusal, Rejection, UnitInOutage }
import ./bulletin {
  Announcement, Bundle, BundleCause, Cause, Correction, Item, Proposal, Reason, RevisionId,
  Signature, TakeBack, Withdrawal,
}
import ./capacity { Outage }
import ./energy { Mwh }
import ./gas_day { GasDay }
import ./plant { Era, UnitKind }
import ./samples { Layout, april, plant_of }
import ./timeline { Period, Span, Time, Timeline }
import ./views { BulletinPage, CapacityView, GasDayView, ReleaseView, RevisionView }

// With so few units and days, outages often overlap, touch and tie.
table Equipment | label: Str | kind: UnitKind {
  k1            | "K1"       | :compressor
  k2            | "K2"       | :compressor
  d1            | "D1"       | :dryer
  w1            | "W1"       | :well
  w2            | "W2"       | :well
}

table Severity | percent: Int {
  stopped      | 0
  slowed       | 33
  eased        | 90
}

// How long one of the model's days lasts.
pub table Pace | length: Duration {
  daily        | 24h
  shortest     | 1us
  uneven       | 317m
  centuries    | 24h * 36_500
}

pub type Day = Int where 1 <= it <= 6
type Length = Int where 1 <= it <= 4
type Pick = Int where 0 <= it <= 5
type DryerRate = Int where 1 <= it <= 1500

pub const last_day = 11

pub data Stop { unit: Equipment, first_day: Day, length: Length, severity: Severity }
pub data Site { layout: Layout, dryer_rate: DryerRate }

// A bulletin to supersede, and whether its author had only seen the first revision.
pub data Target { pick: Pick, saw_only_first: Bool }

pub type Action =
  | announce(Stop)
  | revise(Target, Stop)
  | withdraw(Target)
  | refit(Day, Site)
  | take_back(Day)
  | bundle(Batch)

// A bundle, before the items that it can't hold are left out. Most would be refused, so a careful
// author leaves out the items to blame too. If none is left, it announces `spare`.
pub data Batch { actions: Batched, spare: Stop, is_careful: Bool }
type Batched = List<Action> where it.size <= 6

// Every run starts with a plant and some bulletins, so that there's something to revise.
pub fn opening(stops: [Stop]) -> List<Action> {
  [Action.refit(1, Site { layout: :usual, dryer_rate: 900 })]
    + stops.map(stop => Action.announce(stop))
}

fn Site.kind_of(self, unit: Equipment) -> UnitKind? {
  match (@layout, unit) {
    (:without_k2, :k2) => none
    (:k2_as_dryer, :k2) => :dryer
    else => unit.kind
  }
}

// The injection and the withdrawal, given the percent that each unit has left.
fn Site.capacity(self, left: [Int; 5]) -> (Int, Int) {
  [k1, k2, d1, w1, w2] = left
  (wells_in, wells_out, dryer) = (5 * w1 + 5 * w2, 7 * w1 + 7 * w2, @dryer_rate * d1 / 100)
  match @layout {
    :usual => (min(6 * k1 + 6 * k2, wells_in), min(wells_out, dryer))
    :without_k2 => (min(6 * k1, wells_in), min(wells_out, dryer))
    :k2_as_dryer => (min(6 * k1, wells_in), min(wells_out, dryer + 3 * k2))
    :two_trains => (min(6 * k1, 5 * w1) + min(6 * k2, 5 * w2), min(7 * w1, dryer) + 7 * w2)
  }
}

// The stop is none once the bulletin is withdrawn. Revision n is at index n - 1.
data Bulletin { stop: Stop?, revisions: List<RevisionView> }

// Bulletin n and release n are at index n - 1.
pub type Model {
  pace: Pace,
  sites: Map<Int, Site> = Map(),
  bulletins: List<Bulletin> = [],
  pub readonly releases: List<ReleaseView> = [],
}

pub fn Model.new(pace: Pace) -> Model { Model { pace } }

fn Model.start_of(self, day: Int) -> Moment { april(1) + @pace.length * (day - 1) }

pub fn Model.span(self, from: Int, to: Int) -> Span {
  Span { from: @start_of(from), to: @start_of(to) }
}

fn Model.site_on(self, day: Int) -> Site? {
  for earlier in reverse 1..=day {
    if @sites.get(earlier) is some(site) { return site }
  }

  none
}

// The capacity on a day, if only the first `count` bulletins had been published.
fn Model.capacity(self, count: Int, day: Int) -> (Int, Int) {
  site = @site_on(day) else return (0, 0)
  var left = [100; 5]
  for bulletin in @bulletins[..count] {
    stop = bulletin.stop else continue
    if stop.first_day <= day < stop.end_day() {
      left[Int(stop.unit)] = min(left[Int(stop.unit)], stop.severity.percent)
    }
  }

  site.capacity(left)
}

fn Stop.end_day(self) -> Int { @first_day + @length }

// Each day's rates, joined where they're the same.
fn Model.timeline(self, from: Int, to: Int, rates_on: fn(Int) -> (Int, Int)) -> Timeline {
  var periods = Timeline()
  for day in from..to {
    (injection, withdrawal) = rates_on(day)
    if day == from or rates_on(day - 1) != (injection, withdrawal) {
      periods.push(Period { from: @start_of(day), to: @start_of(day), injection, withdrawal })
    }

    periods[periods.size - 1].to = @start_of(day + 1)
  }

  periods
}

// The capacity that's lost on a day by going from the first `fewer` bulletins to the first `more`.
fn Model.loss(self, fewer: Int, more: Int, day: Int) -> (Int, Int) {
  (before, after) = (@capacity(fewer, day), @capacity(more, day))
  (before.0 - after.0, before.1 - after.1)
}

fn Model.losses(self, number: Int) -> Timeline {
  stop = @bulletins[number - 1].stop else return []
  @timeline(stop.first_day, stop.end_day(), day => @loss(number - 1, number, day))
}

// The unit's kind on the first day of the stop, if it's in the plant on every day of it.
fn Model.kind_during(self, stop: Stop) -> UnitKind? {
  for day in stop.first_day..stop.end_day() {
    if not @has_unit(stop.unit, day) { return none }
  }

  @site_on(stop.first_day)?.kind_of(stop.unit)
}

fn Model.outage(self, stop: Stop) -> Outage {
  Outage {
    unit: stop.unit.label,
    from: @start_of(stop.first_day),
    to: @start_of(stop.end_day()),
    available_percent: stop.severity.percent,
  }
}

fn Model.superseded(self, target: Target) -> RevisionId {
  if @bulletins.is_empty() { return RevisionId { number: 1, revision: 1 } }

  index = target.pick % @bulletins.size
  revision = if target.saw_only_first { 1 } else { @bulletins[index].revisions.size }
  RevisionId { number: index + 1, revision }
}

// Each item of each release has its own wording, so that one which turns up in the wrong revision
// is noticed.
fn Model.next_wording(self, index: Int) -> Text { "Wording {@releases.size + 1}.{index}" }

// The items of a bundle. Any other action is its own only item.
fn Model.items(self, action: Action) -> List<Action> {
  :bundle(batch) = action else return [action]
  var items = List<Action>()
  for item in batch.actions {
    if item is not :bundle(_) and not items.any(other => @are_rivals(item, other)) {
      items.push(item)
    }
  }

  while batch.is_careful and @items_refusal(items) is some(:item(place, _)) {
    _ = items.remove(place - 1)
  }

  if items.is_empty() { [:announce(batch.spare)] } else { items }
}

fn Model.are_rivals(self, a: Action, b: Action) -> Bool {
  if a is :revise(one, _) | :withdraw(one) and b is :revise(other, _) | :withdraw(other) {
    return @superseded(one).number == @superseded(other).number
  }

  a is :refit(day, _) | :take_back(day)
    and b is :refit(other_day, _) | :take_back(other_day)
    and day == other_day
}

// What the staff send to take an action.
pub type Request = proposal(Proposal) | plant(Era) | take_back(Time)

pub fn Model.request(self, action: Action) -> Request {
  var items = List<Item>()
  for index, item in @items(action) { items.push(@item(item, @next_wording(index))) }
  if action is :bundle(_) { return :proposal(:bundle(Bundle { items })) }

  match items[0] {
    :announce(new) => :proposal(:announce(new))
    :revise(new) => :proposal(:revise(new))
    :withdraw(withdrawal) => :proposal(:withdraw(withdrawal))
    :set_plant(era) => :plant(era)
    :take_back_plant(taken) => :take_back(taken.from)
  }
}

fn Model.item(self, action: Action, wording: Text) -> Item {
  match action {
    :announce(stop) => :announce(Announcement { outage: @outage(stop), wording })
    :revise(target, stop) =>
      :revise(Correction { supersedes: @superseded(target), outage: @outage(stop), wording })
    :withdraw(target) => :withdraw(Withdrawal { supersedes: @superseded(target), wording })
    :refit(day, site) =>
      :set_plant(Era { from: @start_of(day), plant: plant_of(site.layout, site.dryer_rate) })
    :take_back(day) => :take_back_plant(TakeBack { from: @start_of(day) })
    :bundle(_) => panic("a nested bundle is left out")
  }
}

pub fn Model.refusal(self, action: Action) -> Rejection? {
  refused = try @items_refusal(@items(action))
  if action is not :bundle(_) and refused is :item(_, refusal) { return :single(refusal) }

  refused
}

fn Model.items_refusal(self, items: [Action]) -> Rejection? {
  after = @after(items)
  for index, item in items {
    if @item_refusal(item, after) is some(refusal) { return :item(index + 1, refusal) }
  }

  for index, bulletin in after.bulletins {
    stop = bulletin.stop else continue
    for day in stop.first_day..stop.end_day() {
      if @has_unit(stop.unit, day) and not after.has_unit(stop.unit, day) {
        return :unit_in_outage(UnitInOutage { number: index + 1, unit: stop.unit.label })
      }
    }
  }

  none
}

// The sites and the stops that the items end with. They have no revisions yet.
fn Model.after(self, items: [Action]) -> Model {
  var after = copy self
  for item in items {
    match item {
      :announce(stop) => after.bulletins.push(Bulletin { stop, revisions: [] })
      :revise(target, stop) => after.set_stop(@superseded(target).number, stop)
      :withdraw(target) => after.set_stop(@superseded(target).number, none)
      :refit(day, site) => after.sites[day] = site
      :take_back(day) => _ = after.sites.swap_remove(day)
      :bundle(_) => panic("a nested bundle is left out")
    }
  }

  after
}

fn Model.set_stop(edit self, number: Int, stop: Stop?) {
  if edit @bulletins.get(number - 1) is some(bulletin) { bulletin.stop = stop }
}

fn Model.has_unit(self, unit: Equipment, day: Int) -> Bool {
  @site_on(day) is some(site) and site.kind_of(unit) is not none
}

fn Model.item_refusal(self, item: Action, after: Model) -> Refusal? {
  if item is :revise(target, _) | :withdraw(target) {
    id = @superseded(target)
    bulletin = @bulletins.get(id.number - 1) else return :unknown_bulletin
    if bulletin.stop is none { return :withdrawn }
    if bulletin.revisions[id.revision..].any(later => later.reason is :revised) { return :outdated }
  }

  if item is :announce(stop) | :revise(_, stop) and after.kind_during(stop) is none {
    return :unknown_unit
  }

  if item is :take_back(day) and not @sites.has(day) { :unknown_plant } else { none }
}

// Takes an action that isn't refused.
pub fn Model.release(edit self, action: Action, now: Moment) {
  (before, items) = (copy self, @items(action))
  self = @after(items)

  var own = List<RevisionId>(), times = List<Moment>(), last = before.bulletins.size
  for index, item in items {
    wording = @next_wording(index)
    match item {
      :announce(stop) => {
        last += 1
        own.push(@write(last, :announced, stop, wording, now))
      }
      :revise(target, stop) =>
        own.push(@write(before.superseded(target).number, :revised, stop, wording, now))
      :withdraw(target) => {
        current = @current(before.superseded(target).number)
        own.push(
          @supersede(RevisionView { ..current, reason: :withdrawn, wording, linked_to: none }, now)
        )
      }
      :refit(day, _) | :take_back(day) => times.push(@start_of(day))
      :bundle(_) => panic("a nested bundle is left out")
    }
  }

  cause: Cause = match action {
    :announce(_) | :revise(_, _) | :withdraw(_) => :bulletin(own[0])
    :refit(_, _) | :take_back(_) => :plant_change(times[0])
    :bundle(_) => :bundle(BundleCause {
      bulletins: own.map(id => id.number).sorted(),
      plant_changes: times.sorted(),
    })
  }

  release = @releases.size + 1
  var revisions = List<RevisionId>()
  for number in 1..=@bulletins.size {
    if @current(number).losses != @losses(number) {
      _ = @supersede(RevisionView { ..@current(number), reason: :linked, linked_to: cause }, now)
    }

    if @current(number).release == release {
      revisions.push(RevisionId { number, revision: @current(number).revision })
    }
  }

  @releases.push(ReleaseView { release, published_at: now, cause, revisions })
}

// Adds a revision that has an outage and a wording of its own.
fn Model.write(
  edit self,
  number: Int,
  reason: Reason,
  stop: Stop,
  wording: Text,
  now: Moment,
) -> RevisionId {
  @supersede(
    RevisionView {
      number,
      revision: 0,
      reason,
      release: 0,
      published_at: now,
      linked_to: none,
      superseded_by: none,
      outage: @outage(stop),
      unit_kind: @kind_during(stop) else panic("an unknown unit is refused"),
      wording,
      losses: [],
    },
    now,
  )
}

// Adds a revision, and fills in its numbers, its time and its losses.
fn Model.supersede(edit self, view: RevisionView, now: Moment) -> RevisionId {
  (release, losses) = (@releases.size + 1, @losses(view.number))
  edit revisions = @bulletins[view.number - 1].revisions
  id = RevisionId { number: view.number, revision: revisions.size + 1 }
  if edit revisions.last() is some(last) { last.superseded_by = id }
  revisions.push(RevisionView { ..view, revision: id.revision, release, published_at: now, losses })
  id
}

fn Model.current(self, number: Int) -> RevisionView {
  @bulletins[number - 1].revisions.last() else panic("a bulletin has a revision")
}

pub fn Model.revisions(self) -> List<RevisionView> {
  @bulletins.flat_map(bulletin => bulletin.revisions)
}

// The bulletins that stand, and overlap the days from `from` until just before `to`.
pub fn Model.standing(self, from: Int, to: Int) -> List<RevisionView> {
  @bulletins.filter_map(bulletin => {
    stop = try bulletin.stop
    if stop.first_day < to and from < stop.end_day() {
      copy bulletin.revisions.last()
    } else {
      none
    }
  })
}

pub fn Model.capacity_during(self, from: Int, to: Int) -> CapacityView {
  CapacityView {
    full: @timeline(from, to, day => @capacity(0, day)),
    available: @timeline(from, to, day => @capacity(@bulletins.size, day)),
    unavailable: @timeline(from, to, day => @loss(0, @bulletins.size, day)),
  }
}

// The gas day of this date in April 2027, when 06:00 German time is 04:00 UTC.
pub fn april_gas_day(date: Int) -> (GasDay, Span) {
  (GasDay(time.date(april(date))), Span { from: april(date) + 4h, to: april(date + 1) + 4h })
}

// Rule 9 of NOTES.md lets a fraction go either way, so this checks a reply and doesn't predict it.
pub fn Model.expect_gas_day(self, shown: GasDayView, date: Int) {
  (day, span) = april_gas_day(date)
  expect shown.as_of_release == @releases.size and shown.date == day
  expect shown.from.moment() == span.from and shown.to.moment() == span.to
  @expect_near(shown.full, span, each_day => @capacity(0, each_day))
  @expect_near(shown.available, span, each_day => @capacity(@bulletins.size, each_day))
  @expect_near(shown.unavailable, span, each_day => @loss(0, @bulletins.size, each_day))

  listed =
    @standing(0, last_day).filter(view => view.outage.from < span.to and span.from < view.outage.to)
  expect shown.bulletins.map(it => (it.number, it.revision))
    == listed.map(view => (view.number, view.revision))
  for it in shown.bulletins {
    @expect_near(it.lost.value, span, each_day => @loss(it.number - 1, it.number, each_day))
  }

  expect shown.bulletins.sum(it => it.lost.value.injection) == shown.unavailable.injection
  expect shown.bulletins.sum(it => it.lost.value.withdrawal) == shown.unavailable.withdrawal
  expect shown.available.injection + shown.unavailable.injection == shown.full.injection
  expect shown.available.withdrawal + shown.unavailable.withdrawal == shown.full.withdrawal
}

// There's no plant before the model's first day, and nothing changes after its last.
fn Model.expect_near(self, shown: Mwh, span: Span, rates_on: fn(Int) -> (Int, Int)) {
  var injection = 0, withdrawal = 0
  for day in 1..=last_day {
    end = if day == last_day { span.to } else { min(@start_of(day + 1), span.to) }
    micros = max(end.micros() - max(@start_of(day), span.from).micros(), 0)
    injection += rates_on(day).0 * micros
    withdrawal += rates_on(day).1 * micros
  }

  mwh = 1000 * 1h.micros()
  expect (shown.injection * mwh - injection).abs() < mwh
  expect (shown.withdrawal * mwh - withdrawal).abs() < mwh
}

type Actions = List<Action> where it.size <= 30

// Returns the board's refusal, if any.
fn send(edit board: Board, request: Request, signature: Signature) -> Rejection? {
  _ = match request {
    :proposal(proposal) => board.publish(proposal, signature)
    :plant(era) => board.change_plant(era.from, era.plant, signature)
    :take_back(from) => board.change_plant(from, none, signature)
  } catch rejection {
    return rejection
  }

  none
}

test "the board agrees with the model after each release" (
  pace: Pace,
  first: [Stop; 4],
  actions: Actions,
) {
  expect_board_to_agree(pace, opening(first) + actions)
}

type Batches = List<Batch> where it.size <= 12

test "the board agrees with the model after each bundle" (
  pace: Pace,
  first: [Stop; 6],
  batches: Batches,
) {
  expect_board_to_agree(pace, opening(first) + batches.map(batch => Action.bundle(batch)))
}

fn expect_board_to_agree(pace: Pace, actions: [Action]) {
  var board = Board(), model = Model(pace)
  for i, action in actions {
    old_board = copy board
    signature = Signature { officer_id: "olga", at: april(i) }
    expect send(edit board, model.request(action), signature) == model.refusal(action)
    if model.refusal(action) is none { model.release(action, signature.at) }

    for view in model.revisions() {
      expect views.revision(board, RevisionId { number: view.number, revision: view.revision })
        == view
    }

    for view in model.releases { expect views.release(board, view.release) == view }
    for (from, to) in [(0, last_day + 1), (3, 5)] {
      expect views.capacity_during(board, model.span(from, to)) == model.capacity_during(from, to)
      expect views.bulletins_during(board, model.span(from, to), 0, 50) == BulletinPage {
        as_of_release: model.releases.size,
        bulletins: model.standing(from, to),
        has_more: false,
      }
    }

    for date in [0, 1, 2, 5] {
      model.expect_gas_day(views.energy_on(board, april_gas_day(date).0), date)
    }

    // The stored rules never refuse a proper release.
    expect board.keeps_history_of(old_board) and board.is_one_release_after(old_board)
    expect board.has_no_negative_loss_after(old_board) and board.adds_up_after(old_board)
  }
}
