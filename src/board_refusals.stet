// What the board refuses to publish, and why. Nothing here changes it.
part of board

pub table Refusal  | message: Literal {
  unknown_unit     | "the plant has no such unit at that time"
  unknown_bulletin | "there's no such revision to supersede"
  withdrawn        | "that bulletin has been withdrawn"
  outdated         | "that bulletin has been revised since"
  unknown_plant    | "no plant begins at that time"
}

// Refuses a change of plant that would take this unit away during this bulletin's outage.
pub data UnitInOutage { number: Int, unit: UnitName }

// Why a change can't go out. It's `single` outside a bundle, and an item's place counts from 1.
pub type Rejection = single(Refusal) | item(Int, Refusal) | unit_in_outage(UnitInOutage)

// Fails as `publish` would, but works out no losses. A single proposal is checked as an item is.
pub fn Board.check(self, proposal: Proposal) {
  item: Item = match proposal {
    :announce(new) => :announce(new)
    :revise(new) => :revise(new)
    :withdraw(withdrawal) => :withdraw(withdrawal)
    :bundle(bundle) => {
      _ = @plan(bundle)
      return
    }
  }

  if @item_refusal(item, @eras_for([item])) is some(refusal) { fail Rejection.single(refusal) }
}

// An item refers to what's published, but its unit has to be in the eras after its whole release.
fn Board.item_refusal(self, item: Item, eras: [Era]) -> Refusal? {
  match item {
    :announce(new) => unit_refusal(eras, new.outage)
    :revise(new) => @superseding_refusal(new.supersedes) else unit_refusal(eras, new.outage)
    :withdraw(withdrawal) => @superseding_refusal(withdrawal.supersedes)
    :set_plant(_) => none
    :take_back_plant(taken) => @taking_back_refusal(taken.from)
  }
}

// The eras that the items' outages last through, which are looked up once for all of them.
fn Board.eras_for(self, items: [Item]) -> List<Era> {
  claim every item in items {
    if item.outage() is some(outage) { has_plants_for(result, @plants, outage) }
  }

  reach = timeline.covering(items.filter_map(item => item.outage()?.span())) else return []
  @eras_during(reach)
}

fn unit_refusal(eras: [Era], outage: Outage) -> Refusal? {
  if kind_during(eras, outage) is none { :unknown_unit } else { none }
}

// A proposal mustn't undo a revision that its author hasn't seen. A linked one doesn't count, since
// it has nothing that a person wrote.
fn Board.superseding_refusal(self, id: RevisionId) -> Refusal? {
  if @revision(id) is none { return :unknown_bulletin }
  if not @outages.has(id.number) { return :withdrawn }

  since = @revisions.all().under(id.number).after((id.number, id.revision))
  if since.any(row => row.value().reason is not :linked) { :outdated } else { none }
}

fn Board.taking_back_refusal(self, from: Time) -> Refusal? {
  if @plants.has(from) { none } else { :unknown_plant }
}

// What the unit is when the outage begins, or none unless it's in the plant at every moment of it.
fn kind_during(eras: [Era], outage: Outage) -> UnitKind? {
  claim if result is not none {
    every at: Moment {
      if outage.covers(at) { has_unit(plant_at(eras, at), outage.unit) }
    }
  }

  if eras.any(era => outage.from < era.from < outage.to and not era.plant.has_unit(outage.unit)) {
    return none
  }

  first = try eras.last_where(era => era.from <= outage.from)
  first.plant.units.first_where(unit => unit.name == outage.unit)?.kind
}

// The lowest bulletin whose unit has been taken away during its outage, since `before`. The two
// boards' plants differ only during the span.
fn Board.unit_in_outage(self, before: Board, span: Span) -> UnitInOutage? {
  proved require differ_only_during(before.plants, @plants, [span])
  claim if result is none { @keeps_units_in_outage(before) }

  (was, now) = (before.eras_during(span), @eras_during(span))
  rows = @outages_during(span)
  (number, outage) = try rows.first_where(((_, it)) => loses_unit(it, was, now, span))
  UnitInOutage { number, unit: outage.unit }
}

// Whether, at some moment of both the outage and the span, its unit was in the plant and isn't now.
fn loses_unit(outage: Outage, was: [Era], now: [Era], span: Span) -> Bool {
  claim result or every at: Moment {
    if outage.covers(at)
        and span.from <= at < span.to
        and has_unit(plant_at(was, at), outage.unit) {
      has_unit(plant_at(now, at), outage.unit)
    }
  }

  (from, to) = (max(outage.from, span.from), min(outage.to, span.to))

  // Neither plant changes but where an era begins, so no other moment needs a look.
  prove every at: Moment {
    if from <= at { is_like_a_start(was, now, from, at) }
  }

  is_gone_at(outage.unit, was, now, from)
    or was.any(era => from < era.from < to and is_gone_at(outage.unit, was, now, era.from))
    or now.any(era => from < era.from < to and is_gone_at(outage.unit, was, now, era.from))
}

fn is_gone_at(unit: Str, was: [Era], now: [Era], at: Moment) -> Bool {
  has_unit_at(was, unit, at) and not has_unit_at(now, unit, at)
}

fn has_unit_at(eras: [Era], unit: Str, at: Moment) -> Bool {
  claim result == has_unit(plant_at(eras, at), unit)

  eras.last_where(era => era.from <= at) is some(era) and era.plant.has_unit(unit)
}
