// Publishing a bundle. All of its items take effect before any loss is worked out, so no revision
// is ever made for a state between them.
part of board

// What an item has to say in its bulletin. There's no outage if it withdraws it.
data Entry { reason: Reason, outage: Outage?, wording: Wording }

// By bulletin number.
type Entries = Map<Int, Entry>

// `after` has the plants and the outages that a bundle ends with, but none of its revisions yet.
// Its plants are as they were outside `plant_spans`, and `eras` has those for the entries' outages.
data Plan { after: Board, entries: Entries, plant_spans: List<Span>, eras: List<Era> }

fn Board.plan(self, bundle: Bundle) -> Plan {
  claim if succeeds {
    @is_planned_by(result) and result.after.keeps_units_in_outage(self)
  }

  var after = copy self
  plant_spans = after.put_plants(bundle.items)
  eras = after.eras_for(bundle.items)
  entries = @entries_for(bundle.items, eras)
  after.put_outages(entries)
  if timeline.covering(plant_spans) is some(span)
      and after.unit_in_outage(self, span) is some(refusal) {
    fail Rejection.unit_in_outage(refusal)
  }

  Plan { after, entries, plant_spans, eras }
}

// Returns the times at which that may have changed which plant is in service.
fn Board.put_plants(edit self, items: [Item]) -> List<Span> {
  claim differ_only_during(old @plants, @plants, result)

  var spans = List<Span>()
  for item in items {
    from = item.plant_change() else continue
    spans.push(@put_plant(from, if item is :set_plant(era) { era.plant } else { none }))
  }

  spans
}

// Numbers the new bulletins, or fails for the first item that can't go out.
fn Board.entries_for(self, items: [Item], eras: [Era]) -> Entries {
  claim if succeeds { @allows(result) and come_from(result, items) }

  var entries = Entries(), last = @last_number()
  for index, item in items {
    invariant if @is_sound() { last >= 0 and @is_above_all(last + 1) }

    if @item_refusal(item, eras) is some(refusal) { fail Rejection.item(index + 1, refusal) }

    match item {
      :announce(new) => {
        last += 1
        entries[last] = Entry { reason: :announced, outage: new.outage, wording: new.wording }
      }
      :revise(new) => entries[new.supersedes.number] = Entry {
        reason: :revised,
        outage: new.outage,
        wording: new.wording,
      }
      :withdraw(withdrawal) => entries[withdrawal.supersedes.number] = Entry {
        reason: :withdrawn,
        outage: none,
        wording: withdrawal.wording,
      }
      :set_plant(_) | :take_back_plant(_) => {}
    }
  }

  entries
}

fn Board.put_outages(edit self, entries: Entries) {
  claim has_outages_after(old @outages, @outages, entries)

  for number, entry in entries {
    if entry.outage is some(outage) {
      @outages.put(number, outage)
    } else {
      @outages.remove(number)
    }
  }
}

fn Board.add_bundle(edit self, bundle: Bundle) -> BundleCause {
  claim if succeeds { @adds_to_next_release(old self) } else { identical(self, old self) }
  claim if (old self).is_sound() { @is_sound() }
  claim @keeps_units_in_outage(old self)
  claim @revises_none_twice(old self) and @has_units_of_new_outages(old self)

  Plan { after, entries, plant_spans, eras } = take @plan(bundle)
  bulletins = entries.keys().sorted()
  plant_changes = plant_spans.map(span => span.from).sorted()
  exposed: Exposed = if plant_spans.is_empty() { :above(bulletins[0]) } else { :every_bulletin }
  changed_spans = timeline.merged(plant_spans + @changes_by(entries))

  self = after
  @add_entries(entries, eras)
  proof if (old self).is_sound() {
    only_others_are_wrong(old self, self, entries, exposed, changed_spans)
  }

  own = Set.of(bulletins)
  prove every number: Int { own.has(number) == entries.has(number) }

  @add_linked_revisions(exposed, changed_spans, except: own)
  BundleCause { bulletins, plant_changes }
}

// The times at which the entries could change the losses of other bulletins. A new bulletin can't,
// since the others all have lower numbers.
fn Board.changes_by(self, entries: Entries) -> List<Span> {
  claim every number, entry in entries {
    is_unchanged_outside(@outages.row(number), entry.outage, result)
  }

  var spans = List<Span>()
  for number, entry in entries {
    was = @outages.get(number) else continue
    spans.append(if entry.outage is some(outage) { outage.changes_from(was) } else { [was.span()] })
  }

  spans
}

fn Board.add_entries(edit self, entries: Entries, eras: [Era]) {
  proved require @awaits(entries, eras)
  claim @adds_to_next_release(old self)
  claim every number: Int { @has_entry(old self, number, entries.get(number)) }
  claim if is_numbered_from_one(old @revisions) and (every number, _ in entries { number >= 1 }) {
    is_numbered_from_one(@revisions)
  }

  for number, entry in entries {
    invariant every any_number: Int {
      @has_entry(
        old self,
        any_number,
        if _rest.has(any_number) { none } else { entries.get(any_number) },
      )
    }

    _ = if entry.outage is some(outage) {
      @state_outage(number, entry.reason, outage, entry.wording, eras)
    } else {
      @add_withdrawal(number, entry.wording)
    }
  }
}
