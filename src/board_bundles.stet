// Publishing a bundle. All of its items take effect before any loss is worked out, so no revision
// is ever made for a state between them.
part of board

// What an item has to say in its bulletin. There's no outage if it withdraws it.
data Entry { reason: Reason, outage: Outage?, wording: Wording }

// By bulletin number.
type Entries = Map<Int, Entry>

// `after` has the outages that a bundle ends with, but none of its revisions yet.
data Plan { after: Board, entries: Entries }

fn Board.plan(self, bundle: Bundle) -> Plan {
  var after = copy self
  entries = @entries_for(bundle.items)
  after.put_outages(entries)
  Plan { after, entries }
}

// Numbers the new bulletins, or fails for the first item that can't go out.
fn Board.entries_for(self, items: [Item]) -> Entries {
  var entries = Entries(), last = @last_number()
  for index, item in items {
    if @item_refusal(item) is some(refusal) { fail Rejection.item(index + 1, refusal) }

    match item {
      :announce(new) => {
        last += 1
        entries[last] = Entry { reason: :announced, outage: new.outage, wording: new.wording }
      }
      :revise(new) => entries[new.supersedes.number] = Entry {
        reason: :revised,
        outage: new.outage,
        wording: new.wording,
      }
      :withdraw(withdrawal) => entries[withdrawal.supersedes.number] = Entry {
        reason: :withdrawn,
        outage: none,
        wording: withdrawal.wording,
      }
    }
  }

  entries
}

fn Board.item_refusal(self, item: Item) -> Refusal? {
  match item {
    :announce(new) => @outage_refusal(new.outage)
    :revise(new) => @superseding_refusal(new.supersedes) else @outage_refusal(new.outage)
    :withdraw(withdrawal) => @superseding_refusal(withdrawal.supersedes)
  }
}

fn Board.put_outages(edit self, entries: Entries) {
  for number, entry in entries {
    if entry.outage is some(outage) {
      @outages.put(number, outage)
    } else {
      @outages.remove(number)
    }
  }
}

fn Board.add_bundle(edit self, bundle: Bundle) -> BundleCause {
  Plan { after, entries } = take @plan(bundle)
  changed_spans = timeline.merged(@changes_by(entries))
  bulletins = entries.keys().sorted()

  self = after
  @add_entries(entries)
  @add_linked_revisions(bulletins[0], changed_spans, except: Set.of(bulletins))
  BundleCause { bulletins, plant_changes: [] }
}

// The times at which the entries could change the losses of other bulletins. A new bulletin can't,
// since the others all have lower numbers.
fn Board.changes_by(self, entries: Entries) -> List<Span> {
  var spans = List<Span>()
  for number, entry in entries {
    was = @outages.get(number) else continue
    spans.append(if entry.outage is some(outage) { outage.changes_from(was) } else { [was.span()] })
  }

  spans
}

fn Board.add_entries(edit self, entries: Entries) {
  for number, entry in entries {
    _ = if entry.outage is some(outage) {
      @add_outage(number, entry.reason, outage, entry.wording)
    } else {
      @add_withdrawal(number, entry.wording)
    }
  }
}
