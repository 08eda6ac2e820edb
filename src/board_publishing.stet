// Publishing a proposal or a change of plant as one release, with its linked revisions.
part of board

// Makes one release, with the proposal and its linked revisions, and returns the release's number.
pub fn Board.publish(edit self, proposal: Proposal, signature: Signature) -> Int {
  claim if succeeds { @is_next_release_after(old self) } else { identical(self, old self) }
  claim if (old self).is_sound() { @is_sound() }
  claim @keeps_units_in_outage(old self)
  claim @revises_none_twice(old self) and @has_units_of_new_outages(old self)

  // A bundle is checked as it's added.
  if proposal is not :bundle(_) { @check(proposal) }

  cause: Cause = match proposal {
    :announce(new) => :bulletin(@add_bulletin(new))
    :revise(new) => :bulletin(@revise(new))
    :withdraw(withdrawal) => :bulletin(@withdraw(withdrawal))
    :bundle(bundle) => :bundle(@add_bundle(bundle))
  }

  @add_release(cause, signature)
}

// The same as `publish`, for a plant, which lasts until the next one that has been published. With
// none, it takes back the plant that begins at `from`, and the one before that lasts instead.
pub fn Board.change_plant(edit self, from: Time, plant: Plant?, signature: Signature) -> Int {
  claim if succeeds { @is_next_release_after(old self) } else { identical(self, old self) }
  claim if (old self).is_sound() { @is_sound() }
  claim @keeps_units_in_outage(old self)
  claim @revises_none_twice(old self) and @has_units_of_new_outages(old self)

  if plant is none and @taking_back_refusal(from) is some(refusal) {
    fail Rejection.single(refusal)
  }

  var after = copy self
  span = after.put_plant(from, plant)
  if after.unit_in_outage(self, span) is some(refusal) { fail Rejection.unit_in_outage(refusal) }

  self = after
  proof if (old self).is_sound() { only_era_is_wrong(old self, self, span) }
  @add_linked_revisions(:every_bulletin, [span])
  @add_release(:plant_change(from), signature)
}

// Sets or removes the plant that begins at `from`, and returns the time that this can affect.
fn Board.put_plant(edit self, from: Time, plant: Plant?) -> Span {
  claim differ_only_during(old @plants, @plants, [result])

  span = @until_next_plant(from)
  if plant is some(new) { @plants.put(from, new) } else { @plants.remove(from) }
  proof other_eras_stay(old @plants, @plants, span)
  span
}

// No bulletin has a higher number, so none needs a linked revision.
fn Board.add_bulletin(edit self, new: Announcement) -> RevisionId {
  claim @adds_to_next_release(old self)
  claim if (old self).is_sound() { @is_sound() }
  claim @revises_none_twice(old self) and @has_units_of_new_outages(old self)

  number = @last_number() + 1
  id = @add_outage(number, :announced, new.outage, new.wording)
  proof if (old self).is_sound() {
    only_exposed_are_wrong(old self, self, number, [new.outage.span()])
  }

  id
}

fn Board.revise(edit self, new: Correction) -> RevisionId {
  proved require @outages.row(new.supersedes.number) is not none  // It hasn't been withdrawn.
  claim @adds_to_next_release(old self)
  claim if (old self).is_sound() { @is_sound() }
  claim @revises_none_twice(old self) and @has_units_of_new_outages(old self)

  // Later bulletins are worked out again only for times at which the outage has changed.
  claim before Board.add_linked_revisions(_, _, spans, _) {
    latest(old @revisions, new.supersedes.number) is some(was) and every at: Moment {
      if is_in_any(spans, at) { not new.outage.acts_like(was.outage, at) }
    }
  }

  number = new.supersedes.number
  changed_spans = new.outage.changes_from(@current(number).outage)
  id = @add_outage(number, :revised, new.outage, new.wording)
  proof if (old self).is_sound() {
    only_exposed_are_wrong(old self, self, number, changed_spans)
  }

  @add_linked_revisions(:above(number), changed_spans)
  id
}

fn Board.withdraw(edit self, withdrawal: Withdrawal) -> RevisionId {
  claim @adds_to_next_release(old self)
  claim if (old self).is_sound() { @is_sound() }
  claim @revises_none_twice(old self) and @has_units_of_new_outages(old self)

  number = withdrawal.supersedes.number
  span = @current(number).outage.span()
  @outages.remove(number)
  id = @add_withdrawal(number, withdrawal.wording)
  proof if (old self).is_sound() { only_exposed_are_wrong(old self, self, number, [span]) }
  @add_linked_revisions(:above(number), [span])
  id
}

fn Board.add_withdrawal(edit self, number: Int, wording: Wording) -> RevisionId {
  claim @adds_to_next_release(old self) and @differs_only_in(old self, number)
  claim @revision_count(number) == (old self).revision_count(number) + 1
  claim if @outages.row(number) is none { @counts_outage_of(number) }
  claim if is_numbered_from_one(old @revisions) { number >= 1 }

  @add_revision(number, Revision {
    ..@current(number),
    release: @next_release(),
    reason: :withdrawn,
    wording,
    losses: [],
  })
}

fn Board.add_outage(
  edit self,
  number: Int,
  reason: Reason,
  outage: Outage,
  wording: Wording,
) -> RevisionId {
  claim @adds_to_next_release(old self) and @differs_only_in(old self, number)
  claim @outages.row(number) == outage and @has_right_losses(number)
  claim reason is :withdrawn or @counts_outage_of(number)
  claim @revision_count(number) == (old self).revision_count(number) + 1
  claim has_unit_throughout(@plants, outage)

  @outages.put(number, outage)
  @state_outage(number, reason, outage, wording, @eras_during(outage.span()))
}

// Adds the revision that tells traders of an outage which the board already counts.
fn Board.state_outage(
  edit self,
  number: Int,
  reason: Reason,
  outage: Outage,
  wording: Wording,
  eras: [Era],
) -> RevisionId {
  proved require @outages.row(number) == outage and has_plants_for(eras, @plants, outage)
  claim @adds_to_next_release(old self) and @differs_only_in(old self, number)
  claim @has_right_losses(number) and (reason is :withdrawn or @counts_outage_of(number))
  claim @revision_count(number) == (old self).revision_count(number) + 1
  claim has_unit_throughout(@plants, outage)

  unit_kind = kind_during(eras, outage) else panic("an unknown unit has been refused")
  rows = @outages_during(outage.span())
  earlier = rows.filter(((other, _)) => other < number).map(((_, other)) => other)
  losses = capacity.extra_loss(eras, earlier, outage)
  prove every lower: Int {
    if lower < number and @outages.row(lower) is some(other) and is_during(other, outage.span()) {
      earlier.has(other)
    }
  }

  proof span_is_enough(@plants, eras, outages_below(@outages, number), earlier, outage, losses)
  @add_revision(number, Revision {
    release: @next_release(),
    reason,
    outage,
    unit_kind,
    wording,
    losses,
  })
}

// The bulletins whose losses a change could alter. A loss at a moment depends only on the plant and
// the lower-numbered outages at that moment. So a change of plant exposes every bulletin, and a
// change to one bulletin exposes those above it.
type Exposed = every_bulletin | above(Int)

fn Exposed.has(self, number: Int) -> Bool {
  match self {
    :every_bulletin => true
    :above(changed) => number > changed
  }
}

// Works out the exposed bulletins' losses during the changed spans, and revises the ones whose
// losses are now different. Those in `except` have theirs already.
fn Board.add_linked_revisions(
  edit self,
  exposed: Exposed,
  changed_spans: [Span],
  except: Set<Int> = Set(),
) {
  claim @adds_to_next_release(old self)
  claim if (old self).is_ready_to_link(exposed, changed_spans, except) { @is_sound() }
  claim every number: Int {
    @revision_count(number)
      <= (old self).revision_count(number) + Int(exposed.has(number) and not except.has(number))
  }

  // However long a bulletin lasts, no capacity is worked out for a time that hasn't changed.
  claim before capacity.available(_, _, worked) {
    any changed in changed_spans { changed.from <= worked.from and worked.to <= changed.to }
  }

  reach = timeline.covering(changed_spans) else return
  eras = @eras_during(reach)
  rows = @outages_during(reach)
  var earlier = List<Outage>()
  spec was_ready = @is_ready_to_link(exposed, changed_spans, except)
  for done, (number, outage) in rows {
    invariant if was_ready { is_numbered_from_one(@revisions) }
    invariant if was_ready {
      every any_number: Int { @counts_outage_of(any_number) }
    }

    invariant if was_ready {
      every any_number: Int {
        @has_right_losses(any_number)
          or (@awaits_link(any_number, exposed, changed_spans)
            and not except.has(any_number)
            and done < rows.size
            and any_number >= rows[done].0)
      }
    }

    invariant every any_number: Int {
      @revision_count(any_number)
        <= (old self).revision_count(any_number) + Int(
          exposed.has(any_number)
            and not except.has(any_number)
            and (done == rows.size or any_number < rows[done].0)
        )
    }

    if exposed.has(number) and not except.has(number) {
      stated = @current(number).losses
      losses = capacity.reworked_loss(eras, earlier, outage, stated, changed_spans)
      proof lists_earlier(@outages, reach, rows, done, earlier)
      proof if was_ready {
        reworking_is_enough(
          @plants,
          eras,
          outages_below(@outages, number),
          earlier,
          outage,
          stated,
          losses,
          changed_spans,
        )
      }

      @restate_losses(number, losses)
    }

    earlier.push(outage)
  }
}

fn Board.restate_losses(edit self, number: Int, take losses: Timeline) {
  claim @adds_to_next_release(old self)
    and @differs_only_in(old self, number)
    and identical(@outages, old @outages)
  claim latest(@revisions, number) is some(now) and now.losses == losses
  claim @revision_count(number) <= (old self).revision_count(number) + 1
  claim if (old self).counts_outage_of(number) and @outages.row(number) is not none {
    @counts_outage_of(number)
  }

  current = @current(number)
  if losses == current.losses { return }
  _ = @add_revision(number, Revision {
    ..current,
    release: @next_release(),
    reason: :linked,
    losses,
  })
}

fn Board.add_revision(edit self, number: Int, take revision: Revision) -> RevisionId {
  claim if revision.release == (old self).next_release() { @adds_to_next_release(old self) }
  claim @differs_only_in(old self, number) and identical(@outages, old @outages)
  claim identical(latest(@revisions, number), some(revision))
  claim @revision_count(number) == (old self).revision_count(number) + 1

  @revisions.insert((number, @current_id(number).revision + 1), revision)
  prove every other: Int {
    other == number
      or @revisions.count_in(:under(other)) == (old @revisions).count_in(:under(other))
  }

  @current_id(number)
}

fn Board.add_release(edit self, cause: Cause, signature: Signature) -> Int {
  claim identical(@revisions, old @revisions) and @last_release() == (old self).last_release() + 1
  claim @keeps_releases_of(old self)
  claim if (old self).is_sound() { @is_sound() }

  @releases.insert(@next_release(), Release { signature, cause })
  @last_release()
}
