// Lemmas about reading a timeline.
part of timeline

pub proof fn none_outside(periods: [Period], from: Moment, to: Moment) {
  require runs(periods, from, to)
  claim every direction: Direction, at: Moment {
    if at < from or at >= to { rate_at(periods, direction, at) == 0 }
  }
}

proof fn only_period(periods: [Period], from: Moment, to: Moment, i: Int) {
  require runs(periods, from, to), 0 <= i < periods.size
  claim every direction: Direction, at: Moment {
    if periods[i].from <= at < periods[i].to {
      rate_at(periods, direction, at) == periods[i].rate(direction)
    }
  }
}
