// Lemmas about the board.
part of board

// Taking out the repeats of a sorted list leaves each number once.
proof fn each_number_once(rows: [(Int, Outage)], kept: [(Int, Outage)]) {
  require identical(kept, rows.deduped_by(((number, _)) => number))
  require every j in 0..rows.size {
    every i in 0..j { rows[i].0 < rows[j].0 or rows[i] == rows[j] }
  }

  claim every row in rows { kept.has(row) }
  claim every row in kept { rows.has(row) }
  claim every j in 0..kept.size {
    every i in 0..j { kept[i].0 < kept[j].0 }
  }

  decreases rows.size

  if rows.size > 0 {
    rest = rows[..rows.size - 1]
    each_number_once(rest, rest.deduped_by(((number, _)) => number))
  }
}

proof fn finds_each_plant(plants: Plants, eras: [Era], span: Span) {
  require every j in 0..eras.size {
    every i in 0..j { eras[i].from < eras[j].from }
  }

  require every era in eras { identical(plants.row(era.from), some(era.plant)) }
  require every from: Moment {
    if plants.row(from) is not none and from < span.to {
      any era in eras { era.from == from or from < era.from <= span.from }
    }
  }

  claim every at: Moment {
    if span.from <= at < span.to { identical(plant_at(eras, at), plant_in(plants, at)) }
  } by {
    if eras.find_last_where(era => era.from <= at) is some(index) {
      prove is_in_service(plants, eras[index].from, at)
    }
  }
}
