// What the board means, for claims. None of this runs, and it reads the tables' rows directly, so
// it shares no search with the code that it describes.
part of board

type Plants = store.Table<Moment, Plant>
type Outages = store.Table<Int, Outage, store.InMemory, OutageIndexes>

// The plant that's in service at a moment.
spec fn plant_in(plants: Plants, at: Moment) -> Plant? {
  opaque

  claim every from: Moment {
    if is_in_service(plants, from, at) { identical(result, plants.row(from)) }
  }

  claim result is none or any from: Moment { is_in_service(plants, from, at) }

  rows = plants.entries()
  index = rows.find_last_where(((from, _)) => from <= at) else return none
  prove is_in_service(plants, rows[index].0, at)
  rows[index].1
}

spec fn is_in_service(plants: Plants, from: Moment, at: Moment) -> Bool {
  plants.row(from) is not none and from <= at and every later: Moment {
    if from < later <= at { plants.row(later) is none }
  }
}

spec fn is_during(outage: Outage, span: Span) -> Bool {
  outage.from < span.to and span.from < outage.to
}

// Whether these are just the outages that overlap the span, each once, in their bulletins' order.
spec fn lists_outages(rows: [(Int, Outage)], outages: Outages, span: Span) -> Bool {
  (every j in 0..rows.size {
    every i in 0..j { rows[i].0 < rows[j].0 }
  })
    and (every (number, outage) in rows {
      outages.row(number) == outage and is_during(outage, span)
    })
    and (every number: Int {
      if outages.row(number) is some(outage) and is_during(outage, span) {
        rows.has((number, outage))
      }
    })
}
