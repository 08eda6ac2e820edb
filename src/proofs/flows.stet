// Terms and lemmas for working capacity out from each part's flow.
part of capacity

spec fn is_by_unit(by_unit: OutagesByUnit) -> Bool {
  every unit, outages in by_unit {
    outages.size > 0 and every outage in outages { outage.unit == unit }
  }
}

spec fn share_in(by_unit: OutagesByUnit, unit: Str, at: Moment) -> Int {
  outages = by_unit.get(unit) else return 100
  share_at(outages, unit, at)
}

// Whether `by_unit` has just these outages.
spec fn groups(by_unit: OutagesByUnit, outages: [Outage]) -> Bool {
  is_by_unit(by_unit)
    and (every _, group in by_unit {
      every outage in group { outages.has(outage) }
    })
    and every outage in outages {
      by_unit.get(outage.unit) is some(group) and group.has(outage)
    }
}

spec fn capacity_in(
  plant: Plant?,
  by_unit: OutagesByUnit,
  direction: Direction,
  at: Moment,
) -> Int {
  in_service = plant else return 0
  network_for(in_service, direction).flow_with(unit => share_in(by_unit, unit, at))
}

proof fn grouping_keeps_capacity(
  plant: Plant?,
  by_unit: OutagesByUnit,
  outages: [Outage],
  direction: Direction,
  at: Moment,
) {
  require groups(by_unit, outages)
  claim capacity_in(plant, by_unit, direction, at) == capacity_at(plant, outages, direction, at)

  if plant is some(in_service) {
    same_share_same_flow(
      network_for(in_service, direction),
      unit => share_in(by_unit, unit, at),
      unit => share_at(outages, unit, at),
    )
  }
}

spec fn rate_despite(rate: Int, outage: Outage, at: Moment) -> Int {
  if outage.covers(at) { rate * outage.available_percent / 100 } else { rate }
}

proof fn worst_outage_counts(unit: RatedUnit, outages: [Outage], left: [Int], at: Moment) {
  require left.size == outages.size, outages.size > 0
  require every i in 0..outages.size {
    outages[i].unit == unit.name and left[i] == rate_despite(unit.rate, outages[i], at)
  }

  claim least(left) == unit.rate * share_at(outages, unit.name, at) / 100

  last = outages.size - 1
  if last > 0 { worst_outage_counts(unit, outages[..last], left[..last], at) }
}

spec fn rates(flows: [Flow], direction: Direction, at: Moment) -> [Int] {
  flows.map(flow => flow.rate(direction, at))
}

spec fn all_joined(join: Join, values: [Int]) -> Int {
  if join is :least { least(values) } else { values.sum() }
}
