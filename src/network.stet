// How the equipment is connected for one direction of flow.
part proofs/network

import json { Json }

// A flow of gas in kWh/h. The largest German sites move a few percent of this.
pub type Rating = Int where 1 <= it <= 1_000_000_000

pub type UnitName = Text where 1 <= it.char_count() <= 64

pub data RatedUnit { name: UnitName, rate: Rating }

pub type Network = unit(RatedUnit) | series(List<Network>) | parallel(List<Network>)
pub Network is Json

pub fn Network.unit_names(self) -> List<Text> {
  match self {
    :unit(unit) => [unit.name]
    :series(parts) | :parallel(parts) => parts.flat_map(part => part.unit_names())
  }
}

// How many groups there are around the innermost unit.
pub fn Network.depth(self) -> Int {
  match self {
    :unit(_) => 0
    :series(parts) | :parallel(parts) => 1 + (parts.map(part => part.depth()).max() else 0)
  }
}

pub fn Network.has_empty_group(self) -> Bool {
  match self {
    :unit(_) => false
    :series(parts) | :parallel(parts) =>
      parts.is_empty() or parts.any(part => part.has_empty_group())
  }
}

// What a network carries at one moment, where `percent` is how much of its rate each unit has left.
pub spec fn Network.flow_with(self, percent: fn(Str) -> Int) -> Int {
  match self {
    :unit(unit) => unit.rate * percent(unit.name) / 100
    :series(parts) => least(parts.map(part => part.flow_with(percent)))
    :parallel(parts) => parts.sum(part => part.flow_with(percent))
  }
}

pub spec fn least(flows: [Int]) -> Int {
  claim every flow in flows { result <= flow }
  claim if flows.size == 0 {
    result == 0
  } else {
    any flow in flows { flow == result }
  }

  last = flows.last() else return 0
  if flows.size == 1 { last } else { min(least(flows[..flows.size - 1]), last) }
}
