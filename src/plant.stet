// The site's equipment, and how it's connected.
import json { Json }
import ./network { Network, UnitName }
import ./timeline { Time }

pub type UnitKind = compressor | dryer | well
pub data Unit { name: UnitName, kind: UnitKind }
pub type Units = List<Unit> where it.size <= 500

// A unit that serves both directions, as a well does, is in both networks with a rate for each.
// A copy of a plant shares its parts, so a request can hold every plant of a long history.
pub data Plant is Json {
  units: Frozen<Units>,
  injection: Frozen<Network>,
  withdrawal: Frozen<Network>,
}

pub fn Plant.has_unit(self, name: Str) -> Bool { @units.any(unit => unit.name == name) }

// This keeps a plant well within the depth that JSON and the store can read back.
const max_nesting = 20

// The JSON of a value that may hold plants, whose type puts no limit on their depth.
pub fn deep_json<T: Json>(value: T) -> Text {
  json.encode_deep(value) catch _ { panic("a plant that's too deep is refused") }
}

pub table Flaw     | message: Literal {
  empty_group      | "a series or a parallel group has no parts"
  too_deep         | "groups are nested more than 20 deep"
  listed_twice     | "two units have the same name"
  connected_twice  | "a unit is connected twice in one direction"
  unlisted_unit    | "a connected unit isn't among the units"
  unconnected_unit | "a unit isn't connected in either direction"
}

// A misspelled name would let a unit run on through its own outage, so the names have to match up.
pub fn Plant.flaw(self) -> Flaw? {
  if @injection.has_empty_group() or @withdrawal.has_empty_group() { return :empty_group }
  if max(@injection.depth(), @withdrawal.depth()) > max_nesting { return :too_deep }

  listed = @units.map(unit => Text(unit.name))
  (injecting, withdrawing) = (@injection.unit_names(), @withdrawal.unit_names())
  if has_repeats(listed) { return :listed_twice }
  if has_repeats(injecting) or has_repeats(withdrawing) { return :connected_twice }

  connected = Set.of(injecting + withdrawing)
  if not Set.of(listed).has_all(connected) { return :unlisted_unit }
  if connected.size < listed.size { return :unconnected_unit }

  none
}

fn has_repeats(names: [Text]) -> Bool { Set.of(names).size < names.size }

// A plant that's in service from a time on, until a later era begins.
pub data Era is Json { from: Time, plant: Plant }
