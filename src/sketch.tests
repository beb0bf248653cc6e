// A short way to write small exports in tests.
import ./city { City }
import ./export { Export, PickupRecord, RestrictionKind, RestrictionRecord, StreetRecord }
import ./resolver
import ./u_turns { Setting }

// Each word is a street of 100 meters: "A-B" is two-way, and "A>B" is one-way. Both are called AB.
pub fn sketch(streets: Str) -> Export {
  Export {
    streets: streets.words().map(word => StreetRecord {
      id: word[..1] + word[2..],
      from: word[..1],
      to: word[2..3],
      meters: 100,
      one_way: word[1] == '>',
    }),
  }
}

pub fn restriction(id: Str, kind: RestrictionKind, streets: Str, at: Str) -> RestrictionRecord {
  RestrictionRecord { id, kind, streets: streets.words().map(word => copy word), at }
}

pub fn city_of(
  streets: Str,
  restrictions: [RestrictionRecord] = [],
  barriers: Str = "",
  pickups: [(Str, u32)] = [],
  u_turns: Setting = :junctions,
  turnarounds: Str = "",
  closed: Str = "",
) -> City {
  resolver.resolve(Export {
    ..sketch(streets),
    barriers: barriers.words().map(word => copy word),
    u_turns,
    turnarounds: turnarounds.words().map(word => copy word),
    closed_streets: closed.words().map(word => copy word),
    restrictions: copy restrictions,
    pickups: pickups.map(((street, meters)) => PickupRecord {
      id: "{street}{meters}",
      street,
      meters,
    }),
  })
}
