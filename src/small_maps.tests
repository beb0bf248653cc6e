// Small random exports, crowded enough that their rules overlap. They have loops, parallel streets,
// streets of no length, pickups at the same place and restrictions that can't be driven.
import random { Rng }
import ./draws { pick, random_pickups, rng_for }
import ./export { Export, RestrictionRecord, StreetRecord }

pub const longest_small_restriction = 4

pub fn small_export(seed: u64) -> Export {
  var rng = rng_for(:map, seed)
  junction_count = 3 + rng.below(5)
  var map = Export { streets: [] }
  for n in 0..1 + rng.below(7) {
    from = rng.below(junction_count)
    to = if rng.below(12) == 0 { from } else { (from + 1 + rng.below(2)) % junction_count }
    map.streets.push(StreetRecord {
      id: "s{n}",
      from: "J{from}",
      to: "J{to}",
      meters: rng.below(6),
      one_way: rng.below(3) == 0,
    })
  }

  if rng.below(4) == 0 { map.barriers.push(pick(edit rng, map.streets).to) }
  for n in 0..rng.below(7) {
    if random_restriction(edit rng, map.streets, "r{n}") is some(it) { map.restrictions.push(it) }
  }

  pickup_count = 1 + rng.below(4)
  map.pickups = random_pickups(edit rng, map.streets, pickup_count)
  map
}

// A random walk, which takes no notice of one-way streets.
fn random_restriction(edit rng: Rng, streets: [StreetRecord], id: Str) -> RestrictionRecord? {
  nameable = streets.filter(street => street.one_way or street.from != street.to)
  if nameable.is_empty() { return none }

  first = pick(edit rng, nameable)
  at = if rng.below(2) == 0 { first.to } else { first.from }
  kind: export.RestrictionKind = if rng.below(4) == 0 { :mandatory } else { :ban }
  var record = RestrictionRecord { id, kind, streets: [first.id], at }, junction = copy at
  for _ in 0..1 + rng.below(longest_small_restriction - 1) {
    next = pick(edit rng, nameable.filter(it => it.from == junction or it.to == junction))
    record.streets.push(next.id)
    junction = if next.from == junction { next.to } else { next.from }
  }

  record
}
