// Small random exports, crowded enough that their rules overlap. They have loops, parallel streets,
// streets of no length, pickups at the same place and restrictions that can't be driven.
import random
import ./export { Export, PickupRecord, RestrictionRecord, Side, StreetRecord }

pub const longest_restriction = 4

pub fn random_export(seed: u64) -> Export {
  var rng = random.new(seed)
  junction_count = 3 + rng.below(5)
  var map = Export { streets: [] }
  for n in 0..1 + rng.below(7) {
    from = rng.below(junction_count)
    to = if rng.below(12) == 0 { from } else { (from + 1 + rng.below(2)) % junction_count }
    map.streets.push(StreetRecord {
      id: "s{n}",
      from: "J{from}",
      to: "J{to}",
      meters: rng.below(6),
      one_way: rng.below(3) == 0,
    })
  }

  if rng.below(4) == 0 { map.barriers.push(any_street(edit rng, map.streets).to) }
  for n in 0..rng.below(7) {
    if random_restriction(edit rng, map.streets, "r{n}") is some(it) { map.restrictions.push(it) }
  }

  for n in 0..1 + rng.below(4) {
    street = any_street(edit rng, map.streets)
    meters = rng.below(street.meters + 1)
    map.pickups.push(PickupRecord { id: "p{n}", street: street.id, meters })
  }

  map
}

// Runs the test that calls it on a map as it is, and again with the fields that a city may add.
pub fn each_law(take map: Export, seed: u64) -> Export {
  if each(true, false) { return map }

  var rng = random.new(~seed)
  if rng.below(3) > 0 { map.u_turns = :listed }
  for _ in 0..rng.below(3) {
    map.turnarounds.push_unique(any_street(edit rng, map.streets).to)
  }

  // Some pickups get a neighbor at the same spot, which may be across the street.
  for pickup in copy map.pickups {
    if rng.below(3) == 0 {
      map.pickups.push(PickupRecord { ..pickup, id: "near-{pickup.id}" })
    }
  }

  map.drive_on = Side.all[rng.below(2)]
  for edit pickup in map.pickups {
    if rng.below(3) > 0 { pickup.side = Side.all[rng.below(2)] }
  }

  map
}

// Runs the test that calls it on a map as it is, and again with some of its streets closed.
pub fn each_closure(take map: Export, seed: u64) -> Export {
  if each(true, false) { return map }

  var rng = random.new(seed +% 1)
  for _ in 0..1 + rng.below(3) {
    map.closed_streets.push_unique(any_street(edit rng, map.streets).id)
  }

  map
}

pub fn each_small_export(seed: u64) -> Export {
  each_closure(each_law(random_export(seed), seed), seed)
}

fn any_street(edit rng: random.Rng, streets: [StreetRecord]) -> StreetRecord {
  streets[rng.below(streets.size)]
}

// A random walk, which takes no notice of one-way streets.
fn random_restriction(
  edit rng: random.Rng,
  streets: [StreetRecord],
  id: Str,
) -> RestrictionRecord? {
  nameable = streets.filter(street => street.one_way or street.from != street.to)
  if nameable.is_empty() { return none }

  first = any_street(edit rng, nameable)
  at = if rng.below(2) == 0 { first.to } else { first.from }
  kind: export.RestrictionKind = if rng.below(4) == 0 { :mandatory } else { :ban }
  var record = RestrictionRecord { id, kind, streets: [first.id], at }, junction = copy at
  for _ in 0..1 + rng.below(longest_restriction - 1) {
    next = any_street(edit rng, nameable.filter(it => it.from == junction or it.to == junction))
    record.streets.push(next.id)
    junction = if next.from == junction { next.to } else { next.from }
  }

  record
}
