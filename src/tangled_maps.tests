// Random exports with up to 20 streets and restrictions of up to 12. Most restrictions can be
// driven, and many share a stretch with another, so that two approaches to a junction may differ
// only many streets later. Some maps fall into districts, which compete to be the main network.
import random { Rng }
import ./draws { pick, random_pickups, rng_for }
import ./export { Export, RestrictionRecord, StreetRecord }
import ./traffic_law { Leg, is_u_turn, legs_from, legs_on }

const longest_tangled_restriction = 12

pub fn tangled_export(seed: u64) -> Export {
  var rng = rng_for(:map, seed)
  var map = Export { streets: random_streets(edit rng) }
  for _ in 0..rng.below(3) { map.barriers.push_unique(pick(edit rng, map.streets).to) }

  var walks = List<List<Leg>>()
  for n in 0..rng.below(11) {
    walk = random_walk(edit rng, map, walks)
    if walk.size < 2 { continue }
    map.restrictions.push(RestrictionRecord {
      id: "r{n}",
      kind: if rng.below(4) == 0 { :mandatory } else { :ban },
      streets: walk.map(leg => leg.street.id),
      at: walk[0].end(),
    })

    walks.push(walk)
  }

  pickup_count = rng.below(7)
  map.pickups = random_pickups(edit rng, map.streets, pickup_count)
  map
}

fn random_streets(edit rng: Rng) -> List<StreetRecord> {
  district_count = 1 + rng.below(3)
  junction_count = 2 + rng.below(9 / district_count)
  List.filled_by(4 + rng.below(17), n => {
    district = rng.below(district_count)
    from = rng.below(junction_count)
    is_bridge = rng.below(8) == 0
    far_district = if is_bridge { rng.below(district_count) } else { district }
    StreetRecord {
      id: "s{n}",
      from: "J{district}.{from}",
      to: "J{far_district}.{(from + 1 + rng.below(2)) % junction_count}",
      meters: rng.below(10),
      one_way: is_bridge or rng.below(3) == 0,
    }
  })
}

// Half of the walks begin with the start, the middle or the end of an earlier one.
fn random_walk(edit rng: Rng, map: Export, earlier: [List<Leg>]) -> List<Leg> {
  var walk = List<Leg>()
  if not earlier.is_empty() and rng.below(2) == 0 {
    other = pick(edit rng, earlier)
    rest = other[rng.below(2)..]
    walk.extend(rest[..max(rest.size - rng.below(3), 1)])
  }

  most_added = if walk.is_empty() { longest_tangled_restriction } else { 2 }
  size = min(walk.size + rng.below(most_added + 1), longest_tangled_restriction)
  while walk.size < max(size, 2) { walk.push(next_leg(edit rng, map, walk) else break) }
  walk
}

// It seldom turns around or goes the wrong way.
fn next_leg(edit rng: Rng, map: Export, walk: [Leg]) -> Leg? {
  legs = match walk.last() {
    some(last) => legs_from(map, last.end())
    none => map.streets.flat_map(street => legs_on(street))
  }

  nameable = legs.filter(leg => if leg.start() == leg.end() {
    leg.street.one_way and leg.is_forward
  } else {
    true
  })

  if nameable.is_empty() { return none }

  likely = nameable.filter(leg => {
    not leg.is_wrong_way() and not (walk.last() is some(last) and is_u_turn(last, leg))
  })

  pick(edit rng, if likely.is_empty() or rng.below(10) == 0 { nameable } else { likely })
}
