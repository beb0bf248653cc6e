// The random exports that tests run on. Each is a small or a tangled map, in one of four variants.
import ./draws { pick, rng_for }
import ./export { Export, PickupRecord, Side }
import ./small_maps { small_export }
import ./tangled_maps { tangled_export }

// Runs the test that calls it on each variant of a small map, and of a tangled one.
pub fn each_export(seed: u64) -> Export {
  map = if each(true, false) { small_export(seed) } else { tangled_export(seed) }
  each_variant(map, seed)
}

// The same with just the small map, for a test that's too slow on a tangled one.
pub fn each_small_export(seed: u64) -> Export { each_variant(small_export(seed), seed) }

fn each_variant(take map: Export, seed: u64) -> Export {
  if each(false, true) { add_sides_turnarounds_and_u_turns(edit map, seed) }
  if each(false, true) { close_streets(edit map, seed) }
  map
}

fn add_sides_turnarounds_and_u_turns(edit map: Export, seed: u64) {
  var rng = rng_for(:sides_and_u_turns, seed)
  if rng.below(3) > 0 { map.u_turns = :listed }
  for _ in 0..rng.below(3) { map.turnarounds.push_unique(pick(edit rng, map.streets).to) }

  // Some pickups get a neighbor at the same spot, which may be across the street.
  for pickup in copy map.pickups {
    if rng.below(3) == 0 {
      map.pickups.push(PickupRecord { ..pickup, id: "near-{pickup.id}" })
    }
  }

  map.drive_on = Side.all[rng.below(2)]
  for edit pickup in map.pickups {
    if rng.below(3) > 0 { pickup.side = Side.all[rng.below(2)] }
  }
}

fn close_streets(edit map: Export, seed: u64) {
  var rng = rng_for(:closures, seed)
  for _ in 0..1 + rng.below(3) {
    map.closed_streets.push_unique(pick(edit rng, map.streets).id)
  }
}
