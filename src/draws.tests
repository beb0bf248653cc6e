// What the makers of random exports share.
import random { Rng }
import ./export { PickupRecord, StreetRecord }

// The stages in which an export is drawn from one seed.
pub type Stage = map | sides_and_u_turns | closures | mistakes

// Each stage has a generator of its own. So it doesn't repeat the numbers that another drew, and it
// doesn't change them if it's left out.
pub fn rng_for(stage: Stage, seed: u64) -> Rng { random.stream(seed, Int(stage)) }

pub fn pick<T: Copy>(edit rng: Rng, items: [T]) -> T { items[rng.below(items.size)] }

// Each is anywhere along any street, including its very ends.
pub fn random_pickups(edit rng: Rng, streets: [StreetRecord], count: Size) -> List<PickupRecord> {
  List.filled_by(count, n => {
    street = pick(edit rng, streets)
    PickupRecord { id: "p{n}", street: street.id, meters: rng.below(street.meters + 1) }
  })
}
