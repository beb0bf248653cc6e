// What the makers of random exports share.
import random { Rng }
import ./export { PickupRecord, StreetRecord }

pub fn pick<T: Copy>(edit rng: Rng, items: [T]) -> T { items[rng.below(items.size)] }

// Each is anywhere along any street, including its very ends.
pub fn random_pickups(edit rng: Rng, streets: [StreetRecord], count: Size) -> List<PickupRecord> {
  List.filled_by(count, n => {
    street = pick(edit rng, streets)
    PickupRecord { id: "p{n}", street: street.id, meters: rng.below(street.meters + 1) }
  })
}
