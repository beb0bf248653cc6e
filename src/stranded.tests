import ./city { City }
import ./conversion
import ./document { document_for }
import ./export { Export, PickupRecord, Side, StreetRecord }
import ./model_car { Car, cars_leaving, networks, reached_from }
import ./output { StrandedRecord }
import ./random_maps { each_export, each_small_export }
import ./resolver
import ./sketch { city_of, restriction, sketch }

fn stranded_in(city: City) -> List<Text> {
  conversion.convert(city).stranded.map(it => "{city.pickups[it.pickup].name} {it.reason.name}")
}

test "a pickup is stranded if a car can't get in, or can't get out" {
  city =
    city_of("A-B I>A B>O Y-Z", pickups: [("AB", 1), ("AB", 2), ("IA", 1), ("BO", 1), ("YZ", 1)])
  expect stranded_in(city) == ["IA1 no_way_in", "BO1 no_way_out", "YZ1 no_way_in_or_out"]
}

test "pickups behind a barrier are stranded, even if they're connected to each other" {
  pickups: List<(Str, u32)> = [("XY", 1), ("XY", 2), ("AX", 0), ("AX", 1), ("AX", 100)]
  expect stranded_in(city_of("A-X X-Y", pickups: pickups)) == []
  expect stranded_in(city_of("A-X X-Y", barriers: "X", pickups: pickups))
    == ["XY1 no_way_in_or_out", "XY2 no_way_in_or_out"]
}

test "a disputed turn can strand a pickup" {
  dispute = [restriction("1", :mandatory, "AB BC", "B"), restriction("2", :ban, "AB BC", "B")]
  expect stranded_in(city_of("A-Z A>B B>C C>A", pickups: [("BC", 1)])) == []
  expect stranded_in(city_of("A-Z A>B B>C C>A", dispute, pickups: [("BC", 1)])) == ["BC1 no_way_in"]
}

test "a pickup is stranded if it's on a closed street, or cut off by one" {
  pickups: List<(Str, u32)> = [("AB", 1), ("AB", 2), ("BC", 0), ("CD", 1)]
  expect stranded_in(city_of("A-B B-Z B-C C-D C-Y", pickups: pickups, closed: "BC"))
    == ["BC0 no_way_in_or_out", "CD1 no_way_in_or_out"]

  ring = "A-B B>C C>D D>A"
  expect stranded_in(city_of(ring, pickups: [("CD", 1)], closed: "BC")) == ["CD1 no_way_in"]
  expect stranded_in(city_of(ring, pickups: [("CD", 1)], closed: "DA")) == ["CD1 no_way_out"]
}

test "the longer of two networks is the main one" {
  expect stranded_in(city_of(each("Y-Z A-B B-C", "A-B B-C Y-Z"), pickups: [("YZ", 1), ("AB", 1)]))
    == ["YZ1 no_way_in_or_out"]
}

test "of two networks with as much road, the one with more pickups is the main one" {
  pickups: List<(Str, u32)> = [("YZ", 1), ("AB", 1), ("AB", 2)]
  expect stranded_in(city_of(each("Y-Z A-B", "A-B Y-Z"), pickups: pickups))
    == ["YZ1 no_way_in_or_out"]
}

test "a street counts once toward a network's road, however many links cover it" {
  pickups: List<(Str, u32)> = [("AB", 1), ("XP", 1)]
  bans = [restriction("1", :ban, "XP XQ", "X"), restriction("2", :ban, "XQ XR", "X")]
  expect stranded_in(city_of("A-B B-C C-D D-E X-P X-Q X-R", bans, pickups: pickups))
    == ["XP1 no_way_in_or_out"]
  expect stranded_in(city_of("A>B B>C C>A X-P P-Q", pickups: pickups)) == ["XP1 no_way_in_or_out"]
}

test "a network passes a pickup only in a direction that serves it" {
  (busy, quiet) = each((Side.left, Side.right), (Side.right, Side.left))
  pickups: List<PickupRecord> = [
    PickupRecord { id: "hotel", street: "AB", meters: 1, side: busy },
    PickupRecord { id: "cafe", street: "BC", meters: 1, side: quiet },
    PickupRecord { id: "bank", street: "CA", meters: 1, side: busy },
  ]

  // With nowhere to turn around, each direction of the ring is a network.
  ring = Export { ..sketch("A-B B-C C-A"), drive_on: :right, pickups }
  expect stranded_in(resolver.resolve(ring)) == ["cafe no_way_in_or_out"]
}

test "every pickup is stranded if a car can never come back" {
  expect stranded_in(city_of("A>B", pickups: [("AB", 1), ("AB", 2)]))
    == ["AB1 no_way_in_or_out", "AB2 no_way_in_or_out"]
}

test "an empty map has nothing stranded" { expect stranded_in(city_of("")) == [] }

// How much road a network has, and how many pickups it passes.
fn rank(map: Export, network: [Car]) -> (Int, Int) {
  pickups = map.pickups.count(pickup => network.any(car => car.is_beside(map, pickup)))
  driven = map.streets.filter(street => network.any(car => car.leg().street == street))
  (driven.sum(street => street.meters), pickups)
}

fn stranded_from(map: Export, network: [Car]) -> List<StrandedRecord> {
  arriving = reached_from(map, network)
  map.pickups.filter_map(pickup => {
    gets_in = arriving.any(car => car.is_beside(map, pickup))
    leaving = reached_from(map, cars_leaving(map, pickup))
    gets_out = network.any(car => leaving.has(car))
    if gets_in and gets_out { return none }

    reason: Reason = if gets_in {
      :no_way_out
    } else if gets_out {
      :no_way_in
    } else {
      :no_way_in_or_out
    }

    StrandedRecord { pickup: pickup.id, reason }
  })
}

test "the stranded pickups and their reasons are exactly the model's" (seed: u64) {
  map = each_export(seed)
  listed = document_for(map).stranded
  candidates = networks(map)
  if candidates.map(it => rank(map, it)).max() is some(best) {
    // Networks that tie on both counts have an equal right to be the main one.
    expect candidates.any(it => rank(map, it) == best and listed == stranded_from(map, it))
  } else {
    expect listed == stranded_from(map, [])
  }
}

test "just the pickups outside a town are stranded, if it has most of the road" (seed: u64) {
  outside = each_export(seed)
  var map = copy outside
  meters = outside.streets.sum(street => street.meters) + 1
  map.streets.push(StreetRecord { id: "town", from: "T", to: "U", meters })
  if each(true, false) {
    map.pickups.push(PickupRecord { id: "hotel", street: "town", meters })
  }

  expect document_for(map).stranded
    == outside.pickups.map(it => StrandedRecord { pickup: it.id, reason: :no_way_in_or_out })
}

test "a car can drive between any two pickups that aren't stranded" (seed: u64) {
  document = document_for(each_small_export(seed))
  served = document.pickups.filter(stop => not document.stranded.any(it => it.pickup == stop.id))
  for from in served {
    reached = document.reached_from(from.depart)
    expect served.all(to => reached.has(to.arrive))
  }
}
