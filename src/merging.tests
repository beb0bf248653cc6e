import ./city { City }
import ./document { document_for }
import ./export { Export }
import ./model_car { cars_leaving, drivable_legs, move_along, networks, reached_from }
import ./random_maps { each_export }
import ./resolver
import ./sketch { city_of, restriction }
import ./tangled_maps { tangled_export }

// Each copy's junction, in alphabetical order.
fn junctions(city: City) -> Text {
  simplify(city, copies.explore(city)).copies
    .map(it => city.map.junctions[it.approach.junction].name)
    .sorted()
    .join("")
}

test "a ban on a turn that was impossible anyway copies nothing" {
  expect junctions(city_of("A-X B-X C>X", [restriction("r", :ban, "AX CX", "X")])) == "ABCX"
}

test "approaches with the same bans share a copy" {
  bans = [restriction("r", :ban, "AX CX", "X"), restriction("s", :ban, "BX CX", "X")]
  expect junctions(city_of("A-X B-X C-X", bans)) == "ABCXX"
}

test "a long ban copies nothing if a short one covers it" {
  long = restriction("long", :ban, "AB BC CD", "B")
  expect junctions(city_of("A>B X>B B>C C>D C>Y", [long])) == "ABBCCDXY"
  expect junctions(city_of("A>B X>B B>C C>D C>Y", [long, restriction("short", :ban, "BC CD", "C")]))
    == "ABCXY"
}

test "a street that no car can enter is kept only for a pickup on it" {
  ban = restriction("r", :ban, "AB BC", "B")
  expect junctions(city_of("A>B B>C", [ban])) == "AB"
  expect junctions(city_of("A>B B>C", [ban], pickups: [("BC", 1)])) == "ABC"
}

test "a junction is left out if all of its streets are closed, but the road beyond one is kept" {
  expect junctions(city_of("A-B B-C C>D", closed: "BC CD")) == "AB"
  expect junctions(city_of("A>B B>C", closed: "AB")) == "BC"
}

// The fewest streets that cars from two copies drive together before their open turns differ.
fn legs_until_different(layout: Layout, a: CopyId, b: CopyId) -> Int? {
  var pairs = Map.of_pairs([((a, b), 0)]), done = 0
  while done < pairs.size {
    (pair, legs) = (pairs.key_at(done), pairs.value_at(done))
    (ours, theirs) = (layout.copies[pair.0].exits, layout.copies[pair.1].exits)
    if ours.map(exit => exit.lane) != theirs.map(exit => exit.lane) { return legs }
    for index, exit in ours {
      _ = pairs.position_or_insert((exit.to, theirs[index].to), legs + 1)
    }

    done += 1
  }

  none
}

// That number, for every two copies of a junction.
fn differences(map: Export) -> List<Int?> {
  city = resolver.resolve(map)
  layout = simplify(city, copies.explore(city))
  var found = List<Int?>()
  for a: CopyId, first in layout.copies {
    for b: CopyId, second in layout.copies {
      if a < b and first.approach.junction == second.approach.junction {
        found.push(legs_until_different(layout, a, b))
      }
    }
  }

  found
}

test "some route tells any two copies of a junction apart" (seed: u64) {
  expect differences(each_export(seed)).all(legs => legs is not none)
}

test "many tangled maps have copies that differ only after more than five streets" {
  var count = 0
  for seed in 0..100 {
    if differences(tangled_export(u64(seed))).any(it => it is some(legs) and legs > 5) {
      count += 1
    }
  }

  expect count >= 10
}

test "the graph has just the road that a car can get to" (seed: u64) {
  map = each_export(seed)
  legs = drivable_legs(map)
  entering = legs
    .filter(leg => not legs.any(other => other.end() == leg.start()))
    .map(leg => move_along(map, [leg]))
  sources = entering.map(move => move.car)
    + map.pickups.flat_map(pickup => cars_leaving(map, pickup))
    + networks(map).map(network => network[0])
  moves = entering + (sources + reached_from(map, sources).keys()).flat_map(car => car.moves(map))
  expect Set.of(document_for(map).links.flat_map(link => link.streets))
    == Set.of(moves.map(move => move.piece))
}

test "every point at a junction has a link" (seed: u64) {
  graph = document_for(each_export(seed))
  for point in graph.points.filter(point => point.junction is not none) {
    expect graph.links.any(link => link.from == point.id or link.to == point.id)
  }
}
