import ./export { City }
import ./random_maps { random_export }
import ./sketch { city_of, restriction }

// Each copy's junction, in alphabetical order.
fn junctions(city: City) -> Text {
  simplify(city.map, copies.explore(city)).copies
    .map(it => city.map.junctions[it.approach.junction].name)
    .sorted()
    .join("")
}

test "a ban on a turn that was impossible anyway copies nothing" {
  expect junctions(city_of("A-X B-X C>X", [restriction("r", :ban, "AX CX", "X")])) == "ABCX"
}

test "approaches with the same bans share a copy" {
  bans = [restriction("r", :ban, "AX CX", "X"), restriction("s", :ban, "BX CX", "X")]
  expect junctions(city_of("A-X B-X C-X", bans)) == "ABCXX"
}

test "a long ban copies nothing if a short one covers it" {
  long = restriction("long", :ban, "AB BC CD", "B")
  expect junctions(city_of("A>B X>B B>C C>D C>Y", [long])) == "ABBCCDXY"
  expect junctions(city_of("A>B X>B B>C C>D C>Y", [long, restriction("short", :ban, "BC CD", "C")]))
    == "ABCXY"
}

test "a street that no car can enter is kept only for a pickup on it" {
  ban = restriction("r", :ban, "AB BC", "B")
  expect junctions(city_of("A>B B>C", [ban])) == "AB"
  expect junctions(city_of("A>B B>C", [ban], pickups: [("BC", 1)])) == "ABC"
}

// Whether the same routes of up to `legs` streets are open from two copies.
fn have_same_routes(layout: Layout, a: CopyId, b: CopyId, legs: Int) -> Bool {
  if legs == 0 or a == b { return true }
  (ours, theirs) = (layout.copies[a].exits, layout.copies[b].exits)
  if ours.map(exit => exit.lane) != theirs.map(exit => exit.lane) { return false }
  for index, exit in ours {
    if not have_same_routes(layout, exit.to, theirs[index].to, legs - 1) { return false }
  }

  true
}

test "some route tells any two copies of a junction apart" (seed: u64) {
  city = export.resolve(random_export(seed))
  layout = simplify(city.map, copies.explore(city))
  for a: CopyId, first in layout.copies {
    for b: CopyId, second in layout.copies {
      if a < b and first.approach.junction == second.approach.junction {
        expect not have_same_routes(layout, a, b, random_maps.longest_restriction)
      }
    }
  }
}
