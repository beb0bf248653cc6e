import ./conversion
import ./export { City }
import ./sketch { city_of, restriction }

fn stranded_in(city: City) -> List<Text> {
  conversion.convert(city).stranded.map(it => "{city.pickups[it.pickup].name} {it.reason.name}")
}

test "a pickup is stranded if a car can't get in, or can't get out" {
  city =
    city_of("A-B I>A B>O Y-Z", pickups: [("AB", 1), ("AB", 2), ("IA", 1), ("BO", 1), ("YZ", 1)])
  expect stranded_in(city) == ["IA1 no_way_in", "BO1 no_way_out", "YZ1 no_way_in_or_out"]
}

test "pickups behind a barrier are stranded, even if they're connected to each other" {
  pickups: List<(Str, u32)> = [("XY", 1), ("XY", 2), ("AX", 0), ("AX", 1), ("AX", 100)]
  expect stranded_in(city_of("A-X X-Y", pickups: pickups)) == []
  expect stranded_in(city_of("A-X X-Y", barriers: "X", pickups: pickups))
    == ["XY1 no_way_in_or_out", "XY2 no_way_in_or_out"]
}

test "a disputed turn can strand a pickup" {
  dispute = [restriction("1", :mandatory, "AB BC", "B"), restriction("2", :ban, "AB BC", "B")]
  expect stranded_in(city_of("A-Z A>B B>C C>A", pickups: [("BC", 1)])) == []
  expect stranded_in(city_of("A-Z A>B B>C C>A", dispute, pickups: [("BC", 1)])) == ["BC1 no_way_in"]
}

test "of two networks with as many pickups, the longer is the main one" {
  expect stranded_in(city_of(each("Y-Z A-B B-C", "A-B B-C Y-Z"), pickups: [("YZ", 1), ("AB", 1)]))
    == ["YZ1 no_way_in_or_out"]
}

test "every pickup is stranded if a car can never come back" {
  expect stranded_in(city_of("A>B", pickups: [("AB", 1), ("AB", 2)]))
    == ["AB1 no_way_in_or_out", "AB2 no_way_in_or_out"]
}

test "an empty map has nothing stranded" { expect stranded_in(city_of("")) == [] }
