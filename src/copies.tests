import ./sketch { city_of, restriction }

// For each copy of a junction, the streets that a car may leave it by.
fn exits_at(city: City, name: Str) -> List<Text> {
  explore(city).copies
    .filter(it => city.map.junctions[it.approach.junction].name == name)
    .map(it => it.exits.map(exit => city.map.streets[exit.lane.street].name).join(" "))
}

test "a junction with no rules has one copy" {
  expect exits_at(city_of("A-X B-X C>X"), "X") == ["AX BX"]
}

test "a restricted approach gets its own copy" {
  streets = "A-X B-X C-X"
  expect exits_at(city_of(streets, [restriction("r", :ban, "AX BX", "X")]), "X")
    == ["AX BX CX", "AX CX"]
  expect exits_at(city_of(streets, [restriction("r", :mandatory, "AX BX", "X")]), "X")
    == ["AX BX CX", "BX"]
}

test "a ban on a U-turn across a divided road copies the junctions on both sides" {
  city = city_of("A>B B>C D>E E>F B-E B-N E-S", [restriction("r", :ban, "AB BE EF", "B")])
  expect exits_at(city, "B") == ["BC BE BN", "BC BE BN"]
  expect exits_at(city, "E") == ["EF BE ES", "BE ES"]
}

// The first copy in these is the plain one, which no car arrives at.
test "a car can only turn around at a barrier" {
  expect exits_at(city_of("A-X B-X C>X", barriers: "X"), "X") == ["AX BX", "AX", "BX", ""]
}

test "a car can't turn around at a bend, unless a restriction makes it" {
  expect exits_at(city_of("A-X B-X"), "X") == ["AX BX", "BX", "AX"]
  expect exits_at(city_of("A-X B-X", [restriction("r", :mandatory, "AX AX", "X")]), "X")
    == ["AX BX", "AX", "AX"]
}

test "a restriction that no car can come under doesn't let cars turn around at a bend" {
  wrong_way = restriction("r", :mandatory, "AW AX AX", "A")
  expect exits_at(city_of("A-X B-X A>W", [wrong_way]), "X") == ["AX BX", "BX", "AX"]
}

test "nor does one whose cars are stopped on the way, by a one-way street or a barrier" {
  u_turn = restriction("r", :mandatory, "VW AW AX AX", "W")
  expect exits_at(city_of("V>W A>W A-X B-X", [u_turn]), "X") == ["AX BX", "BX", "AX"]
  expect exits_at(city_of("V>W A-W A-X B-X", [u_turn], barriers: "W"), "X") == ["AX BX", "BX", "AX"]
}

test "a car can turn around where a two-way street meets a one-way one" {
  expect exits_at(city_of("A-X B>X"), "X") == ["AX"]
}
