import ./city { City }
import ./conversion
import ./document { document_for }
import ./export { Export }
import ./model_car { all_cars, drivable_legs }
import ./random_maps { each_export }
import ./sketch { city_of, restriction }
import ./traffic_law { Leg, is_u_turn, legal_turns, may_turn_around, named_next }

// The streets on which a car can come to X and turn around there.
fn turning_at_x(city: City) -> Text {
  map = city.map
  x = map.junctions.find_where(it => it.name == "X") else panic("the sketch has no X")
  map.entries(JunctionId(x))
    .filter(lane => count_open(city.rules, map, [lane, lane.reversed()]) == 2)
    .map(lane => map.streets[lane.street].name)
    .join(" ")
}

test "under `listed`, a car turns around at a crossing only if it has a turnaround or a barrier" {
  crossing = "A-X B-X C>X X>D"
  expect turning_at_x(city_of(crossing)) == "AX BX"
  expect turning_at_x(city_of(crossing, u_turns: :listed, turnarounds: "A")) == ""
  expect turning_at_x(city_of(crossing, u_turns: :listed, turnarounds: "X")) == "AX BX"
  expect turning_at_x(city_of(crossing, barriers: "X", u_turns: :listed)) == "AX BX"
}

test "one-way signs can make a dead end, but restrictions can't" {
  expect turning_at_x(city_of(each("A-X", "A-X B>X C>X"), u_turns: :listed)) == "AX"
  expect turning_at_x(city_of(each("A-X X>B", "A-X X>X", "X-X"), u_turns: :listed)) == ""

  no_way_on = [restriction("r", :ban, "AX XB", "X")]
  expect turning_at_x(city_of("A-X X>B", no_way_on, u_turns: :listed)) == ""
}

test "under `listed`, a mandatory U-turn is open to all on its street, unless it's disputed" {
  streets = "V>A W>A A-X B-X C-X"
  u_turn = restriction("r", :mandatory, "WA AX AX", "A")
  ban = restriction("s", :ban, each("WA AX AX", "WA AX"), "A")
  expect turning_at_x(city_of(streets, [u_turn], u_turns: :listed)) == "AX"
  expect turning_at_x(city_of(streets, [u_turn, ban], u_turns: :listed)) == ""
}

test "under either setting, a turnaround opens a bend" {
  u_turns = each(Setting.all)
  expect turning_at_x(city_of("A-X B-X", u_turns: u_turns)) == ""
  expect turning_at_x(city_of("A-X B-X", u_turns: u_turns, turnarounds: "X")) == "AX BX"
}

test "a turnaround overrides no restriction or one-way street, and contradicts none" {
  signs = [restriction("r", :ban, "AX AX", "X"), restriction("s", :mandatory, "BX CX", "X")]
  city = city_of("A-X B-X C-X D>X", signs, u_turns: each(Setting.all), turnarounds: "X")
  expect turning_at_x(city) == "CX"
  expect conversion.convert(city).contradictions.is_empty()
}

test "under either setting, closing the other ways out makes a dead end" {
  (streets, closed) = each(("A-X B-X", "BX"), ("A-X B-X X>C D>X", "BX XC"), ("A-X X-X", "XX"))
  expect turning_at_x(city_of(streets, u_turns: each(Setting.all), closed: closed)) == "AX"
}

test "a restriction can forbid turning around at a closed street" {
  sign = each(restriction("r", :ban, "AX AX", "X"), restriction("r", :mandatory, "AX BX", "X"))
  expect turning_at_x(city_of("A-X B-X", [sign], u_turns: each(Setting.all), closed: "BX")) == ""
}

test "closing one street of three makes neither a bend nor a dead end" {
  expect turning_at_x(city_of("A-X B-X C-X", closed: "CX")) == "AX BX"
  expect turning_at_x(city_of("A-X B-X C-X", u_turns: :listed, closed: "CX")) == ""
}

test "a mandatory U-turn doesn't open if a closed street keeps every car from following it" {
  u_turn = [restriction("r", :mandatory, "VW WA AX AX", "W")]
  streets = "V>W W>A Z-A A-X B-X"
  expect turning_at_x(city_of(streets, u_turn)) == "AX"
  expect turning_at_x(city_of(streets, u_turn, closed: each("VW", "WA"))) == ""
}

// The legs after which a restriction makes some car turn around, and it does.
fn forced_u_turns(map: Export) -> List<Leg> {
  var forced = List<Leg>()
  for car in all_cars(map) {
    turn = legal_turns(map, car.recent).first_where(leg => is_u_turn(car.leg(), leg)) else continue
    if map.restrictions.any(
      it => it.kind is :mandatory and named_next(map, it, car.recent).has(turn)
    ) {
      forced.push(car.leg())
    }
  }

  forced
}

test "the graph turns around only where cars may, or where some car is really made to" (seed: u64) {
  map = each_export(seed)
  forced = forced_u_turns(map)
  for piece in document_for(map).u_turns() {
    for leg in drivable_legs(map) {
      is_piece = leg.street.id == piece.street and leg.is_forward == (piece.direction is :forward)
      if is_piece and not may_turn_around(map, leg) { expect forced.has(leg) }
    }
  }
}
