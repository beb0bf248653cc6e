import graph
import ./document { document_for }
import ./export { Export, PickupRecord, Side }
import ./model_car { cars_leaving }
import ./output { PointRecord }
import ./random_maps { each_export }
import ./resolver
import ./sketch { city_of, restriction, sketch }

// What a route engine finds as the shortest way from one pickup to another.
fn distance(city: City, from: Size, to: Size) -> Int? {
  paved = pave(city, copies.explore(city))
  edges = paved.links.map(link => (Int(link.from), Int(link.to)))
  engine = graph.Network.from_edges(paved.points.size, edges) else panic("a link has no point")
  costs = paved.links.map(link => u32(link.meters()))
  path = try engine.shortest_path(Int(paved.stops[from].depart), Int(paved.stops[to].arrive), costs)
  path.edges.sum(edge => Int(costs[edge]))
}

test "pickups on one street are as far apart as their places" {
  two_way = city_of("A-B", pickups: [("AB", 70), ("AB", 20)])
  expect distance(two_way, 0, 1) == 50 and distance(two_way, 1, 0) == 50

  one_way = city_of("A>B B>A", pickups: [("AB", 70), ("AB", 20)])
  expect distance(one_way, 0, 1) == 150 and distance(one_way, 1, 0) == 50
}

test "a ban binds a car that passes a pickup, but not one that sets off from it" {
  city = city_of("A>B B>C C>D", [restriction("r", :ban, "AB BC CD", "B")], pickups: [
    ("AB", 10),
    ("BC", 20),
    ("CD", 30),
  ])
  expect distance(city, 0, 1) == 110 and distance(city, 1, 2) == 110
  expect distance(city, 0, 2) is none
}

test "a car can't turn around at a pickup to get past a ban" {
  city = city_of("A>X X>B X-C", [restriction("r", :ban, "AX XB", "X")], pickups: [
    ("AX", 100),
    ("XB", 0),
    ("XC", 1),
  ])
  expect distance(city, 0, 1) == 200
}

test "a mandatory U-turn at a bend stays closed to every car if it's disputed, or past a dispute" {
  no_right_turn = restriction("q", :ban, "VA AO", "A")
  u_turn = restriction("r", :mandatory, "WA AX AX", "A")
  ban = restriction("s", :ban, each("WA AX AX", "WA AX"), "A")
  city =
    city_of("W>A V>A A>O A-X X-B", [no_right_turn, u_turn, ban], pickups: [("VA", 100), ("AO", 0)])

  // The car turns around at the dead end B, and not at the bend X.
  expect distance(city, 0, 1) == 400
}

// Three pickups at one spot on AB: on its right, on its left, and with no side.
fn curbs_at(meters: u32, streets: Str) -> City {
  sides: List<Side?> = [:right, :left, none]
  pickups =
    List.filled_by(3, n => PickupRecord { id: "p{n}", street: "AB", meters, side: sides[n] })
  resolver.resolve(Export { ..sketch(streets), drive_on: :right, pickups })
}

test "crossing the street takes a real drive, even at its very ends" {
  meters = u32(each(0, 30, 100))
  city = curbs_at(meters, "X-A A-B B-Y")

  // A and B are bends, so the car turns around at X or Y.
  expect distance(city, 0, 1) == 400 - 2 * Int(meters)
  expect distance(city, 1, 0) == 200 + 2 * Int(meters)
}

test "pickups at one spot are 0 meters apart if any direction serves both" {
  city = curbs_at(u32(each(0, 30, 100)), "X-A A-B B-Y")
  curb = each(0, 1)
  expect distance(city, curb, 2) == 0 and distance(city, 2, curb) == 0

  one_way = curbs_at(30, "A>B")
  expect distance(one_way, 0, 1) == 0 and distance(one_way, 1, 0) == 0
}

test "a car goes around a closed street, whichever way it's heading" {
  city = city_of("A-B B-C C-D D-A", pickups: [("AB", 90), ("CD", 10)], closed: "BC")
  expect distance(city, 0, 1) == 280 and distance(city, 1, 0) == 280
}

test "a pickup on a closed street has no route, even from its very end or to its own spot" {
  spot = ("BC", u32(each(0, 50, 100)))
  city = city_of("A-B B-C C-A", pickups: [spot, ("AB", 100), ("CA", 0)], closed: "BC")
  other = each(0..3)
  expect distance(city, 0, other) is none and distance(city, other, 0) is none
}

test "a mandatory turn into a closed street still binds, so cars come by another street" {
  streets = "A-X X-B X-C A-D D-X"
  must = [restriction("r", :mandatory, "AX XB", "X")]
  pickups: List<(Str, u32)> = [("AX", 90), ("XC", 10)]
  expect distance(city_of(streets, pickups: pickups, closed: "XB"), 0, 1) == 20
  expect distance(city_of(streets, must, pickups: pickups, closed: "XB"), 0, 1) == 300
}

test "a pickup's points are where the export puts it" (seed: u64) {
  map = each_export(seed)
  graph = document_for(map)
  expect graph.pickups.map(stop => stop.id[..]) == map.pickups.map(pickup => pickup.id[..])
  for index, pickup in map.pickups {
    for id in [graph.pickups[index].depart, graph.pickups[index].arrive] {
      expect graph.points[id]
        == PointRecord { id, street: pickup.street, meters: u32(pickup.meters) }
    }
  }
}

test "pickups at one spot share their points exactly when the same directions serve them" (
  seed: u64,
) {
  map = each_export(seed)
  stops = document_for(map).pickups

  // A pickup on a closed street keeps the points that it has when the street is open.
  all_open = Export { ..map, closed_streets: [] }
  for i, a in map.pickups {
    for j, b in map.pickups {
      are_alike = cars_leaving(all_open, a) == cars_leaving(all_open, b)
      expect (stops[i].depart == stops[j].depart) == are_alike
      expect (stops[i].arrive == stops[j].arrive) == are_alike
    }
  }
}

test "a side on a one-way street changes nothing" (seed: u64) {
  map = each_export(seed)
  var without = copy map
  for edit pickup in without.pickups {
    if map.streets.any(it => it.id == pickup.street and it.one_way) { pickup.side = none }
  }

  expect document_for(map) == document_for(without)
}
