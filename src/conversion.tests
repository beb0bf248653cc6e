// Compares the routes in the JSON that's written for random maps with those of the model in
// traffic_law.tests. A random test of just one step belongs with that step.
import ./document { Document, Trip, document_for }
import ./export { Export, PickupRecord }
import ./model_car { Car, Move, cars_leaving, drivable_legs, move_along }
import ./output { LinkRecord, PieceRecord, PointRecord }
import ./random_maps { each_export, each_small_export }
import ./small_maps { longest_small_restriction }
import ./traffic_law { Leg, legal_routes, serves }

const most_legs = longest_small_restriction + 1

fn legal_trips(map: Export) -> Set<Trip> {
  var trips = Set<Trip>()
  for from in map.pickups {
    for route in legal_routes(map, map.streets.filter(it => it.id == from.street), most_legs) {
      for to in map.pickups {
        if trip_along(map, route, from, to) is some(trip) { trips.add(trip) }
      }
    }
  }

  trips
}

fn trip_along(map: Export, route: [Leg], from: PickupRecord, to: PickupRecord) -> Trip? {
  if not serves(map, route[0], from) or not serves(map, route[route.size - 1], to) { return none }
  var trip = Trip { from: from.id, to: to.id }
  if route.size == 1 and from.meters == to.meters { return trip }

  for index, leg in route {
    length = leg.street.meters
    start = if index == 0 { from.meters } else if leg.is_forward { 0 } else { length }
    end = if index == route.size - 1 { to.meters } else if leg.is_forward { length } else { 0 }
    meters = if leg.is_forward { end - start } else { start - end }
    if meters < 0 { return none }

    trip.meters += meters
    trip.pieces.push(PieceRecord {
      street: leg.street.id,
      direction: if leg.is_forward { :forward } else { :backward },
      from_meters: u32(start),
      to_meters: u32(end),
    })
  }

  trip
}

test "the graph's trips are exactly the legal ones, by the same streets and meters" (seed: u64) {
  map = each_small_export(seed)
  document = document_for(map)
  var trips = Set<Trip>()
  for from in document.pickups {
    for (point, trip) in document.walks_from(from.depart, most_legs) {
      for to in document.pickups.filter(stop => stop.arrive == point) {
        trips.add(Trip { ..trip, from: from.id, to: to.id })
      }
    }
  }

  legal = legal_trips(map)
  expect trips.difference(legal).keys() == []
  expect legal.difference(trips).keys() == []
}

test "a route from any point of the graph is legal" (seed: u64) {
  map = each_small_export(seed)
  document = document_for(map)
  legal = Set.of(
    legal_routes(map, map.streets, most_legs)
      .map(route => route.map(leg => (leg.street.id[..], leg.is_forward)))
  )
  for point in document.points {
    for (_, trip) in document.walks_from(point.id, most_legs) {
      route = trip.pieces.map(piece => (piece.street[..], piece.direction is :forward))
      expect route.is_empty() or legal.has(route)
    }
  }
}

// Drives a link that begins with one of these moves. Returns the car after each of its pieces.
fn drive(map: Export, first_moves: [Move], link: LinkRecord) -> List<Car> {
  var cars = List<Car>(), moves = copy first_moves
  for piece in link.streets {
    if cars.last() is some(car) { moves = car.moves(map) }
    taken = moves.filter(move => move.piece == piece)
    expect taken.map(move => move.piece) == [piece]
    cars.push(taken[0].car)
  }

  cars
}

// The cars that set off from a pickup, each with the point that it starts at.
fn departures(graph: Document, map: Export, index: Int) -> List<(Int, Car)> {
  cars = cars_leaving(map, map.pickups[index])
  points = graph.joined_to(graph.pickups[index].depart)
  expect points.size == cars.size and graph.roads_from(graph.pickups[index].depart) == []

  cars.map(car => {
    piece = car.moves(map)[0].piece
    facing = points.filter(point => graph.roads_from(point).any(link => link.streets[0] == piece))
    expect facing.size == 1
    (facing[0], car)
  })
}

test "however far a car drives from a pickup, the graph offers just its legal moves" (seed: u64) {
  map = each_export(seed)
  graph = document_for(map)
  var to_visit = List<(Int, Car)>(), visited = Set<(Int, Car)>()
  for index, _ in map.pickups { to_visit.append(departures(graph, map, index)) }

  while to_visit.pop() is some((point, car)) {
    if not visited.add((point, car)) { continue }
    for index, pickup in map.pickups {
      expect graph.joined_to(point).has(graph.pickups[index].arrive) == car.is_beside(map, pickup)
    }

    (links, moves) = (graph.roads_from(point), car.moves(map))
    expect links.size == moves.size
    expect Set.of(links.map(link => link.streets[0])) == Set.of(moves.map(move => move.piece))
    for link in links {
      cars = drive(map, moves, link)

      // A link hides no pickup and no choice.
      expect cars[..cars.size - 1].all(it => it.meters is none and it.moves(map).size == 1)
      to_visit.push((link.to, cars[cars.size - 1]))
    }
  }
}

test "however far a car drives from any point, it makes only legal moves" (seed: u64) {
  map = each_export(seed)
  graph = document_for(map)
  var to_visit = List<(Int, List<Move>)>(), visited = Set<(Int, Car)>()
  for point in graph.points {
    to_visit.push((point.id, drivable_legs(map).map(leg => move_along(map, [leg], point.meters))))
  }

  while to_visit.pop() is some((point, moves)) {
    for link in graph.roads_from(point) {
      cars = drive(map, moves, link)
      car = cars[cars.size - 1]
      if visited.add((link.to, car)) { to_visit.push((link.to, car.moves(map))) }
    }
  }
}

// So the two tests above needn't drive through one.
test "a link that covers no road can only begin or end a route" (seed: u64) {
  graph = document_for(each_export(seed))
  for link in graph.links {
    expect not graph.pickups.any(stop => link.to == stop.depart or link.from == stop.arrive)
    expect link.streets.is_empty()
      == graph.pickups.any(stop => link.from == stop.depart or link.to == stop.arrive)
  }
}

// Whether a point is where a piece starts, or else where it ends.
fn is_at(map: Export, point: PointRecord, piece: PieceRecord, is_start: Bool) -> Bool {
  street = map.streets.first_where(it => it.id == piece.street) else return false
  meters = if is_start { piece.from_meters } else { piece.to_meters }
  (junction, junction_meters) = if is_start == (piece.direction is :forward) {
    (street.from, 0)
  } else {
    (street.to, street.meters)
  }

  point == PointRecord { id: point.id, street: street.id, meters }
    or (point == PointRecord { id: point.id, junction } and meters == junction_meters)
}

test "a link begins and ends where its points say, and is as long as its pieces" (seed: u64) {
  map = each_export(seed)
  graph = document_for(map)
  for id, point in graph.points { expect point.id == id }
  for id, link in graph.links {
    expect link.id == id
    expect link.meters == link.streets.sum(it => (Int(it.to_meters) - it.from_meters).abs())

    (from, to) = (graph.points[link.from], graph.points[link.to])
    if link.streets.is_empty() {
      expect PointRecord { ..from, id: to.id } == to
    } else {
      expect is_at(map, from, link.streets[0], is_start: true)
      expect is_at(map, to, link.streets[link.streets.size - 1], is_start: false)
    }
  }
}
