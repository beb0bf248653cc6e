// Compares the JSON that's written for random maps with the model in traffic_law.tests.
import ./document { Document, document_for }
import ./export { Export, PickupRecord }
import ./model_car { Car, Move, all_cars, cars_leaving, drivable_legs, move_along }
import ./output { LinkRecord, PieceRecord, PointRecord }
import ./random_maps { each_small_export, longest_restriction }
import ./tangled_maps { each_export }
import ./traffic_law {
  Leg, is_closed, is_illegal_anyway, is_u_turn, legal_routes, legal_turns, legs_of, may_turn_around,
  named_next, serves,
}

const most_legs = longest_restriction + 1

// A route between two pickups, with one piece for each street that it drives on.
data Trip { from: Text, to: Text, pieces: List<PieceRecord> = [], meters: Int = 0 }

fn legal_trips(map: Export) -> Set<Trip> {
  var trips = Set<Trip>()
  for from in map.pickups {
    for route in legal_routes(map, map.streets.filter(it => it.id == from.street), most_legs) {
      for to in map.pickups {
        if trip_along(map, route, from, to) is some(trip) { trips.add(trip) }
      }
    }
  }

  trips
}

fn trip_along(map: Export, route: [Leg], from: PickupRecord, to: PickupRecord) -> Trip? {
  if not serves(map, route[0], from) or not serves(map, route[route.size - 1], to) { return none }
  var trip = Trip { from: from.id, to: to.id }
  if route.size == 1 and from.meters == to.meters { return trip }

  for index, leg in route {
    length = leg.street.meters
    start = if index == 0 { from.meters } else if leg.is_forward { 0 } else { length }
    end = if index == route.size - 1 { to.meters } else if leg.is_forward { length } else { 0 }
    meters = if leg.is_forward { end - start } else { start - end }
    if meters < 0 { return none }

    trip.meters += meters
    trip.pieces.push(PieceRecord {
      street: leg.street.id,
      direction: if leg.is_forward { :forward } else { :backward },
      from_meters: u32(start),
      to_meters: u32(end),
    })
  }

  trip
}

// Every route of up to `most_legs` streets from a point, with the point that it ends at.
fn Document.walks_from(self, start: Int) -> List<(Int, Trip)> {
  var walks: List<(Int, Trip)> = [(start, Trip { from: "", to: "" })], done = 0
  while done < walks.size {
    (point, so_far) = copy walks[done]
    for link in @links.filter(link => link.from == point) {
      trip = @extended(so_far, link)
      if trip.pieces.size <= most_legs { walks.push((link.to, trip)) }
    }

    done += 1
  }

  walks
}

fn Document.extended(self, take trip: Trip, link: LinkRecord) -> Trip {
  trip.meters += link.meters
  for index, piece in link.streets {
    is_mid_street = index == 0 and @points[link.from].junction is none
    if is_mid_street and trip.pieces.pop() is some(before) {
      expect (piece.street, piece.direction, piece.from_meters)
        == (before.street, before.direction, before.to_meters)
      trip.pieces.push(PieceRecord { ..before, to_meters: piece.to_meters })
    } else {
      trip.pieces.push(piece)
    }
  }

  trip
}

test "the graph's trips are exactly the legal ones, by the same streets and meters" (seed: u64) {
  map = each_small_export(seed)
  document = document_for(map)
  var trips = Set<Trip>()
  for from in document.pickups {
    for (point, trip) in document.walks_from(from.depart) {
      for to in document.pickups.filter(stop => stop.arrive == point) {
        trips.add(Trip { ..trip, from: from.id, to: to.id })
      }
    }
  }

  legal = legal_trips(map)
  expect trips.difference(legal).keys() == []
  expect legal.difference(trips).keys() == []
}

test "a route from any point of the graph is legal" (seed: u64) {
  map = each_small_export(seed)
  document = document_for(map)
  legal = Set.of(
    legal_routes(map, map.streets, most_legs)
      .map(route => route.map(leg => (leg.street.id[..], leg.is_forward)))
  )
  for point in document.points {
    for (_, trip) in document.walks_from(point.id) {
      route = trip.pieces.map(piece => (piece.street[..], piece.direction is :forward))
      expect route.is_empty() or legal.has(route)
    }
  }
}

// The links from a point that cover some road.
fn Document.roads_from(self, point: Int) -> List<LinkRecord> {
  @links.filter(link => link.from == point and not link.streets.is_empty())
}

// Where the other links from a point lead.
fn Document.joined_to(self, point: Int) -> List<Int> {
  @links.filter(link => link.from == point and link.streets.is_empty()).map(link => link.to)
}

// Drives a link that begins with one of these moves. Returns the car after each of its pieces.
fn drive(map: Export, first_moves: [Move], link: LinkRecord) -> List<Car> {
  var cars = List<Car>(), moves = copy first_moves
  for piece in link.streets {
    if cars.last() is some(car) { moves = car.moves(map) }
    taken = moves.filter(move => move.piece == piece)
    expect taken.map(move => move.piece) == [piece]
    cars.push(taken[0].car)
  }

  cars
}

// The cars that set off from a pickup, each with the point that it starts at.
fn Document.departures(self, map: Export, index: Int) -> List<(Int, Car)> {
  cars = cars_leaving(map, map.pickups[index])
  points = @joined_to(@pickups[index].depart)
  expect points.size == cars.size and @roads_from(@pickups[index].depart) == []

  cars.map(car => {
    piece = car.moves(map)[0].piece
    facing = points.filter(point => @roads_from(point).any(link => link.streets[0] == piece))
    expect facing.size == 1
    (facing[0], car)
  })
}

test "however far a car drives from a pickup, the graph offers just its legal moves" (seed: u64) {
  map = each_export(seed)
  graph = document_for(map)
  var to_visit = List<(Int, Car)>(), visited = Set<(Int, Car)>()
  for index, _ in map.pickups { to_visit.append(graph.departures(map, index)) }

  while to_visit.pop() is some((point, car)) {
    if not visited.add((point, car)) { continue }
    for index, pickup in map.pickups {
      expect graph.joined_to(point).has(graph.pickups[index].arrive) == car.is_beside(map, pickup)
    }

    (links, moves) = (graph.roads_from(point), car.moves(map))
    expect links.size == moves.size
    expect Set.of(links.map(link => link.streets[0])) == Set.of(moves.map(move => move.piece))
    for link in links {
      cars = drive(map, moves, link)

      // A link hides no pickup and no choice.
      expect cars[..cars.size - 1].all(it => it.meters is none and it.moves(map).size == 1)
      to_visit.push((link.to, cars[cars.size - 1]))
    }
  }
}

test "however far a car drives from any point, it makes only legal moves" (seed: u64) {
  map = each_export(seed)
  graph = document_for(map)
  var to_visit = List<(Int, List<Move>)>(), visited = Set<(Int, Car)>()
  for point in graph.points {
    to_visit.push((point.id, drivable_legs(map).map(leg => move_along(map, [leg], point.meters))))
  }

  while to_visit.pop() is some((point, moves)) {
    for link in graph.roads_from(point) {
      cars = drive(map, moves, link)
      car = cars[cars.size - 1]
      if visited.add((link.to, car)) { to_visit.push((link.to, car.moves(map))) }
    }
  }
}

// So the two tests above needn't drive through one.
test "a link that covers no road can only begin or end a route" (seed: u64) {
  graph = document_for(each_export(seed))
  for link in graph.links {
    expect not graph.pickups.any(stop => link.to == stop.depart or link.from == stop.arrive)
    expect link.streets.is_empty()
      == graph.pickups.any(stop => link.from == stop.depart or link.to == stop.arrive)
  }
}

// Whether a point is where a piece starts, or else where it ends.
fn is_at(map: Export, point: PointRecord, piece: PieceRecord, is_start: Bool) -> Bool {
  street = map.streets.first_where(it => it.id == piece.street) else return false
  meters = if is_start { piece.from_meters } else { piece.to_meters }
  (junction, junction_meters) = if is_start == (piece.direction is :forward) {
    (street.from, 0)
  } else {
    (street.to, street.meters)
  }

  point == PointRecord { id: point.id, street: street.id, meters }
    or (point == PointRecord { id: point.id, junction } and meters == junction_meters)
}

test "a link begins and ends where its points say, and is as long as its pieces" (seed: u64) {
  map = each_export(seed)
  graph = document_for(map)
  for id, point in graph.points { expect point.id == id }
  for id, link in graph.links {
    expect link.id == id
    expect link.meters == link.streets.sum(it => (Int(it.to_meters) - it.from_meters).abs())

    (from, to) = (graph.points[link.from], graph.points[link.to])
    if link.streets.is_empty() {
      expect PointRecord { ..from, id: to.id } == to
    } else {
      expect is_at(map, from, link.streets[0], is_start: true)
      expect is_at(map, to, link.streets[link.streets.size - 1], is_start: false)
    }
  }
}

test "a pickup's points are where the export puts it" (seed: u64) {
  map = each_export(seed)
  graph = document_for(map)
  expect graph.pickups.map(stop => stop.id[..]) == map.pickups.map(pickup => pickup.id[..])
  for index, pickup in map.pickups {
    for id in [graph.pickups[index].depart, graph.pickups[index].arrive] {
      expect graph.points[id]
        == PointRecord { id, street: pickup.street, meters: u32(pickup.meters) }
    }
  }
}

test "pickups at one spot share their points exactly when the same directions serve them" (
  seed: u64,
) {
  map = each_export(seed)
  stops = document_for(map).pickups

  // A pickup on a closed street keeps the points that it has when the street is open.
  all_open = Export { ..map, closed_streets: [] }
  for i, a in map.pickups {
    for j, b in map.pickups {
      are_alike = cars_leaving(all_open, a) == cars_leaving(all_open, b)
      expect (stops[i].depart == stops[j].depart) == are_alike
      expect (stops[i].arrive == stops[j].arrive) == are_alike
    }
  }
}

test "a side on a one-way street changes nothing" (seed: u64) {
  map = each_export(seed)
  var without = copy map
  for edit pickup in without.pickups {
    if map.streets.any(it => it.id == pickup.street and it.one_way) { pickup.side = none }
  }

  expect document_for(map) == document_for(without)
}

test "a junction with one way in and one way out is left only on a ring or to turn around" (
  seed: u64,
) {
  document = document_for(each_export(seed))
  for point in document.points.filter(point => point.junction is not none) {
    ways_in = document.links.filter(link => link.to == point.id)
    ways_out = document.links.filter(link => link.from == point.id)
    if ways_in.size == 1 and ways_out.size == 1 {
      (arriving, leaving) =
        (ways_in[0].streets[ways_in[0].streets.size - 1], ways_out[0].streets[0])
      turns_around = arriving.street == leaving.street and arriving.direction != leaving.direction
      expect turns_around or ways_in == ways_out
    }
  }
}

test "a turn is reported if it's required but illegal, with the restrictions that require it" (
  seed: u64,
) {
  map = each_small_export(seed)
  reports = document_for(map).contradictions
  var disputed = Set<(Text, Text, Text)>()
  for route in legal_routes(map, map.streets, longest_restriction - 1) {
    last = route[route.size - 1]
    for restriction in map.restrictions.filter(it => it.kind is :mandatory) {
      for required in named_next(map, restriction, route) {
        if not is_illegal_anyway(map, route, required) { continue }
        disputed.add((last.end(), last.street.id, required.street.id))
        here = reports.filter(it => it.at == last.end() and it.from == last.street.id)
        expect here.size == 1 and here[0].restrictions.has(restriction.id)
      }
    }
  }

  expect Set.of(reports.flat_map(it => it.closed.map(street => (it.at, it.from, street))))
    == disputed
}

test "a restriction that begins on a closed street, or the wrong way, changes nothing" (seed: u64) {
  map = each_export(seed)
  binding = map.restrictions.filter(it => legs_of(map, it)[0].is_open(map))
  expect document_for(map) == document_for(Export { ..map, restrictions: binding })
}

// The points that one or more links lead to from a point.
fn Document.reached_from(self, start: Int) -> Set<Int> {
  var reached = Set<Int>()
  for _ in @points {
    for link in @links {
      if link.from == start or reached.has(link.from) { reached.add(link.to) }
    }
  }

  reached
}

test "a car can drive between any two pickups that aren't stranded" (seed: u64) {
  document = document_for(each_small_export(seed))
  served = document.pickups.filter(stop => not document.stranded.any(it => it.pickup == stop.id))
  for from in served {
    reached = document.reached_from(from.depart)
    expect served.all(to => reached.has(to.arrive))
  }
}

test "no more pickups are stranded than the best of the longest circuits misses" (seed: u64) {
  map = each_small_export(seed)
  document = document_for(map)
  reached = document.points.map(point => document.reached_from(point.id))
  var circuits = List<(Int, Int)>()
  for point in document.points.filter(point => reached[point.id].has(point.id)) {
    is_on_circuit = document.points.map(it => {
      reached[point.id].has(it.id) and reached[it.id].has(point.id)
    })

    links = document.links.filter(link => is_on_circuit[link.from])
    pieces = links.filter(link => is_on_circuit[link.to]).flat_map(link => link.streets)
    driven = map.streets.filter(street => pieces.any(piece => piece.street == street.id))
    passed = document.pickups.count(stop => links.any(link => link.to == stop.arrive))
    circuits.push((driven.sum(street => street.meters), passed))
  }

  if circuits.max() is some((_, passed)) {
    expect document.stranded.size <= document.pickups.size - passed
  }
}

// Each place where the graph lets a car turn around, as the piece that it arrives by.
fn Document.u_turns(self) -> List<PieceRecord> {
  var arriving = List<PieceRecord>()
  for link in @links.filter(link => not link.streets.is_empty()) {
    for index, piece in link.streets {
      onward = match link.streets.get(index + 1) {
        some(next) => [next]
        none => @roads_from(link.to).map(next => next.streets[0])
      }

      if onward.any(it => it.street == piece.street and it.direction != piece.direction) {
        arriving.push(piece)
      }
    }
  }

  arriving
}

// The legs after which a restriction makes some car turn around, and it does.
fn forced_u_turns(map: Export) -> List<Leg> {
  var forced = List<Leg>()
  for car in all_cars(map) {
    turn = legal_turns(map, car.recent).first_where(leg => is_u_turn(car.leg(), leg)) else continue
    if map.restrictions.any(
      it => it.kind is :mandatory and named_next(map, it, car.recent).has(turn)
    ) {
      forced.push(car.leg())
    }
  }

  forced
}

test "the graph turns around only where cars may, or where some car is really made to" (seed: u64) {
  map = each_export(seed)
  forced = forced_u_turns(map)
  for piece in document_for(map).u_turns() {
    for leg in drivable_legs(map) {
      is_piece = leg.street.id == piece.street and leg.is_forward == (piece.direction is :forward)
      if is_piece and not may_turn_around(map, leg) { expect forced.has(leg) }
    }
  }
}

test "no link covers a closed street or touches a pickup on one, which is stranded" (seed: u64) {
  map = each_export(seed)
  graph = document_for(map)
  for link in graph.links {
    expect not link.streets.any(piece => is_closed(map, piece.street))
  }

  for index, pickup in map.pickups {
    if not is_closed(map, pickup.street) { continue }
    stop = graph.pickups[index]
    expect stop.depart != stop.arrive
    expect not graph.links.any(link => link.from == stop.depart or link.to == stop.arrive)
    expect graph.stranded.has(output.StrandedRecord {
      pickup: pickup.id,
      reason: :no_way_in_or_out,
    })
  }
}

test "every point at a junction has a link" (seed: u64) {
  graph = document_for(each_export(seed))
  for point in graph.points.filter(point => point.junction is not none) {
    expect graph.links.any(link => link.from == point.id or link.to == point.id)
  }
}

// The export with its closed streets deleted by hand, along with all that names them.
fn without_closed_streets(map: Export) -> Export {
  streets = map.streets.filter(it => not is_closed(map, it.id))
  junctions = Set.of(streets.flat_map(it => [it.from, it.to]))

  // Deleting a street can leave a bend, and closing one can't.
  var turnarounds = Set.of(map.turnarounds)
  for street in map.streets.filter(it => is_closed(map, it.id)) {
    if map.u_turns is :junctions { turnarounds.extend([street.from, street.to]) }
  }

  Export {
    ..map,
    streets,
    closed_streets: [],
    barriers: map.barriers.filter(name => junctions.has(name)),
    turnarounds: turnarounds.keys().filter(name => junctions.has(name)),
    restrictions: map.restrictions.filter(it => not it.streets.any(id => is_closed(map, id))),
    pickups: map.pickups.filter(it => not is_closed(map, it.street)),
  }
}

test "closing streets leaves the same shortest trips as deleting them" (seed: u64) {
  var map = each_small_export(seed)

  // A mandatory turn into a closed street still binds, where a deleted one wouldn't.
  map.restrictions = map.restrictions.filter(it => {
    it.kind is :ban or not it.streets[1..].any(id => is_closed(map, id))
  })

  (closed, deleted) = (document_for(map), document_for(without_closed_streets(map)))
  for from in deleted.pickups {
    for to in deleted.pickups {
      expect closed.distance(from.id, to.id) == deleted.distance(from.id, to.id)
    }
  }
}
