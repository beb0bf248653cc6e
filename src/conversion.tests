// Compares the JSON that's written for random maps with the model in traffic_law.tests.
import json { Json }
import ./export { Export, PickupRecord }
import ./output {
  ContradictionRecord, LinkRecord, PieceRecord, PointRecord, StopRecord, StrandedRecord,
}
import ./random_maps { longest_restriction, random_export }
import ./traffic_law { Leg, legal_routes, legal_turns, named_next }

const most_legs = longest_restriction + 1

data Document is Json {
  points: List<PointRecord>,
  links: List<LinkRecord>,
  pickups: List<StopRecord>,
  stranded: List<StrandedRecord>,
  contradictions: List<ContradictionRecord>,
}

fn document_for(map: Export) -> Document {
  city = export.resolve(map)
  var written = List<u8>()
  output.write(city, convert(city), bytes => written.extend(bytes))
  json.decode_strict<Document>(written)
}

// A route between two pickups, with one piece for each street that it drives on.
data Trip { from: Text, to: Text, pieces: List<PieceRecord> = [], meters: Int = 0 }

fn legal_trips(map: Export) -> Set<Trip> {
  var trips = Set<Trip>()
  for from in map.pickups {
    for route in legal_routes(map, map.streets.filter(it => it.id == from.street), most_legs) {
      for to in map.pickups {
        if trip_along(route, from, to) is some(trip) { trips.add(trip) }
      }
    }
  }

  trips
}

fn trip_along(route: [Leg], from: PickupRecord, to: PickupRecord) -> Trip? {
  if route[route.size - 1].street.id != to.street { return none }
  var trip = Trip { from: from.id, to: to.id }
  if route.size == 1 and from.meters == to.meters { return trip }

  for index, leg in route {
    length = leg.street.meters
    start = if index == 0 { from.meters } else if leg.is_forward { 0 } else { length }
    end = if index == route.size - 1 { to.meters } else if leg.is_forward { length } else { 0 }
    meters = if leg.is_forward { Int(end) - start } else { Int(start) - end }
    if meters < 0 { return none }

    trip.meters += meters
    trip.pieces.push(PieceRecord {
      street: leg.street.id,
      direction: if leg.is_forward { :forward } else { :backward },
      from_meters: start,
      to_meters: end,
    })
  }

  trip
}

// Every route of up to `most_legs` streets from a point, with the point that it ends at.
fn Document.walks_from(self, start: Int) -> List<(Int, Trip)> {
  var walks: List<(Int, Trip)> = [(start, Trip { from: "", to: "" })], done = 0
  while done < walks.size {
    (point, so_far) = copy walks[done]
    for link in @links.filter(link => link.from == point) {
      trip = @extended(so_far, link)
      if trip.pieces.size <= most_legs { walks.push((link.to, trip)) }
    }

    done += 1
  }

  walks
}

fn Document.extended(self, take trip: Trip, link: LinkRecord) -> Trip {
  trip.meters += link.meters
  for index, piece in link.streets {
    is_mid_street = index == 0 and @points[link.from].junction is none
    if is_mid_street and trip.pieces.pop() is some(before) {
      expect (piece.street, piece.direction, piece.from_meters)
        == (before.street, before.direction, before.to_meters)
      trip.pieces.push(PieceRecord { ..before, to_meters: piece.to_meters })
    } else {
      trip.pieces.push(piece)
    }
  }

  trip
}

test "the graph's trips are exactly the legal ones, by the same streets and meters" (seed: u64) {
  map = random_export(seed)
  document = document_for(map)
  var trips = Set<Trip>()
  for from in document.pickups {
    for (point, trip) in document.walks_from(from.depart) {
      for to in document.pickups.filter(stop => stop.arrive == point) {
        trips.add(Trip { ..trip, from: from.id, to: to.id })
      }
    }
  }

  legal = legal_trips(map)
  expect trips.difference(legal).keys() == []
  expect legal.difference(trips).keys() == []
}

test "a route from any point of the graph is legal" (seed: u64) {
  map = random_export(seed)
  document = document_for(map)
  legal = Set.of(
    legal_routes(map, map.streets, most_legs)
      .map(route => route.map(leg => (leg.street.id[..], leg.is_forward)))
  )
  for point in document.points {
    for (_, trip) in document.walks_from(point.id) {
      route = trip.pieces.map(piece => (piece.street[..], piece.direction is :forward))
      expect route.is_empty() or legal.has(route)
    }
  }
}

test "a junction with one way in and one way out is left only on a ring or to turn around" (
  seed: u64,
) {
  document = document_for(random_export(seed))
  for point in document.points.filter(point => point.junction is not none) {
    ways_in = document.links.filter(link => link.to == point.id)
    ways_out = document.links.filter(link => link.from == point.id)
    if ways_in.size == 1 and ways_out.size == 1 {
      (arriving, leaving) =
        (ways_in[0].streets[ways_in[0].streets.size - 1], ways_out[0].streets[0])
      turns_around = arriving.street == leaving.street and arriving.direction != leaving.direction
      expect turns_around or ways_in == ways_out
    }
  }
}

test "a turn is reported if it's required but illegal, with the restrictions that require it" (
  seed: u64,
) {
  map = random_export(seed)
  reports = document_for(map).contradictions
  var disputed = Set<(Text, Text, Text)>()
  for route in legal_routes(map, map.streets, longest_restriction - 1) {
    last = route[route.size - 1]
    for restriction in map.restrictions.filter(it => it.kind is :mandatory) {
      for required in named_next(map, restriction, route) {
        if legal_turns(map, route).has(required) { continue }
        disputed.add((last.end(), last.street.id, required.street.id))
        here = reports.filter(it => it.at == last.end() and it.from == last.street.id)
        expect here.size == 1 and here[0].restrictions.has(restriction.id)
      }
    }
  }

  expect Set.of(reports.flat_map(it => it.closed.map(street => (it.at, it.from, street))))
    == disputed
}

// The points that one or more links lead to from a point.
fn Document.reached_from(self, start: Int) -> Set<Int> {
  var reached = Set<Int>()
  for _ in @points {
    for link in @links {
      if link.from == start or reached.has(link.from) { reached.add(link.to) }
    }
  }

  reached
}

test "a car can drive between any two pickups that aren't stranded" (seed: u64) {
  document = document_for(random_export(seed))
  served = document.pickups.filter(stop => not document.stranded.any(it => it.pickup == stop.id))
  for from in served {
    reached = document.reached_from(from.depart)
    expect served.all(to => reached.has(to.arrive))
  }
}

test "no more pickups are stranded than the best circuit misses" (seed: u64) {
  document = document_for(random_export(seed))
  reached = document.points.map(point => document.reached_from(point.id))
  for point in document.points.filter(point => reached[point.id].has(point.id)) {
    passed = document.pickups.count(stop => document.links.any(link => {
      link.to == stop.arrive
        and reached[point.id].has(link.from)
        and reached[link.from].has(point.id)
    }))

    expect document.stranded.size <= document.pickups.size - passed
  }
}
