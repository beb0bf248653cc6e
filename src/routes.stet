// What a legal route on the real map is. These are the terms of the claims about each step of the
// conversion, and none of them is compiled into the program.
part promises_proof, routes_proof

import ./city { City }
import ./roads { GraphPath, Link, Piece, Point, PointId, Roads, pieces_of }
import ./streets { Lane, StreetMap }

// What the spec promises of a graph.
pub spec fn is_true_to(city: City, graph: Roads) -> Bool {
  has_only_legal_paths(city, graph)
    and has_every_legal_trip(city, graph)
    and has_every_pickup(city, graph)
}

// Every path through the graph, however long, stands for a legal drive between its two points.
pub spec fn has_only_legal_paths(city: City, graph: Roads) -> Bool {
  every path: GraphPath {
    if graph.is_path(path.from, path.links, path.to) and not path.links.is_empty() {
      graph.point(path.from) is some(from)
        and graph.point(path.to) is some(to)
        and is_legal_drive(city, from, pieces_of(path.links), to)
    }
  }
}

// Every legal trip between two pickups, however long, has a path that covers just its road.
pub spec fn has_every_legal_trip(city: City, graph: Roads) -> Bool {
  graph.stops.size == city.pickups.size and every i, from in city.pickups {
    every j, to in city.pickups {
      every trip: Trip {
        if is_legal_trip(city, :on_street(from.place), trip, :on_street(to.place)) {
          has_trip(city.map, graph, graph.stops[i].depart, trip, graph.stops[j].arrive)
        }
      }
    }
  }
}

// Both of each pickup's points are at its place.
pub spec fn has_every_pickup(city: City, graph: Roads) -> Bool {
  graph.stops.size == city.pickups.size and every i, pickup in city.pickups {
    graph.point(graph.stops[i].depart) == Point.on_street(pickup.place)
      and graph.point(graph.stops[i].arrive) == Point.on_street(pickup.place)
  }
}

pub spec fn has_trip(map: StreetMap, graph: Roads, from: PointId, trip: Trip, to: PointId) -> Bool {
  opaque
  any path: GraphPath {
    path.from == from
      and path.to == to
      and graph.is_path(from, path.links, to)
      and covers(map, pieces_of(path.links), trip.start, trip.lanes, trip.end)
  }
}

pub spec fn is_legal_drive(city: City, from: Point, pieces: [Piece], to: Point) -> Bool {
  (pieces.is_empty() and from == to) or any trip: Trip {
    is_legal_trip(city, from, trip, to)
      and covers(city.map, pieces, trip.start, trip.lanes, trip.end)
  }
}

// A route that may begin and end mid-street, so many meters from its first and last streets'
// `from`.
pub spec data Trip { start: Int, lanes: List<Lane>, end: Int }

pub spec fn is_legal_trip(city: City, from: Point, trip: Trip, to: Point) -> Bool {
  first = trip.lanes.first() else return false
  is_legal(city, trip.lanes)
    and is_start(city.map, from, first, trip.start)
    and is_end(city.map, to, trip.lanes[trip.lanes.size - 1], trip.end)
    and (trip.lanes.size > 1
      or along(city.map, first, trip.start) <= along(city.map, first, trip.end))
}

pub spec data Route { lanes: List<Lane> }

pub spec fn is_legal(city: City, route: [Lane]) -> Bool { may_drive(city, [], route) }

// Whether a car that has driven `past` may go on to drive a route.
pub spec fn may_drive(city: City, past: [Lane], route: [Lane]) -> Bool {
  decreases route.size

  lane = route.first() else return true
  may_enter(city, past, lane) and may_drive(city, past + [lane], route[1..])
}

pub spec fn may_enter(city: City, past: [Lane], lane: Lane) -> Bool {
  city.map.can_drive(lane)
    and (past.is_empty() or city.map.head(past[past.size - 1]) == city.map.tail(lane))
    and not city.rules.forbid(past, lane)
}

pub spec fn is_start(map: StreetMap, point: Point, lane: Lane, meters: Int) -> Bool {
  match point {
    :junction(junction) => map.tail(lane) == junction and meters == start_of(map, lane)
    :on_street(place) => place.is_served_by(lane) and place.meters == meters
  }
}

pub spec fn is_end(map: StreetMap, point: Point, lane: Lane, meters: Int) -> Bool {
  match point {
    :junction(junction) => map.head(lane) == junction and meters == finish_of(map, lane)
    :on_street(place) => place.is_served_by(lane) and place.meters == meters
  }
}

// Whether these pieces are the road that a trip drives, in order and with no gap or overlap.
pub spec fn covers(map: StreetMap, pieces: [Piece], start: Int, lanes: [Lane], end: Int) -> Bool {
  decreases pieces.size

  piece = pieces.first() else return lanes.size == 1 and start == end
  (goes_on(map, start, lanes, piece) and covers(map, pieces[1..], piece.end, lanes, end))
    or (turns_off(map, start, lanes, piece)
      and covers(map, pieces[1..], piece.end, lanes[1..], end))
}

pub spec fn goes_on(map: StreetMap, start: Int, lanes: [Lane], piece: Piece) -> Bool {
  lanes.size > 0 and is_piece_of(map, lanes[0], start, piece)
}

pub spec fn turns_off(map: StreetMap, start: Int, lanes: [Lane], piece: Piece) -> Bool {
  lanes.size > 1
    and start == finish_of(map, lanes[0])
    and is_piece_of(map, lanes[1], start_of(map, lanes[1]), piece)
}

pub spec fn is_piece_of(map: StreetMap, lane: Lane, start: Int, piece: Piece) -> Bool {
  piece.lane == lane
    and piece.start == start
    and 0 <= along(map, lane, start) <= along(map, lane, piece.end) <= map.length(lane.street)
}

// How far a car has driven down a lane when it's at `meters` on the lane's street.
pub spec fn along(map: StreetMap, lane: Lane, meters: Int) -> Int {
  if lane.direction is :forward { meters } else { map.length(lane.street) - meters }
}

pub spec fn start_of(map: StreetMap, lane: Lane) -> Int {
  if lane.direction is :forward { 0 } else { map.length(lane.street) }
}

pub spec fn finish_of(map: StreetMap, lane: Lane) -> Int {
  if lane.direction is :forward { map.length(lane.street) } else { 0 }
}
