// What the terms in routes.stet mean for a driver and for a fare. They're worded apart from those
// terms, to catch a slip there.
part of routes

import ./roads { meters_of }
import ./streets { Place }
import ./turns { Rule }

// The links that cover a trip are as long as its streets, less the parts that it doesn't drive.
pub proof fn a_path_is_as_long_as_its_trip(map: StreetMap, links: [Link], trip: Trip) {
  require covers(map, pieces_of(links), trip.start, trip.lanes, trip.end)
  claim links.sum(link => meters_of(link.pieces))
    == trip_meters(map, trip.start, trip.lanes, trip.end)

  links_add_up(links)
  pieces_add_up(map, pieces_of(links), trip.start, trip.lanes, trip.end)
}

spec fn trip_meters(map: StreetMap, start: Int, lanes: [Lane], end: Int) -> Int {
  first = lanes.first() else return 0
  last = lanes[lanes.size - 1]
  behind = if first.direction is :forward { start } else { map.length(first.street) - start }
  ahead = if last.direction is :forward { map.length(last.street) - end } else { end }
  lanes.sum(lane => map.length(lane.street)) - behind - ahead
}

// A rider never has to cross the street, at either end of a trip. No other lane is ruled out.
pub proof fn a_trip_keeps_to_the_curbs(city: City, from: Place, trip: Trip, to: Place) {
  require trip.lanes.size > 0, is_legal(city, trip.lanes)
  require trip.start == from.meters, trip.end == to.meters

  spec first = trip.lanes[0]
  spec last = trip.lanes[trip.lanes.size - 1]
  claim is_legal_trip(city, :on_street(from), trip, :on_street(to))
    == (is_at_curb(from, first)
      and is_at_curb(to, last)
      and (trip.lanes.size > 1 or trip_meters(city.map, trip.start, trip.lanes, trip.end) >= 0))
}

spec fn is_at_curb(place: Place, lane: Lane) -> Bool {
  match place.facing {
    some(direction) => lane == Lane { street: place.street, direction }
    none => lane.street == place.street
  }
}

// A driver never goes the wrong way down a one-way street.
pub proof fn no_route_goes_the_wrong_way(city: City, route: [Lane], at: Size) {
  require is_legal(city, route), at < route.size
  claim city.map.streets.get(Int(route[at].street)) is some(street)
    and if street.is_one_way { route[at].direction is :forward }

  each_turn_is_allowed(city, [], route, at)
}

// No link covers any part of a closed street, so no route does.
pub proof fn no_link_covers_a_closed_street(city: City, graph: Roads, link: Link, piece: Piece) {
  require is_true_to(city, graph), graph.links.has(link), link.pieces.has(piece)
  claim not city.map.is_closed(piece.lane.street)

  spec path = GraphPath { from: link.from, links: [link], to: link.to }
  prove graph.is_path(path.from, path.links, path.to)
  prove pieces_of(path.links) == link.pieces
  prove every trip: Trip {
    if is_legal(city, trip.lanes)
        and covers(city.map, link.pieces, trip.start, trip.lanes, trip.end) {
      not city.map.is_closed(piece.lane.street)
    }
  } by {
    pieces_are_on_the_lanes(city.map, link.pieces, trip.start, trip.lanes, trip.end)
    no_route_uses_a_closed_street(city, trip.lanes)
  }
}

// No drive begins or ends at a pickup on a closed street, even one at its very end.
pub proof fn no_drive_serves_a_closed_street(
  city: City,
  graph: Roads,
  pickup: Size,
  path: GraphPath,
) {
  require is_true_to(city, graph), pickup < city.pickups.size
  require city.map.is_closed(city.pickups[pickup].place.street)
  require graph.is_path(path.from, path.links, path.to), not pieces_of(path.links).is_empty()
  claim path.from != graph.stops[pickup].depart and path.to != graph.stops[pickup].arrive

  prove every trip: Trip {
    if is_legal(city, trip.lanes) {
      every lane in trip.lanes { not city.map.is_closed(lane.street) }
    }
  } by {
    no_route_uses_a_closed_street(city, trip.lanes)
  }
}

proof fn no_route_uses_a_closed_street(city: City, route: [Lane]) {
  require is_legal(city, route)
  claim every lane in route { not city.map.is_closed(lane.street) }

  prove every at in 0..route.size { not city.map.is_closed(route[at].street) } by {
    each_turn_is_allowed(city, [], route, at)
  }
}

// A driver never drives all of a ban's lanes in a row, anywhere in a route, whatever else is
// mandatory.
pub proof fn no_route_has_a_banned_turn(city: City, route: [Lane], ban: Rule, at: Size) {
  require is_legal(city, route), city.rules.list.has(ban), ban.kind is :ban
  require at + ban.lanes.size <= route.size
  claim route[at..at + ban.lanes.size] != ban.lanes

  spec last = at + ban.lanes.size - 1
  each_turn_is_allowed(city, [], route, last)
}

// A driver who has begun a mandatory turn, or come to a barrier, takes no other way on.
pub proof fn no_route_leaves_a_mandatory_turn(
  city: City,
  route: [Lane],
  rule: Rule,
  at: Size,
  driven: Size,
) {
  require is_legal(city, route), city.rules.list.has(rule), rule.kind is not :ban
  require 1 <= driven < rule.lanes.size, at + driven < route.size
  claim if route[at..at + driven] == rule.lanes[..driven] {
    route[at + driven] == rule.lanes[driven]
  }

  each_turn_is_allowed(city, [], route, at + driven)
}

// A route is only illegal if one of its turns is.
pub proof fn nothing_else_is_illegal(city: City, route: [Lane]) {
  require every at, lane in route { may_enter(city, route[..at], lane) }
  claim is_legal(city, route)

  the_rest_may_be_driven(city, route, 0)
}

proof fn the_rest_may_be_driven(city: City, route: [Lane], from: Int) {
  require 0 <= from <= route.size, every at, lane in route { may_enter(city, route[..at], lane) }
  decreases route.size - from
  claim may_drive(city, route[..from], route[from..])

  if from == route.size { return }
  the_rest_may_be_driven(city, route, from + 1)
}

proof fn each_turn_is_allowed(city: City, past: [Lane], route: [Lane], at: Int) {
  require may_drive(city, past, route), 0 <= at < route.size
  decreases at
  claim may_enter(city, past + route[..at], route[at])

  if at == 0 { return }
  each_turn_is_allowed(city, past + [route[0]], route[1..], at - 1)
}

proof fn pieces_are_on_the_lanes(
  map: StreetMap,
  pieces: [Piece],
  start: Int,
  lanes: [Lane],
  end: Int,
) {
  decreases pieces.size
  claim if covers(map, pieces, start, lanes, end) {
    every piece in pieces { lanes.has(piece.lane) }
  }

  if pieces.size == 0 or lanes.size == 0 { return }
  pieces_are_on_the_lanes(map, pieces[1..], pieces[0].end, lanes, end)
  pieces_are_on_the_lanes(map, pieces[1..], pieces[0].end, lanes[1..], end)
}

proof fn links_add_up(links: [Link]) {
  claim links.sum(link => meters_of(link.pieces)) == meters_of(pieces_of(links))

  if links.size > 0 { links_add_up(links[1..]) }
}

proof fn pieces_add_up(map: StreetMap, pieces: [Piece], start: Int, lanes: [Lane], end: Int) {
  decreases pieces.size
  claim if covers(map, pieces, start, lanes, end) {
    meters_of(pieces) == trip_meters(map, start, lanes, end)
  }

  if pieces.size == 0 or lanes.size == 0 { return }
  pieces_add_up(map, pieces[1..], pieces[0].end, lanes, end)
  pieces_add_up(map, pieces[1..], pieces[0].end, lanes[1..], end)
}
