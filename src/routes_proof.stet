// Lemmas about trips and the pieces that cover them.
part of routes

pub proof fn a_trip_shows_a_drive_is_legal(
  city: City,
  from: Point,
  pieces: [Piece],
  to: Point,
  trip: Trip,
) {
  require trip.lanes.size > 0, is_legal(city, trip.lanes)
  require covers(city.map, pieces, trip.start, trip.lanes, trip.end)
  require is_start(city.map, from, trip.lanes[0], trip.start)
  require is_end(city.map, to, trip.lanes[trip.lanes.size - 1], trip.end)
  claim is_legal_drive(city, from, pieces, to)

  if trip.lanes.size == 1 {
    pieces_go_forward(city.map, pieces, trip.start, trip.lanes, trip.end)
  }
}

proof fn pieces_go_forward(map: StreetMap, pieces: [Piece], start: Int, lanes: [Lane], end: Int) {
  require lanes.size == 1, covers(map, pieces, start, lanes, end)
  decreases pieces.size
  claim along(map, lanes[0], start) <= along(map, lanes[0], end)

  if pieces.size > 0 {
    pieces_go_forward(map, pieces[1..], pieces[0].end, lanes, end)
  }
}

pub proof fn a_path_shows_a_trip(map: StreetMap, graph: Roads, path: GraphPath, trip: Trip) {
  require graph.is_path(path.from, path.links, path.to)
  require covers(map, pieces_of(path.links), trip.start, trip.lanes, trip.end)
  claim has_trip(map, graph, path.from, trip, path.to)
}

pub proof fn staying_put_is_a_trip(map: StreetMap, graph: Roads, at: PointId, trip: Trip) {
  require trip.lanes.size == 1, trip.start == trip.end
  claim has_trip(map, graph, at, trip, at)

  a_path_shows_a_trip(map, graph, GraphPath { from: at, links: [], to: at }, trip)
}

// `rest` is what's left of the trip after the link, which has at most one piece.
pub proof fn a_link_leads_into_a_trip(
  map: StreetMap,
  graph: Roads,
  link: Link,
  trip: Trip,
  rest: Trip,
  to: PointId,
) {
  require graph.links.has(link), has_trip(map, graph, link.to, rest, to)
  require if link.pieces is [piece] {
    rest.start == piece.end
      and rest.end == trip.end
      and ((goes_on(map, trip.start, trip.lanes, piece) and rest.lanes == trip.lanes)
        or (turns_off(map, trip.start, trip.lanes, piece) and rest.lanes == trip.lanes[1..]))
  } else {
    link.pieces.is_empty() and rest == trip
  }

  claim has_trip(map, graph, link.from, trip, to)

  unfold has_trip(map, graph, link.to, rest, to)
  prove every path: GraphPath {
    if graph.is_path(link.to, path.links, to)
        and covers(map, pieces_of(path.links), rest.start, rest.lanes, rest.end) {
      has_trip(map, graph, link.from, trip, to)
    }
  } by {
    spec links = [link] + path.links
    prove links[1..] == path.links
    prove pieces_of(links) == link.pieces + pieces_of(path.links)
    prove pieces_of(links)[link.pieces.size..] == pieces_of(path.links)
    a_path_shows_a_trip(map, graph, GraphPath { from: link.from, links, to }, trip)
  }
}
