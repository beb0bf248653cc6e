// Lemmas about trips and the pieces that cover them.
part of routes

pub proof fn a_trip_shows_a_drive_is_legal(
  city: City,
  from: Point,
  pieces: [Piece],
  to: Point,
  trip: Trip,
) {
  require trip.lanes.size > 0, is_legal(city, trip.lanes)
  require covers(city.map, pieces, trip.start, trip.lanes, trip.end)
  require is_start(city.map, from, trip.lanes[0], trip.start)
  require is_end(city.map, to, trip.lanes[trip.lanes.size - 1], trip.end)
  claim is_legal_drive(city, from, pieces, to)

  if trip.lanes.size == 1 {
    pieces_go_forward(city.map, pieces, trip.start, trip.lanes, trip.end)
  }

  prove is_legal_trip(city, from, trip, to)
}

proof fn pieces_go_forward(map: StreetMap, pieces: [Piece], start: Int, lanes: [Lane], end: Int) {
  require lanes.size == 1, covers(map, pieces, start, lanes, end)
  decreases pieces.size
  claim along(map, lanes[0], start) <= along(map, lanes[0], end)

  if pieces.size > 0 {
    pieces_go_forward(map, pieces[1..], pieces[0].end, lanes, end)
  }
}
