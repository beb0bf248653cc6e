// Which links a Paver has to lay, and why every legal trip between pickups then has a path.
part of paving

import ./routes { Route, has_every_legal_trip, has_every_pickup, has_trip, is_legal_trip }

spec fn Paver.has_pickups(self) -> Bool {
  pickups = @city.pickups
  @roads.stops.size == pickups.size and every i, pickup in pickups {
    @has_stop(pickup.place, @roads.stops[i]) and every j, other in pickups {
      if other.place == pickup.place { @roads.stops[j] == @roads.stops[i] }
    }
  }
}

spec fn Paver.has_stop(self, place: Place, stop: Stop) -> Bool {
  is_stop_at(@roles, stop, place) and every lane: Lane {
    if @city.map.can_drive(lane) and place.is_served_by(lane) {
      is_listed(@stops, lane, (place.meters, stop))
    }
  }
}

spec fn is_listed(
  by_lane: Map<Lane, List<(Meters, Stop)>>,
  lane: Lane,
  stop: (Meters, Stop),
) -> Bool {
  by_lane.get(lane) is some(stops) and stops.has(stop)
}

spec fn joining(from: PointId, to: PointId) -> Link { Link { from, to, pieces: [] } }

// The link from a point on an exit to the passing at `index`, or past the last to the junction.
spec fn link_ahead(
  map: StreetMap,
  exit: Exit,
  from: PointId,
  start: Meters,
  passings: [Passing],
  index: Int,
) -> Link {
  if passings.get(index) is some(next) {
    Link { from, to: next.point, pieces: [Piece { lane: exit.lane, start, end: next.meters }] }
  } else {
    Link {
      from,
      to: point_of(exit.to),
      pieces: [Piece { lane: exit.lane, start, end: u32(finish_of(map, exit.lane)) }],
    }
  }
}

spec fn Paver.joins_arrivals(self, passings: [Passing]) -> Bool {
  every it in passings { @roads.links.has(joining(it.point, it.stop.arrive)) }
}

spec fn Paver.joins_departures(self, passings: [Passing]) -> Bool {
  every it in passings { @roads.links.has(joining(it.stop.depart, it.point)) }
}

// Whether the road goes on from the first `count` of an exit's passings, once from each point.
spec fn Paver.leads_on(self, exit: Exit, passings: [Passing], count: Int) -> Bool {
  every i, it in passings {
    if i < count and not (passings.get(i + 1) is some(next) and next.meters == it.meters) {
      @roads.links.has(link_ahead(@city.map, exit, it.point, it.meters, passings, i + 1))
    }
  }
}

spec fn Paver.has_start(self, exit: Exit) -> Bool {
  @laid.get(exit) is some(passings) and @joins_departures(passings)
}

spec fn Paver.first_link(self, from: CopyId, exit: Exit) -> Link {
  start = u32(start_of(@city.map, exit.lane))
  passings: [Passing] = if @stops.has(exit.lane) and @laid.has(exit) { @laid[exit] } else { [] }

  link_ahead(@city.map, exit, point_of(from), start, passings, 0)
}

spec fn Paver.has_exit(self, from: CopyId, exit: Exit) -> Bool {
  opaque
  (@laid.has(exit) or not @stops.has(exit.lane)) and @roads.links.has(@first_link(from, exit))
}

spec fn Paver.has_starts(self) -> Bool {
  every lane, to in @layout.starts { @has_start(Exit { lane, to }) }
}

// Whether the exits of the first `count` copies have been laid.
spec fn Paver.has_exits(self, count: Int) -> Bool {
  every id: CopyId {
    if Int(id) < count and @layout.copies.get(Int(id)) is some(junction) {
      every exit in junction.exits { @has_exit(id, exit) }
    }
  }
}

spec fn Paver.is_finished(self) -> Bool {
  @layout.is_true_to(@city)
    and @is_ready()
    and @has_pickups()
    and @has_starts()
    and @has_exits(@layout.copies.size)
}

proof fn nothing_laid_is_lost(before: Paver, after: Paver) {
  require after.extends(before)
  claim if before.has_pickups() { after.has_pickups() }
  claim every exit: Exit {
    if before.has_start(exit) { after.has_start(exit) }
  }

  claim every id: CopyId {
    every exit: Exit {
      if before.has_exit(id, exit) { after.has_exit(id, exit) }
    }
  }
}

proof fn trips_have_paths(paver: Paver) {
  require paver.is_finished()
  claim has_every_pickup(paver.city, paver.roads)
  claim has_every_legal_trip(paver.city, paver.roads)

  spec city = paver.city
  spec stops = paver.roads.stops

  prove every i, from in city.pickups {
    every j, to in city.pickups {
      every trip: Trip {
        if is_legal_trip(city, :on_street(from.place), trip, :on_street(to.place)) {
          has_trip(city.map, paver.roads, stops[i].depart, trip, stops[j].arrive)
        }
      }
    }
  } by {
    from_a_pickup(paver, from.place, stops[i], trip, to.place, stops[j])
  }
}

proof fn from_a_pickup(
  paver: Paver,
  origin: Place,
  first: Stop,
  trip: Trip,
  place: Place,
  stop: Stop,
) {
  require paver.is_finished(), paver.has_stop(origin, first), paver.has_stop(place, stop)
  require any pickup in paver.city.pickups { pickup.place == origin }
  require is_legal_trip(paver.city, :on_street(origin), trip, :on_street(place))
  claim has_trip(paver.city.map, paver.roads, first.depart, trip, stop.arrive)

  spec lane = trip.lanes[0]
  spec exit = Exit { lane, to: paver.layout.starts[lane] }
  spec rest = Route { lanes: trip.lanes[1..] }
  spec passings = paver.laid[exit]
  if passings.find_where(it => it.meters == origin.meters and it.stop == first) is some(index) {
    if rest.lanes.size > 0 {
      from_a_junction(paver, exit.to, trip.lanes, place, stop)
      past_the_stops(paver, exit, index, trip.lanes, trip.end, stop.arrive)
    } else if passings.find_where(it => it.meters == place.meters and it.stop == stop)
        is some(last) {
      to_a_stop(paver, exit, index, last)
    }

    routes.a_link_leads_into_a_trip(
      paver.city.map,
      paver.roads,
      joining(first.depart, passings[index].point),
      trip,
      trip,
      stop.arrive,
    )
  }
}

// The car has come to the end of the route's first lane.
proof fn from_a_junction(paver: Paver, id: CopyId, lanes: [Lane], place: Place, stop: Stop) {
  require paver.is_finished(), paver.has_stop(place, stop)
  require lanes.size > 1,
    paver.layout.opens(id, lanes[1..]),
    place.is_served_by(lanes[lanes.size - 1])
  decreases lanes.size

  spec map = paver.city.map
  spec trip = Trip { start: finish_of(map, lanes[0]), lanes, end: place.meters }
  claim has_trip(map, paver.roads, point_of(id), trip, stop.arrive)

  spec rest = lanes[1..]
  if paver.layout.copies[id].exits.first_where(
    it => it.lane == rest[0] and paver.layout.opens(it.to, rest[1..])
  ) is some(exit) {
    prove paver.has_exit(id, exit)
    spec link = paver.first_link(id, exit)
    spec onward = Trip { start: link.pieces[0].end, lanes: rest, end: place.meters }
    if rest.size > 1 {
      from_a_junction(paver, exit.to, rest, place, stop)
      if paver.laid.get(exit) is some(passings) and passings.size > 0 {
        past_the_stops(paver, exit, 0, rest, place.meters, stop.arrive)
      }
    } else if paver.laid[exit].find_where(it => it.meters == place.meters and it.stop == stop)
        is some(last) {
      to_a_stop(paver, exit, 0, last)
    }

    routes.a_link_leads_into_a_trip(map, paver.roads, link, trip, onward, stop.arrive)
  }
}

proof fn past_the_stops(
  paver: Paver,
  exit: Exit,
  index: Int,
  lanes: [Lane],
  end: Int,
  to: PointId,
) {
  spec map = paver.city.map

  require paver.is_ready(), paver.laid.has(exit), 0 <= index < paver.laid[exit].size
  require lanes.first() == exit.lane
  require has_trip(
    map,
    paver.roads,
    point_of(exit.to),
    Trip { start: finish_of(map, exit.lane), lanes, end },
    to,
  )

  spec passings = paver.laid[exit]
  spec trip = Trip { start: passings[index].meters, lanes, end }

  decreases passings.size - index

  claim has_trip(map, paver.roads, passings[index].point, trip, to)

  if index + 1 < passings.size {
    past_the_stops(paver, exit, index + 1, lanes, end, to)
    if passings[index + 1].meters == passings[index].meters { return }
  }

  spec link =
    link_ahead(map, exit, passings[index].point, passings[index].meters, passings, index + 1)
  routes.a_link_leads_into_a_trip(
    map,
    paver.roads,
    link,
    trip,
    Trip { ..trip, start: link.pieces[0].end },
    to,
  )
}

proof fn to_a_stop(paver: Paver, exit: Exit, index: Int, last: Int) {
  require paver.is_ready(), paver.laid.has(exit)
  require 0 <= index < paver.laid[exit].size, 0 <= last < paver.laid[exit].size
  require index <= last or paver.laid[exit][index].meters == paver.laid[exit][last].meters
  decreases paver.laid[exit].size - index

  spec map = paver.city.map
  spec passings = paver.laid[exit]
  spec here = passings[index]
  spec to = passings[last].stop.arrive
  spec trip = Trip { start: here.meters, lanes: [exit.lane], end: passings[last].meters }
  claim has_trip(map, paver.roads, here.point, trip, to)

  if here.meters == passings[last].meters {
    routes.staying_put_is_a_trip(map, paver.roads, to, trip)
    routes.a_link_leads_into_a_trip(map, paver.roads, joining(here.point, to), trip, trip, to)
  } else {
    to_a_stop(paver, exit, index + 1, last)
    if passings[index + 1].meters == here.meters { return }

    spec link = link_ahead(map, exit, here.point, here.meters, passings, index + 1)
    routes.a_link_leads_into_a_trip(
      map,
      paver.roads,
      link,
      trip,
      Trip { ..trip, start: link.pieces[0].end },
      to,
    )
  }
}
