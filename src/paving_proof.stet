// What's true of a Paver between its steps, and why every path that it lays is then legal.
part of paving

import ./roads { GraphPath, Point, pieces_of }
import ./routes {
  Trip, along, covers, finish_of, has_only_legal_paths, is_end, is_legal, is_legal_drive,
  is_piece_of, is_start, start_of,
}

// What a point of the graph stands for.
type Role = junction(CopyId) | passing(Exit, Meters) | depart(Place) | arrive(Place)

spec fn is_point_for(city: City, layout: Layout, role: Role, point: Point) -> Bool {
  match role {
    :junction(id) =>
      layout.copies.get(Int(id)) is some(it) and point == :junction(it.approach.junction)
    :passing(exit, meters) =>
      point == :on_street(Place { street: exit.lane.street, meters }) and layout.is_safe(city, exit)
    :depart(place) | :arrive(place) => point == :on_street(place)
  }
}

// Whether a car that took an exit is at this point when it's at `meters` on the exit's street.
spec fn is_on(map: StreetMap, role: Role, exit: Exit, meters: Int) -> Bool {
  match role {
    :junction(id) => id == exit.to and meters == finish_of(map, exit.lane)
    :passing(passed, at) => passed == exit and at == meters
    :arrive(place) => place.is_served_by(exit.lane) and place.meters == meters
    :depart(_) => false
  }
}

spec fn goes_along(map: StreetMap, exit: Exit, start: Int, pieces: [Piece], to: Role) -> Bool {
  pieces.size == 1
    and is_piece_of(map, exit.lane, start, pieces[0])
    and is_on(map, to, exit, pieces[0].end)
}

// The only links that may be laid.
spec fn may_link(map: StreetMap, layout: Layout, from: Role, pieces: [Piece], to: Role) -> Bool {
  match from {
    :junction(id) => layout.copies.get(Int(id)) is some(it)
      and any exit in it.exits { goes_along(map, exit, start_of(map, exit.lane), pieces, to) }
    :passing(exit, meters) => goes_along(map, exit, meters, pieces, to)
      or (pieces.is_empty() and is_on(map, to, exit, meters))
    :depart(place) => pieces.is_empty()
      and to is :passing(exit, meters)
      and place.is_served_by(exit.lane)
      and place.meters == meters
    :arrive(_) => false
  }
}

spec fn are_sound(
  city: City,
  layout: Layout,
  roles: [Role],
  points: [Point],
  links: [Link],
) -> Bool {
  opaque
  roles.size == points.size
    and every i, role in roles { is_point_for(city, layout, role, points[i]) }
    and every link in links {
      Int(link.from) < roles.size
        and Int(link.to) < roles.size
        and may_link(city.map, layout, roles[Int(link.from)], link.pieces, roles[Int(link.to)])
    }
}

spec fn Paver.is_sound(self) -> Bool {
  are_sound(@city, @layout, @roles, @roads.points, @roads.links)
    and @layout.copies.size <= @roles.size
    and every i in 0..@layout.copies.size { @roles[i] is :junction(id) and Int(id) == i }
}

spec fn Paver.allows(self, from: PointId, pieces: [Piece], to: PointId) -> Bool {
  Int(from) < @roles.size
    and Int(to) < @roles.size
    and may_link(@city.map, @layout, @roles[Int(from)], pieces, @roles[Int(to)])
}

spec fn Paver.is_for(self, city: City, layout: Layout) -> Bool {
  identical(@city, city) and identical(@layout, layout)
}

spec fn Paver.has_no_stops(self) -> Bool {
  @stops.is_empty() and @roads.stops.is_empty() and @laid.is_empty()
}

// Whether nothing has changed, except that points and links may have been added.
spec fn Paver.extends(self, before: Paver) -> Bool {
  @is_for(before.city, before.layout)
    and identical(@stops, before.stops)
    and @roads.stops == before.roads.stops
    and before.roles.size <= @roles.size
    and every i, role in before.roles { @roles[i] == role }
    and every link in before.roads.links { @roads.links.has(link) }
    and every exit, passings in before.laid { @laid.get(exit) == passings }
}

spec fn is_stop_at(roles: [Role], stop: Stop, place: Place) -> Bool {
  roles.get(Int(stop.depart)) == Role.depart(place)
    and roles.get(Int(stop.arrive)) == Role.arrive(place)
}

spec fn Paver.has_real_stops(self) -> Bool {
  every lane, stops in @stops {
    every it in stops {
      @roles.get(Int(it.1.depart)) is some(:depart(place))
        and is_stop_at(@roles, it.1, place)
        and @city.map.has_place(place)
        and place.is_served_by(lane)
        and place.meters == it.0
    }
  }
}

spec fn are_sorted(stops: [(Meters, Stop)]) -> Bool {
  every j in 0..stops.size {
    every i in 0..j { stops[i].0 <= stops[j].0 }
  }
}

// Whether these are points of an exit, one for each stop on its lane, in the order of driving.
spec fn are_passings(
  map: StreetMap,
  roles: [Role],
  stops: [(Meters, Stop)],
  exit: Exit,
  passings: [Passing],
) -> Bool {
  every it in passings { roles.get(Int(it.point)) == Role.passing(exit, it.meters) }
    and match_stops(map, stops, exit.lane, passings)
}

spec fn match_stops(
  map: StreetMap,
  stops: [(Meters, Stop)],
  lane: Lane,
  passings: [Passing],
) -> Bool {
  every it in passings {
    stops.has((it.meters, it.stop)) and it.meters <= map.length(lane.street)
  }
    and every stop in stops {
      any it in passings { it.meters == stop.0 and it.stop == stop.1 }
    }
    and every j in 0..passings.size {
      every i in 0..j {
        along(map, lane, passings[i].meters) <= along(map, lane, passings[j].meters)
          and if passings[i].meters == passings[j].meters { passings[i].point == passings[j].point }
      }
    }
}

// What holds from when the stops have been added.
spec fn Paver.is_ready(self) -> Bool {
  @is_sound()
    and @has_real_stops()
    and every _, stops in @stops { are_sorted(stops) }
    and every exit, passings in @laid {
      @stops.get(exit.lane) is some(stops)
        and are_passings(@city.map, @roles, stops, exit, passings)
        and @joins_arrivals(passings)
        and @leads_on(exit, passings, passings.size)
    }
}

proof fn paths_are_legal(city: City, layout: Layout, roles: [Role], graph: Roads) {
  require layout.is_true_to(city), are_sound(city, layout, roles, graph.points, graph.links)
  claim has_only_legal_paths(city, graph)

  prove every path: GraphPath {
    if graph.is_path(path.from, path.links, path.to) and not path.links.is_empty() {
      graph.point(path.from) is some(from)
        and graph.point(path.to) is some(to)
        and is_legal_drive(city, from, pieces_of(path.links), to)
    }
  } by {
    a_path_is_legal(city, layout, roles, graph, path.from, path.links, path.to)
  }
}

proof fn a_path_is_legal(
  city: City,
  layout: Layout,
  roles: [Role],
  graph: Roads,
  from: PointId,
  links: [Link],
  to: PointId,
) {
  require layout.is_true_to(city), are_sound(city, layout, roles, graph.points, graph.links)
  require graph.is_path(from, links, to), links.size > 0
  claim graph.point(from) is some(start)
    and graph.point(to) is some(end)
    and is_legal_drive(city, start, pieces_of(links), end)

  spec map = city.map
  spec link = links[0]

  // A path from a pickup first joins a lane that serves it.
  spec (joined, driven) = if roles[Int(from)] is :depart(_) {
    (link.to, links[1..])
  } else {
    (from, links)
  }

  if roles[Int(joined)] is :passing(exit, meters) {
    a_path_follows_exits(city, layout, roles, graph, exit, meters, joined, driven, to)
    spec rest = routes.Route { lanes: lanes_entered(roles, driven) }
    spec trip = Trip {
      start: meters,
      lanes: [exit.lane] + rest.lanes,
      end: last_meters(meters, driven),
    }

    routes.a_trip_shows_a_drive_is_legal(
      city,
      graph.points[from],
      pieces_of(links),
      graph.points[to],
      trip,
    )
  }

  if roles[Int(from)] is :junction(id)
      and layout.copies[id].exits.first_where(
        it => goes_along(map, it, start_of(map, it.lane), link.pieces, roles[Int(link.to)])
      ) is some(exit) {
    spec piece = link.pieces[0]
    a_path_follows_exits(city, layout, roles, graph, exit, piece.end, link.to, links[1..], to)
    spec rest = routes.Route { lanes: lanes_entered(roles, links[1..]) }
    spec trip = Trip {
      start: piece.start,
      lanes: [exit.lane] + rest.lanes,
      end: last_meters(piece.end, links[1..]),
    }

    routes.a_trip_shows_a_drive_is_legal(
      city,
      graph.points[from],
      pieces_of(links),
      graph.points[to],
      trip,
    )
  }
}

proof fn a_link_is_allowed(city: City, layout: Layout, roles: [Role], graph: Roads, link: Link) {
  require are_sound(city, layout, roles, graph.points, graph.links), graph.links.has(link)
  claim roles.size == graph.points.size
    and Int(link.from) < roles.size
    and Int(link.to) < roles.size
    and may_link(city.map, layout, roles[Int(link.from)], link.pieces, roles[Int(link.to)])
    and is_point_for(city, layout, roles[Int(link.from)], graph.points[link.from])
    and is_point_for(city, layout, roles[Int(link.to)], graph.points[link.to])
}

// The lanes that a path turns into.
spec fn lanes_entered(roles: [Role], links: [Link]) -> [Lane] {
  link = links.first() else return []
  rest = lanes_entered(roles, links[1..])
  if roles.get(Int(link.from)) is some(:junction(_)) and link.pieces.first() is some(piece) {
    [piece.lane] + rest
  } else {
    rest
  }
}

spec fn last_meters(start: Int, links: [Link]) -> Int {
  decreases links.size

  link = links.first() else return start
  last_meters(if link.pieces.first() is some(piece) { Int(piece.end) } else { start }, links[1..])
}

proof fn a_path_follows_exits(
  city: City,
  layout: Layout,
  roles: [Role],
  graph: Roads,
  exit: Exit,
  start: Int,
  from: PointId,
  links: [Link],
  to: PointId,
) {
  require layout.is_true_to(city), are_sound(city, layout, roles, graph.points, graph.links)
  require graph.is_path(from, links, to), layout.is_safe(city, exit)
  require Int(from) < roles.size and is_on(city.map, roles[Int(from)], exit, start)
  decreases links.size

  spec route = [exit.lane] + lanes_entered(roles, links)
  claim layout.opens(exit.to, lanes_entered(roles, links))
  claim covers(city.map, pieces_of(links), start, route, last_meters(start, links))
  claim graph.point(to) is some(point)
    and is_end(city.map, point, route[route.size - 1], last_meters(start, links))

  spec map = city.map
  if links.size == 0 { return }

  spec link = links[0]
  a_link_is_allowed(city, layout, roles, graph, link)
  if link.pieces.is_empty() {
    a_path_follows_exits(city, layout, roles, graph, exit, start, link.to, links[1..], to)
    return
  }

  spec piece = link.pieces[0]
  if roles[Int(from)] is :junction(id) {
    if layout.copies[id].exits.first_where(
      it => goes_along(map, it, start_of(map, it.lane), link.pieces, roles[Int(link.to)])
    ) is some(next) {
      a_path_follows_exits(city, layout, roles, graph, next, piece.end, link.to, links[1..], to)
    }
  } else {
    a_path_follows_exits(city, layout, roles, graph, exit, piece.end, link.to, links[1..], to)
  }
}
