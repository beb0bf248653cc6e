// Lays links between the copies of junctions, and attaches the pickups to them.
//
// A lane that leads to several copies of a junction is laid once for each, and a pickup on it is
// attached to all of them. So a car that only passes a pickup stays bound by its rules.
part paving_proof, paving_trips_proof

import ./city { City }
import ./copies { CopyId, Exit, Layout }
import ./roads { Link, Piece, PointId, Roads, Stop }
import ./streets { Lane, Meters, Place, StreetMap }

pub fn pave(city: City, layout: Layout) -> Roads {
  require every pickup in city.pickups { city.map.has_place(pickup.place) }
  proved require layout.is_true_to(city)
  claim has_only_legal_paths(city, result)
  claim has_every_pickup(city, result) and has_every_legal_trip(city, result)

  var paver = Paver(city, layout)
  paver.add_stops(city)
  paver.add_starts(city.map, layout)
  paver.add_exits(city.map, layout)

  proof paths_are_legal(city, layout, paver.roles, paver.roads)
  proof trips_have_paths(paver)
  take paver.roads
}

type Paver {
  roads: Roads = Roads {},
  // The stops that each lane serves, in order along its street.
  stops: Map<Lane, List<(Meters, Stop)>> = Map(),
  laid: Map<Exit, List<Passing>> = Map(),
  city: ProofOnly<City>,
  layout: ProofOnly<Layout>,
  roles: ProofOnly<List<Role>> = proof_only([]),  // one for each point
}

// A point at which one copy of a lane passes a stop. Stops at one spot share it, so that each is 0
// meters from the other.
data Passing { point: PointId, meters: Meters, stop: Stop }

// The copies of junctions are the graph's first points.
fn point_of(id: CopyId) -> PointId { PointId(Int(id)) }

fn Paver.new(_city: City, layout: Layout) -> Paver {
  claim result.is_for(_city, layout) and result.is_sound() and result.has_no_stops()

  var paver = Paver { city: proof_only(_city), layout: proof_only(layout) }
  for id: CopyId, junction in layout.copies {
    paver.roads.points.push(:junction(junction.approach.junction))
    paver.roles = proof_only(paver.roles + [Role.junction(id)])
  }

  paver
}

// Pickups at one spot share a stop if the same lanes serve them.
fn Paver.add_stops(edit self, city: City) {
  proved require identical(city, @city), @is_sound(), @has_no_stops()
  proved require every pickup in city.pickups { city.map.has_place(pickup.place) }
  claim @is_for(city, old @layout) and @is_ready() and @has_pickups()

  var by_place = Map<Place, Stop>()
  for index, pickup in city.pickups {
    invariant @is_for(city, old @layout) and @is_sound() and @has_real_stops() and @laid.is_empty()
    invariant every known, it in by_place { @has_stop(known, it) }
    invariant @roads.stops.size == index
    invariant every i, it in @roads.stops { by_place.get(city.pickups[i].place) == it }

    place = pickup.place
    if not by_place.has(place) {
      depart = @add_point(place, proof_only(:depart(place)))
      arrive = @add_point(place, proof_only(:arrive(place)))
      stop = Stop { depart, arrive }
      by_place[place] = stop
      list_on_lanes(edit @stops, city.map.lanes_serving(place), (place.meters, stop))
    }

    @roads.stops.push(by_place[place])
  }

  sort_along_streets(edit @stops)
}

fn list_on_lanes(
  edit by_lane: Map<Lane, List<(Meters, Stop)>>,
  lanes: [Lane],
  stop: (Meters, Stop),
) {
  claim every lane: Lane {
    every it: (Meters, Stop) {
      is_listed(by_lane, lane, it)
        == (is_listed(old by_lane, lane, it) or (lanes.has(lane) and it == stop))
    }
  }

  for at, lane in lanes {
    invariant every other: Lane {
      every it: (Meters, Stop) {
        is_listed(by_lane, other, it)
          == (is_listed(old by_lane, other, it) or (lanes[..at].has(other) and it == stop))
      }
    }

    by_lane.get_or_insert(lane, []).push(stop)
  }
}

fn sort_along_streets(edit by_lane: Map<Lane, List<(Meters, Stop)>>) {
  claim every lane, _ in old by_lane { by_lane.has(lane) }
  claim every lane, stops in by_lane {
    are_sorted(stops) and (old by_lane).get(lane) is some(before) and is_permutation(stops, before)
  }

  for _, edit stops in by_lane { stops.sort_by(((meters, _)) => meters) }
}

fn Paver.add_starts(edit self, map: StreetMap, layout: Layout) {
  proved require map == @city.map, identical(layout, @layout), layout.is_true_to(@city)
  proved require @is_ready(), @has_pickups()
  claim @is_for(old @city, layout) and @is_ready() and @has_pickups() and @has_starts()

  for lane, to in layout.starts {
    invariant @is_for(old @city, layout) and @is_ready() and @has_pickups()

    spec before = self
    @add_start(map, Exit { lane, to })
    proof nothing_laid_is_lost(before, self)
  }
}

// Links each stop on a lane to the copy of that lane which is for cars that have just set off.
fn Paver.add_start(edit self, map: StreetMap, exit: Exit) {
  proved require map == @city.map, @is_ready(), @layout.is_safe(@city, exit)
  claim @is_ready() and @extends(old self) and @has_start(exit)

  passings = @passings(map, exit)
  spec before = self
  for passing in passings {
    invariant @is_sound() and @extends(before) and identical(@laid, before.laid)

    @join(passing.stop.depart, passing.point)
  }
}

fn Paver.add_exits(edit self, map: StreetMap, layout: Layout) {
  proved require map == @city.map, identical(layout, @layout), layout.is_true_to(@city)
  proved require @is_ready(), @has_pickups(), @has_starts()
  claim @is_for(old @city, layout) and @is_finished()

  for id: CopyId, junction in layout.copies {
    for index, exit in junction.exits {
      invariant @is_for(old @city, layout) and @is_ready() and @has_pickups() and @has_starts()
      invariant @has_exits(Int(id)) and every it in junction.exits[..index] { @has_exit(id, it) }

      spec before = self
      @add_exit(map, id, exit)
      proof nothing_laid_is_lost(before, self)
    }
  }
}

// Links a copy of a junction to the first stop on an exit, or else to the next junction.
fn Paver.add_exit(edit self, map: StreetMap, from: CopyId, exit: Exit) {
  proved require map == @city.map, @is_ready(), @layout.is_safe(@city, exit)
  proved require @layout.copies.get(Int(from)) is some(junction) and junction.exits.has(exit)
  claim @is_ready() and @extends(old self) and @has_exit(from, exit)

  (start, end) = ends_of(map, exit.lane)
  if @stops.has(exit.lane) {
    first = @passings(map, exit)[0]
    @link(point_of(from), first.point, Piece { lane: exit.lane, start, end: first.meters })
  } else {
    @link(point_of(from), point_of(exit.to), Piece { lane: exit.lane, start, end })
  }
}

// The points at which an exit passes its lane's stops, in the order that they're driven. The
// first call lays the road from the first of them on.
fn Paver.passings(edit self, map: StreetMap, exit: Exit) -> List<Passing> {
  proved require map == @city.map, @is_ready(), @layout.is_safe(@city, exit)
  claim @is_ready() and @extends(old self) and @laid.get(exit) == result

  if @laid.get(exit) is some(known) { return known }

  passings = @add_passings(exit)
  @link_passings(map, exit, passings)
  @laid[exit] = passings
  passings
}

fn Paver.add_passings(edit self, exit: Exit) -> List<Passing> {
  proved require @is_ready(), @layout.is_safe(@city, exit)
  claim @is_sound() and @extends(old self) and identical(@laid, old @laid)
  claim @stops.get(exit.lane) is some(all) and are_passings(@city.map, @roles, all, exit, result)
  claim @joins_arrivals(result)

  street = exit.lane.street
  stops = copy @stops[exit.lane]
  var passings = List<Passing>()
  for at, (meters, stop) in stops {
    invariant @is_sound() and @extends(old self) and identical(@laid, old @laid)
    invariant passings.size == at and @joins_arrivals(passings)
    invariant every i, it in passings {
      (it.meters, it.stop) == stops[i]
        and @roles.get(Int(it.point)) == Role.passing(exit, it.meters)
    }

    point = if passings.last() is some(last) and last.meters == meters {
      last.point
    } else {
      @add_point(Place { street, meters }, proof_only(:passing(exit, meters)))
    }

    @join(point, stop.arrive)
    passings.push(Passing { point, meters, stop })
  }

  if exit.lane.direction is :backward { passings.reverse() }
  passings
}

// Links each point to the next, and the last to the junction ahead.
fn Paver.link_passings(edit self, map: StreetMap, exit: Exit, passings: [Passing]) {
  proved require map == @city.map, @is_sound(), @layout.is_safe(@city, exit)
  proved require @stops.get(exit.lane) is some(stops)
    and are_passings(map, @roles, stops, exit, passings)
  claim @is_sound() and @extends(old self) and identical(@laid, old @laid)
  claim @leads_on(exit, passings, passings.size)

  for index, passing in passings {
    (to, end) = match passings.get(index + 1) {
      some(next) if next.meters == passing.meters => continue
      some(next) => (next.point, next.meters)
      none => (point_of(exit.to), ends_of(map, exit.lane).1)
    }

    @link(passing.point, to, Piece { lane: exit.lane, start: passing.meters, end })
  }
}

// How far along its street a lane starts and ends.
fn ends_of(map: StreetMap, lane: Lane) -> (Meters, Meters) {
  match lane.direction {
    :forward => (0, lane.street.meters)
    :backward => (lane.street.meters, 0)
  }
}

fn Paver.add_point(edit self, place: Place, role: ProofOnly<Role>) -> PointId {
  proved require @is_sound(), is_point_for(@city, @layout, role, :on_street(place))
  claim @is_sound() and @extends(old self) and @roles.get(Int(result)) == role

  @roles = proof_only(@roles + [role])
  @roads.points.push(:on_street(place))
  PointId(@roads.points.size - 1)
}

fn Paver.link(edit self, from: PointId, to: PointId, piece: Piece) {
  proved require @is_sound(), @allows(from, [piece], to)
  claim @is_sound() and @extends(old self) and @roads.links.has(Link { from, to, pieces: [piece] })

  @roads.links.push(Link { from, to, pieces: [piece] })
}

// Links two points at the same place.
fn Paver.join(edit self, from: PointId, to: PointId) {
  proved require @is_sound(), @allows(from, [], to)
  claim @is_sound() and @extends(old self) and @roads.links.has(joining(from, to))

  @roads.links.push(Link { from, to, pieces: [] })
}
