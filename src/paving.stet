// Lays links between the copies of junctions, and attaches the pickups to them.
//
// A lane that leads to several copies of a junction is laid once for each, and a pickup on it is
// attached to all of them. So a car that only passes a pickup stays bound by its rules.
import ./copies { CopyId, Exit, Layout }
import ./export { City }
import ./roads { Link, Piece, PointId, Roads, Stop }
import ./streets { Lane, Meters, Place, StreetId, StreetMap }

pub fn pave(city: City, layout: Layout) -> Roads {
  var paver = Paver {}
  for junction in layout.copies {
    paver.roads.points.push(:junction(junction.approach.junction))
  }

  paver.add_stops(city)

  for lane, to in layout.starts {
    for passing in paver.passings(city.map, Exit { lane, to }) {
      paver.join(passing.stop.depart, passing.point)
    }
  }

  for id: CopyId, junction in layout.copies {
    for exit in junction.exits { paver.add_exit(city.map, id, exit) }
  }

  take paver.roads
}

type Paver {
  roads: Roads = Roads {},
  stops: Map<StreetId, List<(Meters, Stop)>> = Map(),  // in order along the street
  laid: Map<Exit, List<Passing>> = Map(),
}

// A point at which one copy of a lane passes a stop.
data Passing { point: PointId, meters: Meters, stop: Stop }

// The copies of junctions are the graph's first points.
fn point_of(id: CopyId) -> PointId { PointId(Int(id)) }

// Pickups at the same place share a stop, so each is 0 meters from the others.
fn Paver.add_stops(edit self, city: City) {
  var by_place = Map<Place, Stop>()
  for pickup in city.pickups {
    place = pickup.place
    if not by_place.has(place) {
      stop = Stop { depart: @add_point(place), arrive: @add_point(place) }
      by_place[place] = stop
      @stops.get_or_insert(place.street, []).push((place.meters, stop))
    }

    @roads.stops.push(by_place[place])
  }

  for _, edit stops in @stops { stops.sort_by(((meters, _)) => meters) }
}

// Links a copy of a junction to the first stop on an exit, or else to the next junction.
fn Paver.add_exit(edit self, map: StreetMap, from: CopyId, exit: Exit) {
  (start, end) = ends_of(map, exit.lane)
  if @stops.has(exit.lane.street) {
    first = @passings(map, exit)[0]
    @link(point_of(from), first.point, Piece { lane: exit.lane, start, end: first.meters })
  } else {
    @link(point_of(from), point_of(exit.to), Piece { lane: exit.lane, start, end })
  }
}

// The points at which an exit passes its street's stops, in the order that they're driven. The
// first call lays the road from the first of them on.
fn Paver.passings(edit self, map: StreetMap, exit: Exit) -> List<Passing> {
  if @laid.get(exit) is some(known) { return known }

  lane = exit.lane
  var passings = List<Passing>()
  for (meters, stop) in copy @stops[lane.street] {
    point = @add_point(Place { street: lane.street, meters })
    @join(point, stop.arrive)
    passings.push(Passing { point, meters, stop })
  }

  if lane.direction is :backward { passings.reverse() }
  for index, passing in passings {
    (to, end) = match passings.get(index + 1) {
      some(next) => (next.point, next.meters)
      none => (point_of(exit.to), ends_of(map, lane).1)
    }

    @link(passing.point, to, Piece { lane, start: passing.meters, end })
  }

  @laid[exit] = passings
  passings
}

// How far along its street a lane starts and ends.
fn ends_of(map: StreetMap, lane: Lane) -> (Meters, Meters) {
  match lane.direction {
    :forward => (0, lane.street.meters)
    :backward => (lane.street.meters, 0)
  }
}

fn Paver.add_point(edit self, place: Place) -> PointId {
  @roads.points.push(:on_street(place))
  PointId(@roads.points.size - 1)
}

fn Paver.link(edit self, from: PointId, to: PointId, piece: Piece) {
  @roads.links.push(Link { from, to, pieces: [piece] })
}

// Links two points at the same place.
fn Paver.join(edit self, from: PointId, to: PointId) {
  @roads.links.push(Link { from, to, pieces: [] })
}
