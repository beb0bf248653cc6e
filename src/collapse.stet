// Replaces each uneventful stretch with one link. A junction is uneventful if it has just one way
// in and one way out, so that a route has no choice to make there, and if cars don't turn around.
import ./roads { Link, PointId, Roads, Stop }

// For each uneventful point, the index of the link that leaves it.
type Onward = SideTable<PointId, Size?>

pub fn collapse(graph: Roads) -> Roads {
  var onward = find_uneventful(graph)
  keep_a_point_on_each_ring(graph, edit onward)

  var collapsed = Roads {}, new_ids = SideTable<PointId, PointId?>.filled(graph.points, none)
  for id: PointId, point in graph.points {
    if onward[id] is none {
      new_ids[id] = PointId(collapsed.points.size)
      collapsed.points.push(point)
    }
  }

  for link in graph.links {
    from = new_ids[link.from] else continue
    stretch = follow(graph, onward, link)
    collapsed.links.push(Link { from, to: kept(new_ids, stretch.to), pieces: take stretch.pieces })
  }

  collapsed.stops = graph.stops.map(stop => Stop {
    depart: kept(new_ids, stop.depart),
    arrive: kept(new_ids, stop.arrive),
  })

  collapsed
}

fn kept(new_ids: SideTable<PointId, PointId?>, id: PointId) -> PointId {
  new_ids[id] else panic("stops and the ends of stretches are never collapsed")
}

fn find_uneventful(graph: Roads) -> Onward {
  var ways_in = SideTable<PointId, Size>.filled(graph.points, 0)
  var ways_out = SideTable<PointId, Size>.filled(graph.points, 0)
  for link in graph.links {
    ways_out[link.from] += 1
    ways_in[link.to] += 1
  }

  var onward = SideTable<PointId, Size?>.filled(graph.points, none)
  for index, link in graph.links {
    id = link.from
    if graph.points[id] is :junction(_) and ways_in[id] == 1 and ways_out[id] == 1 {
      onward[id] = index
    }
  }

  for link in graph.links {
    if onward[link.to] is some(index) and turns_around(link, graph.links[index]) {
      onward[link.to] = none
    }
  }

  onward
}

// Collapsing a dead end would turn its street into a link from a point to itself.
fn turns_around(link: Link, next: Link) -> Bool {
  link.pieces.last() is some(arriving)
    and next.pieces.first() is some(leaving)
    and leaving.lane == arriving.lane.reversed()
}

// A ring with no way on or off is uneventful all the way around, but its link has to start
// somewhere.
fn keep_a_point_on_each_ring(graph: Roads, edit onward: Onward) {
  var is_seen = SideTable<PointId, Bool>.filled(graph.points, false)
  for start: PointId, _ in graph.points {
    var id = start
    while not is_seen[id] and onward[id] is some(index) {
      is_seen[id] = true
      id = graph.links[index].to
      if id == start { onward[start] = none }
    }
  }
}

// Extends a link as far as the next point that's kept.
fn follow(graph: Roads, onward: Onward, first: Link) -> Link {
  var stretch = copy first
  while onward[stretch.to] is some(index) { stretch.extend(graph.links[index]) }
  stretch
}
