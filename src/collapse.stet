// Replaces each uneventful stretch with one link. A junction is uneventful if it has just one way
// in and one way out, so that a route has no choice to make there, and if cars don't turn around.
part collapse_proof

import ./city { City }
import ./roads { Link, PointId, Roads, Stop }
import ./routes { is_true_to }

// For each uneventful point, the index of the link that leaves it.
type Onward = SideTable<PointId, Size?>

pub fn collapse(graph: Roads) -> Roads {
  claim every city: City {
    if is_true_to(city, graph) { is_true_to(city, result) }
  }

  var onward = find_uneventful(graph)
  keep_a_point_on_each_ring(graph, edit onward)

  var collapsed = Roads {}, new_ids = SideTable<PointId, PointId?>.filled(graph.points, none)
  spec var old_ids: List<PointId> = []
  for id: PointId, point in graph.points {
    spec so_far = Numbering { onward: onward.items, new_ids: new_ids.items, old_ids }

    invariant so_far.fits(graph, collapsed.points, Int(id))

    if onward[id] is none {
      new_ids[id] = PointId(collapsed.points.size)
      collapsed.points.push(point)
      spec old_ids += [id]
    }
  }

  spec ids = Numbering { onward: onward.items, new_ids: new_ids.items, old_ids }
  for index, link in graph.links {
    invariant ids.replaces_all(graph, graph.links[..index], collapsed.links)

    from = new_ids[link.from] else continue
    stretch = follow(graph, onward, link)
    collapsed.links.push(Link { from, to: kept(new_ids, stretch.to), pieces: take stretch.pieces })
  }

  collapsed.stops = graph.stops.map(stop => Stop {
    depart: kept(new_ids, stop.depart),
    arrive: kept(new_ids, stop.arrive),
  })

  prove every city: City {
    if is_true_to(city, graph) { is_true_to(city, collapsed) }
  } by {
    collapsing_keeps_the_routes(city, graph, ids, collapsed)
  }

  collapsed
}

fn kept(new_ids: SideTable<PointId, PointId?>, id: PointId) -> PointId {
  new_ids[id] else panic("stops and the ends of stretches are never collapsed")
}

fn find_uneventful(graph: Roads) -> Onward {
  claim are_only_ways_out(graph, result.items)

  var ways_in = SideTable<PointId, Size>.filled(graph.points, 0)
  var ways_out = SideTable<PointId, Size>.filled(graph.points, 0)
  for index, link in graph.links {
    invariant every i, it in graph.links[..index] {
      ways_out.items.get(Int(it.from)) is some(count) and count >= 1 and every earlier in 0..i {
        if graph.links[earlier].from == it.from { count >= 2 }
      }
    }

    ways_out[link.from] += 1
    ways_in[link.to] += 1
  }

  var onward = SideTable<PointId, Size?>.filled(graph.points, none)
  for index, link in graph.links {
    id = link.from
    if graph.points[id] is :junction(_) and ways_in[id] == 1 and ways_out[id] == 1 {
      onward[id] = index
    }
  }

  for link in graph.links {
    if onward[link.to] is some(index) and turns_around(link, graph.links[index]) {
      onward[link.to] = none
    }
  }

  onward
}

// Collapsing a dead end would turn its street into a link from a point to itself.
fn turns_around(link: Link, next: Link) -> Bool {
  link.pieces.last() is some(arriving)
    and next.pieces.first() is some(leaving)
    and leaving.lane == arriving.lane.reversed()
}

// A ring with no way on or off is uneventful all the way around, but its link has to start
// somewhere.
fn keep_a_point_on_each_ring(graph: Roads, edit onward: Onward) {
  proved require are_only_ways_out(graph, onward.items)
  claim are_only_ways_out(graph, onward.items)

  var is_seen = SideTable<PointId, Bool>.filled(graph.points, false)
  for start: PointId, _ in graph.points {
    var id = start
    while not is_seen[id] and onward[id] is some(index) {
      is_seen[id] = true
      id = graph.links[index].to
      if id == start { onward[start] = none }
    }
  }
}

// Extends a link as far as the next point that's kept.
fn follow(graph: Roads, onward: Onward, first: Link) -> Link {
  proved require are_only_ways_out(graph, onward.items)
  claim result.from == first.from and is_stretch(graph, onward.items, first, result)

  var stretch = copy first
  spec var rest = GraphPath { from: first.to, links: [], to: first.to }
  while onward[stretch.to] is some(index) {
    invariant is_uneventful(graph, onward.items, rest) and add_up_to(first, rest, stretch)

    next = graph.links[index]
    proof roads.paths_join(graph, rest.from, rest.links, rest.to, [next], next.to)
    spec rest = GraphPath { from: rest.from, links: rest.links + [next], to: next.to }
    stretch.extend(next)
  }

  stretch
}
