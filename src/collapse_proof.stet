// Proves that the same pieces of road lead between any two kept points, before and after.
part of collapse

import ./roads { GraphPath, pieces_of }
import ./routes { Trip, covers, has_trip, is_legal_drive, is_legal_trip }
import ./streets { StreetMap }

// Whether the link that's given for a point is the only one that leaves it.
spec fn are_only_ways_out(graph: Roads, onward: [Size?]) -> Bool {
  onward.size == graph.points.size and every point, it in onward {
    if it is some(index) {
      index < graph.links.size
        and Int(graph.links[index].from) == point
        and every i, link in graph.links {
          if Int(link.from) == point { i == index }
        }
    }
  }
}

spec fn is_kept(onward: [Size?], id: PointId) -> Bool {
  Int(id) < onward.size and onward[Int(id)] is none
}

// Whether a path only ever leaves uneventful points.
spec fn is_uneventful(graph: Roads, onward: [Size?], path: GraphPath) -> Bool {
  graph.is_path(path.from, path.links, path.to) and every link in path.links {
    Int(link.from) < onward.size and not is_kept(onward, link.from)
  }
}

// Whether `stretch` is a link followed by such a path.
spec fn is_stretch(graph: Roads, onward: [Size?], first: Link, stretch: Link) -> Bool {
  opaque
  any rest: GraphPath {
    is_uneventful(graph, onward, rest) and add_up_to(first, rest, stretch)
  }
}

spec fn add_up_to(first: Link, rest: GraphPath, stretch: Link) -> Bool {
  rest.from == first.to
    and rest.to == stretch.to
    and stretch.pieces == first.pieces + pieces_of(rest.links)
}

// How the points of the two graphs correspond.
spec data Numbering { onward: List<Size?>, new_ids: List<PointId?>, old_ids: List<PointId> }

spec fn Numbering.pairs(self, id: PointId, new: PointId) -> Bool {
  Int(id) < @new_ids.size and @new_ids[Int(id)] == new
}

// Whether the first `count` points have been numbered.
spec fn Numbering.fits(self, graph: Roads, points: [roads.Point], count: Int) -> Bool {
  @onward.size == graph.points.size
    and @new_ids.size == graph.points.size
    and @old_ids.size == points.size
    and every i, it in @new_ids {
      (it is not none) == (i < count and @onward[i] is none)
        and if it is some(new) { @old_ids.get(Int(new)) is some(id) and Int(id) == i }
    }
    and every i, id in @old_ids {
      graph.point(id) == points[i] and @new_ids[Int(id)] is some(new) and Int(new) == i
    }
}

spec fn Numbering.replaces(self, graph: Roads, first: Link, new: Link) -> Bool {
  @pairs(first.from, new.from)
    and @old_ids.get(Int(new.to)) is some(to)
    and is_stretch(graph, @onward, first, Link { from: first.from, to, pieces: new.pieces })
}

// Whether the new links are just the stretches that begin with these.
spec fn Numbering.replaces_all(self, graph: Roads, firsts: [Link], news: [Link]) -> Bool {
  every new in news {
    any first in firsts { @replaces(graph, first, new) }
  }
    and every first in firsts {
      if is_kept(@onward, first.from) {
        any new in news { @replaces(graph, first, new) }
      }
    }
}

spec fn is_collapsed(graph: Roads, ids: Numbering, collapsed: Roads) -> Bool {
  are_only_ways_out(graph, ids.onward)
    and ids.fits(graph, collapsed.points, graph.points.size)
    and ids.replaces_all(graph, graph.links, collapsed.links)
}

proof fn collapsing_keeps_the_routes(city: City, graph: Roads, ids: Numbering, collapsed: Roads) {
  require is_true_to(city, graph), is_collapsed(graph, ids, collapsed)
  require collapsed.stops.size == graph.stops.size
  require every i, stop in collapsed.stops {
    ids.pairs(graph.stops[i].depart, stop.depart) and ids.pairs(graph.stops[i].arrive, stop.arrive)
  }

  claim is_true_to(city, collapsed)

  prove every path: GraphPath {
    if collapsed.is_path(path.from, path.links, path.to) and not path.links.is_empty() {
      collapsed.point(path.from) is some(from)
        and collapsed.point(path.to) is some(to)
        and is_legal_drive(city, from, pieces_of(path.links), to)
    }
  } by {
    a_new_path_was_there(graph, ids, collapsed, path.from, path.links, path.to)
  }

  prove every i, from in city.pickups {
    every j, to in city.pickups {
      every trip: Trip {
        if is_legal_trip(city, :on_street(from.place), trip, :on_street(to.place)) {
          has_trip(city.map, collapsed, collapsed.stops[i].depart, trip, collapsed.stops[j].arrive)
        }
      }
    }
  } by {
    a_trip_is_kept(
      city.map,
      graph,
      ids,
      collapsed,
      collapsed.stops[i].depart,
      trip,
      collapsed.stops[j].arrive,
    )
  }
}

proof fn a_new_path_was_there(
  graph: Roads,
  ids: Numbering,
  collapsed: Roads,
  from: PointId,
  links: [Link],
  to: PointId,
) {
  require is_collapsed(graph, ids, collapsed), collapsed.is_path(from, links, to), links.size > 0
  decreases links.size
  claim ids.old_ids.get(Int(from)) is some(start)
    and ids.old_ids.get(Int(to)) is some(end)
    and graph.leads(start, pieces_of(links), end)

  spec new = links[0]
  if graph.links.first_where(it => ids.replaces(graph, it, new)) is some(first) {
    spec middle = ids.old_ids[Int(new.to)]
    a_stretch_leads_on(graph, ids.onward, first, Link {
      from: first.from,
      to: middle,
      pieces: new.pieces,
    })

    if links.size > 1 {
      a_new_path_was_there(graph, ids, collapsed, new.to, links[1..], to)
      roads.leading_is_transitive(
        graph,
        first.from,
        new.pieces,
        middle,
        pieces_of(links[1..]),
        ids.old_ids[Int(to)],
      )
    }
  }
}

proof fn a_stretch_leads_on(graph: Roads, onward: [Size?], first: Link, stretch: Link) {
  require graph.links.has(first), is_stretch(graph, onward, first, stretch)
  claim graph.leads(first.from, stretch.pieces, stretch.to)

  prove every rest: GraphPath {
    if is_uneventful(graph, onward, rest) and add_up_to(first, rest, stretch) {
      graph.leads(first.from, stretch.pieces, stretch.to)
    }
  } by {
    roads.paths_join(graph, first.from, [first], first.to, rest.links, rest.to)
  }
}

proof fn a_trip_is_kept(
  map: StreetMap,
  graph: Roads,
  ids: Numbering,
  collapsed: Roads,
  from: PointId,
  trip: Trip,
  to: PointId,
) {
  require is_collapsed(graph, ids, collapsed),
    Int(from) < ids.old_ids.size,
    Int(to) < ids.old_ids.size

  spec start = ids.old_ids[Int(from)]
  spec end = ids.old_ids[Int(to)]

  require has_trip(map, graph, start, trip, end)

  claim has_trip(map, collapsed, from, trip, to)

  prove every path: GraphPath {
    if graph.is_path(start, path.links, end)
        and covers(map, pieces_of(path.links), trip.start, trip.lanes, trip.end) {
      has_trip(map, collapsed, from, trip, to)
    }
  } by {
    an_old_path_is_kept(graph, ids, collapsed, from, path.links, to)
  }
}

proof fn an_old_path_is_kept(
  graph: Roads,
  ids: Numbering,
  collapsed: Roads,
  from: PointId,
  links: [Link],
  to: PointId,
) {
  require is_collapsed(graph, ids, collapsed),
    Int(from) < ids.old_ids.size,
    Int(to) < ids.old_ids.size

  spec end = ids.old_ids[Int(to)]

  require graph.is_path(ids.old_ids[Int(from)], links, end)
  decreases links.size

  claim collapsed.leads(from, pieces_of(links), to)

  if links.size == 0 {
    roads.a_path_leads(collapsed, GraphPath { from, links, to })
    return
  }

  spec first = links[0]
  prove graph.links.has(first) and is_kept(ids.onward, first.from)
  if collapsed.links.first_where(it => ids.replaces(graph, first, it)) is some(new) {
    spec stretch = Link { from: first.from, to: ids.old_ids[Int(new.to)], pieces: new.pieces }
    unfold is_stretch(graph, ids.onward, first, stretch)
    prove every skipped: GraphPath {
      if is_uneventful(graph, ids.onward, skipped) and add_up_to(first, skipped, stretch) {
        collapsed.leads(from, pieces_of(links), to)
      }
    } by {
      there_is_no_way_off(graph, ids.onward, skipped, links[1..], end)
      spec rest = links[1..][skipped.links.size..]
      an_old_path_is_kept(graph, ids, collapsed, new.to, rest, to)
      prove pieces_of([new]) == new.pieces and pieces_of(links) == new.pieces + pieces_of(rest)
      roads.a_path_leads(collapsed, GraphPath { from, links: [new], to: new.to })
      roads.leading_is_transitive(collapsed, from, new.pieces, new.to, pieces_of(rest), to)
    }
  }
}

// A path to a kept point that starts where an uneventful one does begins with all of that one.
proof fn there_is_no_way_off(
  graph: Roads,
  onward: [Size?],
  skipped: GraphPath,
  links: [Link],
  end: PointId,
) {
  require are_only_ways_out(graph, onward), is_uneventful(graph, onward, skipped)
  require graph.is_path(skipped.from, links, end), is_kept(onward, end)

  spec count = skipped.links.size

  decreases count

  claim count <= links.size
    and graph.is_path(skipped.to, links[count..], end)
    and pieces_of(links) == pieces_of(skipped.links) + pieces_of(links[count..])

  if count == 0 { return }
  spec rest = GraphPath { from: links[0].to, links: skipped.links[1..], to: skipped.to }
  there_is_no_way_off(graph, onward, rest, links[1..], end)
}
