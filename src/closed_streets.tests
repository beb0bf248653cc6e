// What closing streets does to the graph of a random map. That's the work of no single step.
import ./document { document_for }
import ./export { Export }
import ./output { StrandedRecord }
import ./random_maps { each_export, each_small_export }
import ./traffic_law { is_closed, legs_of }

test "no link covers a closed street or touches a pickup on one, which is stranded" (seed: u64) {
  map = each_export(seed)
  graph = document_for(map)
  for link in graph.links {
    expect not link.streets.any(piece => is_closed(map, piece.street))
  }

  for index, pickup in map.pickups {
    if not is_closed(map, pickup.street) { continue }
    stop = graph.pickups[index]
    expect stop.depart != stop.arrive
    expect not graph.links.any(link => link.from == stop.depart or link.to == stop.arrive)
    expect graph.stranded.has(StrandedRecord { pickup: pickup.id, reason: :no_way_in_or_out })
  }
}

test "a restriction that begins on a closed street, or the wrong way, changes nothing" (seed: u64) {
  map = each_export(seed)
  binding = map.restrictions.filter(it => legs_of(map, it)[0].is_open(map))
  expect document_for(map) == document_for(Export { ..map, restrictions: binding })
}

// The export with its closed streets deleted by hand, along with all that names them.
fn without_closed_streets(map: Export) -> Export {
  streets = map.streets.filter(it => not is_closed(map, it.id))
  junctions = Set.of(streets.flat_map(it => [it.from, it.to]))

  // Deleting a street can leave a bend, and closing one can't.
  var turnarounds = Set.of(map.turnarounds)
  for street in map.streets.filter(it => is_closed(map, it.id)) {
    if map.u_turns is :junctions { turnarounds.extend([street.from, street.to]) }
  }

  Export {
    ..map,
    streets,
    closed_streets: [],
    barriers: map.barriers.filter(name => junctions.has(name)),
    turnarounds: turnarounds.keys().filter(name => junctions.has(name)),
    restrictions: map.restrictions.filter(it => not it.streets.any(id => is_closed(map, id))),
    pickups: map.pickups.filter(it => not is_closed(map, it.street)),
  }
}

test "closing streets leaves the same shortest trips as deleting them" (seed: u64) {
  var map = each_small_export(seed)

  // A mandatory turn into a closed street still binds, where a deleted one wouldn't.
  map.restrictions = map.restrictions.filter(it => {
    it.kind is :ban or not it.streets[1..].any(id => is_closed(map, id))
  })

  (closed, deleted) = (document_for(map), document_for(without_closed_streets(map)))
  for from in deleted.pickups {
    for to in deleted.pickups {
      expect closed.distance(from.id, to.id) == deleted.distance(from.id, to.id)
    }
  }
}
