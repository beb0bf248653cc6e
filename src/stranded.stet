// Finds the pickups that are cut off from the main network. A network is a part of the graph in
// which every point leads to every other, so a car can drive between any two pickups that are
// connected to the same one in both directions.
import graph { Components, Graph }
import ./roads { PointId, Roads }
import ./streets { StreetId, StreetMap }

// `pickup` is a position in the export's list.
pub data Stranded { pickup: Size, reason: Reason }
pub type Reason = no_way_in | no_way_out | no_way_in_or_out

pub fn find(map: StreetMap, roads: Roads) -> List<Stranded> {
  edges = roads.links.map(link => (Int(link.from), Int(link.to)))
  links = Graph.from_edges(roads.points.size, edges) else panic("the graph has over 2^30 links")
  networks = links.strongly_connected_components()
  main = main_network(map, roads, links, networks)
  is_main = networks.labels.map(network => network == main)
  has_way_in = links.descendants(is_main)
  has_way_out = links.ancestors(is_main)

  var stranded = List<Stranded>()
  for pickup, stop in roads.stops {
    reason = reason_for(has_way_in[Int(stop.arrive)], has_way_out[Int(stop.depart)]) else continue
    stranded.push(Stranded { pickup, reason })
  }

  stranded
}

table reason_for(has_way_in: Bool, has_way_out: Bool) -> Reason? {
  true  | true  => none
  false | true  => :no_way_in
  true  | false => :no_way_out
  false | false => :no_way_in_or_out
}

// The network with the most road, and of those the one that passes the most pickups. There's none
// if no car can ever come back to where it was.
fn main_network(map: StreetMap, roads: Roads, links: Graph, networks: Components) -> u32? {
  meters = road_meters(map, roads, networks)
  passed = pickups_passed(roads, links, networks)
  passed.keys().max_by(network => (meters[network], passed[network]))
}

// How many pickups each network passes.
fn pickups_passed(roads: Roads, links: Graph, networks: Components) -> Map<u32, Int> {
  var pickups_at = Map<PointId, Int>()
  for stop in roads.stops { pickups_at.increment(stop.arrive) }

  var passed = Map<u32, Int>(), counted = Set<(u32, PointId)>()
  for link in roads.links {
    if not links.is_on_cycle(networks, Int(link.from)) { continue }
    network = networks.labels[Int(link.from)]
    edit total = passed.get_or_insert(network, 0)

    // A network may pass a pickup in both directions, and on several copies of a lane.
    if pickups_at.get(link.to) is some(count) and counted.add((network, link.to)) { total += count }
  }

  passed
}

// How much real road each network has. A street counts once, however many links cover it.
fn road_meters(map: StreetMap, roads: Roads, networks: Components) -> Map<u32, Int> {
  var meters = Map<u32, Int>(), counted = Set<(u32, StreetId)>()
  for link in roads.links {
    network = networks.labels[Int(link.from)]
    if networks.labels[Int(link.to)] != network { continue }
    for piece in link.pieces {
      street = piece.lane.street
      if counted.add((network, street)) { meters.get_or_insert(network, 0) += street.meters }
    }
  }

  meters
}
