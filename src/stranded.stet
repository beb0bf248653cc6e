// Finds the pickups that are cut off from the main network. A network is a part of the graph in
// which every point leads to every other, so a car can drive between any two pickups that are
// connected to the same one in both directions.
import graph { Components, Graph }
import ./roads { PointId, Roads }

// `pickup` is a position in the export's list.
pub data Stranded { pickup: Size, reason: Reason }
pub type Reason = no_way_in | no_way_out | no_way_in_or_out

pub fn find(roads: Roads) -> List<Stranded> {
  edges = roads.links.map(link => (Int(link.from), Int(link.to)))
  links = Graph.from_edges(roads.points.size, edges) else panic("the graph has over 2^30 links")
  networks = links.strongly_connected_components()
  main = main_network(roads, links, networks)
  is_main = networks.labels.map(network => network == main)
  has_way_in = links.descendants(is_main)
  has_way_out = links.ancestors(is_main)

  var stranded = List<Stranded>()
  for pickup, stop in roads.stops {
    reason = reason_for(has_way_in[Int(stop.arrive)], has_way_out[Int(stop.depart)]) else continue
    stranded.push(Stranded { pickup, reason })
  }

  stranded
}

table reason_for(has_way_in: Bool, has_way_out: Bool) -> Reason? {
  true  | true  => none
  false | true  => :no_way_in
  true  | false => :no_way_out
  false | false => :no_way_in_or_out
}

// The network that passes the most pickups, and of those the one with the most road. There's none
// if no car can ever come back to where it was.
fn main_network(roads: Roads, links: Graph, networks: Components) -> u32? {
  var pickups_at = Map<PointId, Int>()
  for stop in roads.stops { pickups_at.increment(stop.arrive) }

  var sizes = Map<u32, NetworkSize>(), counted = Set<(u32, PointId)>()
  for link in roads.links {
    if not links.is_on_cycle(networks, Int(link.from)) { continue }
    network = networks.labels[Int(link.from)]
    edit size = sizes.get_or_insert(network, NetworkSize {})
    if networks.labels[Int(link.to)] == network { size.meters += link.meters() }

    // A network may pass a pickup in both directions, and on several copies of a lane.
    if pickups_at.get(link.to) is some(count) and counted.add((network, link.to)) {
      size.pickups += count
    }
  }

  sizes.keys().max_by(network => (sizes[network].pickups, sizes[network].meters))
}

data NetworkSize { pickups: Int = 0, meters: Int = 0 }
