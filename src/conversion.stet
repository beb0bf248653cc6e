// The steps from a checked export to its graph.
import ./city { City }
import ./collapse
import ./contradictions { Contradiction }
import ./copies
import ./merging
import ./paving
import ./roads { Roads }
import ./routes
import ./stranded { Stranded }
import ./suspects { Suspect }

pub data Conversion {
  roads: Roads,
  stranded: List<Stranded>,
  contradictions: List<Contradiction>,
  suspects: List<Suspect>,
}

pub fn convert(city: City) -> Conversion {
  // Every path in the graph is legal, and every legal trip between pickups has one.
  claim routes.is_true_to(city, result.roads)

  explored = copies.explore(city)
  disputed = contradictions.find(city, explored)
  layout = merging.simplify(city, explored)
  graph = collapse.collapse(paving.pave(city, layout))
  cut_off = stranded.find(city.map, graph)
  Conversion {
    roads: graph,
    stranded: cut_off,
    contradictions: disputed,
    suspects: suspects.find(city),
  }
}
