// The steps from a checked export to its graph.
import ./collapse
import ./contradictions { Contradiction }
import ./copies
import ./export { City }
import ./merging
import ./paving
import ./roads { Roads }

pub data Conversion { roads: Roads, contradictions: List<Contradiction> }

pub fn convert(city: City) -> Conversion {
  explored = copies.explore(city)
  disputed = contradictions.find(city, explored)
  layout = merging.simplify(city.map, explored)
  Conversion { roads: collapse.collapse(paving.pave(city, layout)), contradictions: disputed }
}
