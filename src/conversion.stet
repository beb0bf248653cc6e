// The steps from a checked export to its graph.
import ./collapse
import ./copies
import ./export { City }
import ./merging
import ./paving
import ./roads { Roads }

pub fn convert(city: City) -> Roads {
  layout = merging.simplify(city.map, copies.explore(city))
  collapse.collapse(paving.pave(city, layout))
}
