// Finds the restrictions that probably don't do what their authors meant. Finding them changes
// nothing in the graph.
import ./city { City }
import ./streets { StreetId, StreetMap }
import ./turns { Rule }

// `street` is where the problem is.
pub data Suspect { restriction: Text, problem: Problem, street: StreetId }
pub type Problem = begins_the_wrong_way | leads_into_closed_street

// They're in the export's order.
pub fn find(city: City) -> List<Suspect> {
  city.rules.list.filter_map(rule => suspect_in(city.map, rule))
}

fn suspect_in(map: StreetMap, rule: Rule) -> Suspect? {
  restriction = try rule.restriction
  first = rule.lanes[0]
  if map.is_wrong_way(first) {
    return Suspect { restriction, problem: :begins_the_wrong_way, street: first.street }
  }

  // Only a mandatory turn can trap a car at a closed street, and only if a car can begin it.
  if rule.kind is not :mandatory or not map.is_drivable(first) { return none }
  closed = try rule.lanes.first_where(lane => map.streets[lane.street].is_closed)
  Suspect { restriction, problem: :leads_into_closed_street, street: closed.street }
}
