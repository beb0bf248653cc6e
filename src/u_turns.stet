// The rules that come from the map and not from a restriction. At a barrier a car can only turn
// around, and at a bend it can't.
import ./streets { JunctionId, Lane, StreetMap }
import ./turns { Rule, Rules }

// The export's restrictions have to be in `rules` already.
pub fn add_rules(edit rules: Rules, map: StreetMap, barriers: Set<JunctionId>) {
  required = required_u_turns(rules, map)
  for junction: JunctionId, _ in map.junctions {
    for lane in map.entries(junction) {
      if barriers.has(junction) {
        rules.add(Rule { kind: :barrier, lanes: [lane, lane.reversed()] })
      } else if is_bend(map, junction) and not required.has(lane) {
        rules.add(Rule { kind: :ban, lanes: [lane, lane.reversed()] })
      }
    }
  }
}

// Whether one two-way street just continues as another here.
fn is_bend(map: StreetMap, junction: JunctionId) -> Bool {
  junction.lanes.size == 2 and junction.lanes.all(lane => not lane.street.is_one_way)
}

// The lanes at whose end a restriction makes cars turn around. One that begins the wrong way down a
// one-way street applies to no car, so it doesn't count.
fn required_u_turns(rules: Rules, map: StreetMap) -> Set<Lane> {
  var required = Set<Lane>()
  for rule in rules.list {
    if rule.kind is not :mandatory or not map.is_drivable(rule.lanes[0]) { continue }
    for i in 1..rule.lanes.size {
      if rule.lanes[i] == rule.lanes[i - 1].reversed() { required.add(rule.lanes[i - 1]) }
    }
  }

  required
}
