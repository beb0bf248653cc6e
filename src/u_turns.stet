// The rules that come from the map and not from a restriction. At a barrier a car can only turn
// around, and at some other junctions it can't.
part u_turns_proof

import ./streets { JunctionId, Lane, StreetMap }
import ./turns { Progress, Rule, Rules }

// What the export says about turning around, apart from its restrictions.
pub data Policy {
  setting: Setting,
  barriers: Set<JunctionId> = Set(),
  turnarounds: Set<JunctionId> = Set(),
}

// Where a car may turn around, besides at barriers and turnarounds.
pub type Setting =
  | junctions  // anywhere but at a bend
  | listed     // only at a dead end

// The export's restrictions have to be in `rules` already.
pub fn add_rules(edit rules: Rules, map: StreetMap, policy: Policy) {
  // Each U-turn that the export doesn't allow is banned, unless a mandatory restriction names it.
  claim every lane: Lane {
    if is_off_limits(map, policy, lane) and not is_named(old rules.list, lane) {
      rules.list.has(u_turn_ban(lane))
    }
  }

  // No other turn is banned.
  claim every rule in rules.list { is_justified(map, policy, old rules.list, rule) }

  for junction in policy.barriers {
    for lane in map.entries(junction) {
      invariant every rule in rules.list { is_justified(map, policy, old rules.list, rule) }

      rules.add(Rule { kind: :barrier, lanes: [lane, lane.reversed()] })
    }
  }

  // This comes after the barriers, since one may stop a car before its mandatory U-turn.
  required = required_u_turns(rules, map)
  for junction: JunctionId, _ in map.junctions {
    invariant are_banned_before(map, policy, required, rules.list, Int(junction))

    if policy.allows_u_turns(map, junction) { continue }
    entries = map.entries(junction)
    for at, lane in entries {
      invariant every it in entries[..at] {
        if is_off_limits(map, policy, it) { required.has(it) or rules.list.has(u_turn_ban(it)) }
      }

      if map.is_drivable(lane.reversed()) and not required.has(lane) {
        rules.add(Rule { kind: :ban, lanes: [lane, lane.reversed()] })
      }
    }
  }
}

fn Policy.allows_u_turns(self, map: StreetMap, junction: JunctionId) -> Bool {
  claim every lane: Lane {
    if map.head(lane) == junction and map.can_drive(lane) and map.can_drive(lane.reversed()) {
      result != is_off_limits(map, self, lane)
    }
  }

  @barriers.has(junction) or @turnarounds.has(junction) or match @setting {
    :junctions => not is_bend(map, junction)
    :listed => is_dead_end(map, junction)
  }
}

// Whether there's no second way out, so that a car that came by that street can only go back.
fn is_dead_end(map: StreetMap, junction: JunctionId) -> Bool {
  claim every back: Lane {
    if map.can_drive(back) and map.tail(back) == junction { result != has_other_exit(map, back) }
  }

  exits = map.exits(junction)
  exits.all(lane => lane == exits[0])
}

// Whether one two-way street just continues as another here. Closing one of the two leaves a dead
// end, and closing a third street doesn't make a bend.
fn is_bend(map: StreetMap, junction: JunctionId) -> Bool {
  junction.lanes.size == 2
    and junction.lanes.all(lane => not lane.street.is_one_way and not lane.street.is_closed)
}

// The lanes at whose end a restriction makes cars turn around. A U-turn that's disputed, or that no
// car can follow the restriction to, doesn't count.
fn required_u_turns(rules: Rules, map: StreetMap) -> Set<Lane> {
  claim every lane in result { is_named(rules.list, lane) }

  var required = Set<Lane>()
  for rule in rules.list {
    if rule.kind is :mandatory and not u_turns_in(rule.lanes).is_empty() {
      required.extend(u_turns_in(rule.lanes[..count_open(rules, map, rule.lanes)]))
    }
  }

  required
}

// The lanes at whose end a route turns around.
fn u_turns_in(route: [Lane]) -> List<Lane> {
  claim every lane in result { turns_around_after(route, lane) }

  var found = List<Lane>()
  for i in 1..route.size {
    if route[i] == route[i - 1].reversed() { found.push(route[i - 1]) }
  }

  found
}

// How many of a route's lanes a car can drive, if it sets off on the first.
fn count_open(rules: Rules, map: StreetMap, route: [Lane]) -> Size {
  var under_way = List<Progress>()
  for driven, lane in route {
    if not map.is_drivable(lane) { return driven }
    under_way = rules.turn(under_way, lane) else return driven
  }

  route.size
}
