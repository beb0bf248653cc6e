// The terms of the claims about where a car may turn around.
part of u_turns

// Whether a car could turn around at the end of a lane, but the export doesn't let it.
spec fn is_off_limits(map: StreetMap, policy: Policy, lane: Lane) -> Bool {
  junction = map.head(lane) else return false
  map.can_drive(lane)
    and map.can_drive(lane.reversed())
    and not policy.barriers.has(junction)
    and not policy.turnarounds.has(junction)
    and match policy.setting {
      :junctions => has_two_two_way_ends(map, junction)
      :listed => has_other_exit(map, lane.reversed())
    }
}

// Closing a street never takes a U-turn away by making a bend. Where it leaves no other way out, a
// car may turn around under either setting.
pub proof fn a_closed_street_traps_no_car(
  map: StreetMap,
  policy: Policy,
  lane: Lane,
  closed: Lane,
) {
  require map.is_closed(closed.street), map.tail(closed) == map.head(lane)
  claim if policy.setting is :junctions { not is_off_limits(map, policy, lane) }
  claim if every exit: Lane {
    if map.tail(exit) == map.head(lane) and exit != lane.reversed() {
      map.is_closed(exit.street) or map.is_wrong_way(exit)
    }
  } {
    not is_off_limits(map, policy, lane)
  }
}

spec fn has_other_exit(map: StreetMap, exit: Lane) -> Bool {
  any other: Lane {
    other != exit and map.can_drive(other) and map.tail(other) == map.tail(exit)
  }
}

spec fn has_two_two_way_ends(map: StreetMap, id: JunctionId) -> Bool {
  junction = map.junctions.get(Int(id)) else return false
  junction.lanes.size == 2
    and every lane in junction.lanes { map.can_drive(lane) and map.can_drive(lane.reversed()) }
}

spec fn u_turn_ban(lane: Lane) -> Rule { Rule { kind: :ban, lanes: [lane, lane.reversed()] } }

spec fn turns_around_after(route: [Lane], lane: Lane) -> Bool {
  any i in 1..route.size { route[i - 1] == lane and route[i] == lane.reversed() }
}

// Whether a mandatory restriction has a U-turn at the end of a lane.
spec fn is_named(rules: [Rule], lane: Lane) -> Bool {
  any rule in rules {
    rule.kind is :mandatory and turns_around_after(rule.lanes, lane)
  }
}

// Whether a rule is one of the restrictions, a barrier's, or bans a U-turn that's off limits.
spec fn is_justified(map: StreetMap, policy: Policy, restrictions: [Rule], rule: Rule) -> Bool {
  lane = rule.lanes[0]
  restrictions.has(rule)
    or (rule.kind is :barrier and map.head(lane) is some(at) and policy.barriers.has(at))
    or (rule == u_turn_ban(lane) and is_off_limits(map, policy, lane))
}

spec fn are_banned_before(
  map: StreetMap,
  policy: Policy,
  required: Set<Lane>,
  rules: [Rule],
  next: Int,
) -> Bool {
  every lane: Lane {
    if is_off_limits(map, policy, lane) and map.head(lane) is some(at) and Int(at) < next {
      required.has(lane) or rules.has(u_turn_ban(lane))
    }
  }
}
