// Says what it is for a layout to have just the legal routes, and proves that of an explored one.
part of copies

import ./routes { Route, is_legal, may_drive, may_enter }

// Whether a car at a copy can drive a route by following exits.
pub spec fn Layout.opens(self, from: CopyId, route: [Lane]) -> Bool {
  decreases route.size

  lane = route.first() else return true
  junction = @copies.get(Int(from)) else return false
  any exit in junction.exits { exit.lane == lane and @opens(exit.to, route[1..]) }
}

// Every route through the layout is legal, and it has every legal route from a pickup.
pub spec fn Layout.is_true_to(self, city: City) -> Bool {
  every junction in @copies {
    every exit in junction.exits {
      city.map.tail(exit.lane) == junction.approach.junction and @is_safe(city, exit)
    }
  }
    and every lane, to in @starts {
      @is_safe(city, Exit { lane, to }) and @misses_nothing(city, Exit { lane, to })
    }
    and @starts_at(city.map, city.pickups)
}

// An exit leads to the junction where its lane ends, and only legal routes begin with it.
pub spec fn Layout.is_safe(self, city: City, exit: Exit) -> Bool {
  city.map.can_drive(exit.lane)
    and @copies.get(Int(exit.to)) is some(junction)
    and city.map.head(exit.lane) == junction.approach.junction
    and every rest: Route {
      if @opens(exit.to, rest.lanes) { is_legal(city, [exit.lane] + rest.lanes) }
    }
}

pub spec fn Layout.misses_nothing(self, city: City, exit: Exit) -> Bool {
  every rest: Route {
    if is_legal(city, [exit.lane] + rest.lanes) { @opens(exit.to, rest.lanes) }
  }
}

pub spec fn Layout.starts_at(self, map: StreetMap, pickups: [Pickup]) -> Bool {
  every pickup in pickups {
    every lane: Lane {
      if pickup.place.is_served_by(lane) and map.can_drive(lane) { @starts.has(lane) }
    }
  }
}

// The rest describe what `explore` builds, one turn at a time.

spec fn is_open(city: City, from: Approach, lane: Lane) -> Bool {
  city.map.can_drive(lane)
    and city.map.tail(lane) == from.junction
    and not city.rules.is_closed(from.under_way, lane)
}

spec fn is_turn(city: City, from: Approach, lane: Lane, to: Approach) -> Bool {
  opaque
  is_open(city, from, lane)
    and city.map.head(lane) == to.junction
    and city.rules.is_advanced(from.under_way, lane, to.under_way)
}

spec fn has_every_turn(city: City, from: Approach, exits: [Exit]) -> Bool {
  opaque
  every lane: Lane {
    if is_open(city, from, lane) {
      any exit in exits { exit.lane == lane }
    }
  }
}

spec fn begins_plain(found: [MapEntry<Approach, List<Exit>>], count: Int) -> Bool {
  count <= found.size and every i in 0..count {
    Int(found[i].key.junction) == i and found[i].key.under_way.is_empty()
  }
}

spec fn is_explored_up_to(city: City, found: [MapEntry<Approach, List<Exit>>], done: Int) -> Bool {
  0 <= done <= found.size
    and begins_plain(found, city.map.junctions.size)
    and every i in 0..done { has_every_turn(city, found[i].key, found[i].value) }
    and every entry in found {
      every exit in entry.value {
        Int(exit.to) < found.size and is_turn(city, entry.key, exit.lane, found[Int(exit.to)].key)
      }
    }
}

spec fn is_explored(city: City, copies: [JunctionCopy]) -> Bool {
  every it in copies {
    has_every_turn(city, it.approach, it.exits) and every exit in it.exits {
      Int(exit.to) < copies.size
        and is_turn(city, it.approach, exit.lane, copies[Int(exit.to)].approach)
    }
  }
}

spec fn starts_are_plain(layout: Layout) -> Bool {
  every lane, to in layout.starts {
    any it in layout.copies {
      it.approach.under_way.is_empty() and it.exits.has(Exit { lane, to })
    }
  }
}

proof fn exploring_keeps_the_routes(city: City, layout: Layout) {
  require is_explored(city, layout.copies), layout.starts_at(city.map, city.pickups)
  require starts_are_plain(layout)
  claim layout.is_true_to(city)

  prove every junction in layout.copies {
    every exit in junction.exits {
      city.map.tail(exit.lane) == junction.approach.junction
        and layout.is_safe(city, exit)
        and if junction.approach.under_way.is_empty() { layout.misses_nothing(city, exit) }
    }
  } by {
    an_exit_keeps_the_routes(city, layout, junction, exit)
  }
}

proof fn an_exit_keeps_the_routes(city: City, layout: Layout, from: JunctionCopy, exit: Exit) {
  require is_explored(city, layout.copies), layout.copies.has(from), from.exits.has(exit)
  claim city.map.tail(exit.lane) == from.approach.junction and layout.is_safe(city, exit)
  claim if from.approach.under_way.is_empty() { layout.misses_nothing(city, exit) }

  prove every rest: Route {
    if layout.opens(exit.to, rest.lanes) { may_drive(city, [exit.lane], rest.lanes) }
  } by {
    open_routes_are_legal(city, layout, exit.to, [exit.lane], rest.lanes)
  }

  if from.approach.under_way.is_empty() {
    prove every rest: Route {
      if may_drive(city, [exit.lane], rest.lanes) { layout.opens(exit.to, rest.lanes) }
    } by {
      legal_routes_are_open(city, layout, exit.to, [exit.lane], rest.lanes)
    }
  }
}

proof fn open_routes_are_legal(
  city: City,
  layout: Layout,
  at: CopyId,
  past: [Lane],
  route: [Lane],
) {
  require is_explored(city, layout.copies), Int(at) < layout.copies.size, past.size > 0

  spec here = layout.copies[at].approach

  require city.map.head(past[past.size - 1]) == here.junction
  require city.rules.covers(here.under_way, past), layout.opens(at, route)
  decreases route.size

  claim may_drive(city, past, route)

  if route.size == 0 { return }
  spec exits = layout.copies[at].exits
  if exits.first_where(it => it.lane == route[0] and layout.opens(it.to, route[1..]))
      is some(exit) {
    spec next = layout.copies[exit.to].approach
    turns.advancing_keeps_track(city.rules, here.under_way, past, exit.lane, next.under_way)
    open_routes_are_legal(city, layout, exit.to, past + [exit.lane], route[1..])
  }
}

proof fn legal_routes_are_open(
  city: City,
  layout: Layout,
  at: CopyId,
  past: [Lane],
  route: [Lane],
) {
  require is_explored(city, layout.copies), Int(at) < layout.copies.size, past.size > 0

  spec here = layout.copies[at].approach

  require city.map.head(past[past.size - 1]) == here.junction
  require city.rules.sums_up(here.under_way, past), may_drive(city, past, route)
  decreases route.size

  claim layout.opens(at, route)

  if route.size == 0 { return }
  spec exits = layout.copies[at].exits

  // The turn breaks no rule, so it was open when this copy was explored.
  turns.only_breaking_is_closed(city.rules, here.under_way, past, route[0])
  if exits.first_where(it => it.lane == route[0]) is some(exit) {
    legal_routes_are_open(city, layout, exit.to, past + [exit.lane], route[1..])
  }
}
