// A slow model of which routes are legal. It reads the export's records and a car's whole route,
// and calls none of the program's code.
import ./export { Export, PickupRecord, RestrictionRecord, StreetRecord }

// One street, driven in one direction.
pub data Leg { street: StreetRecord, is_forward: Bool }

pub fn Leg.start(self) -> Str {
  if @is_forward { @street.from } else { @street.to }
}

pub fn Leg.end(self) -> Str {
  if @is_forward { @street.to } else { @street.from }
}

pub fn Leg.is_wrong_way(self) -> Bool { @street.one_way and not @is_forward }

pub fn is_closed(map: Export, street: Str) -> Bool { map.closed_streets.any(id => id == street) }

pub fn Leg.is_open(self, map: Export) -> Bool {
  not @is_wrong_way() and not is_closed(map, @street.id)
}

pub fn legs_on(street: StreetRecord) -> List<Leg> {
  [Leg { street, is_forward: true }, Leg { street, is_forward: false }]
}

pub fn is_u_turn(from: Leg, to: Leg) -> Bool {
  from.street.id == to.street.id and from.is_forward != to.is_forward
}

// Whether a car on this leg has the pickup at a curb where it may stop.
pub fn serves(map: Export, leg: Leg, pickup: PickupRecord) -> Bool {
  if leg.street.id != pickup.street { return false }
  side = pickup.side else return true
  is_on_drivers_right = (side is :right) == leg.is_forward
  leg.street.one_way or is_on_drivers_right == (map.drive_on is some(:right))
}

pub fn legs_from(map: Export, junction: Str) -> List<Leg> {
  map.streets.flat_map(street => legs_on(street)).filter(leg => leg.start() == junction)
}

pub fn legs_of(map: Export, restriction: RestrictionRecord) -> List<Leg> {
  var legs = List<Leg>()
  for name in restriction.streets {
    street = map.streets.first_where(it => it.id == name) else panic("no street {name}")
    leg = legs_on(street).first_where(it => match legs.last() {
      some(last) => it.start() == last.end()
      none => it.end() == restriction.at
    })

    legs.push(leg else panic("{name} doesn't connect"))
  }

  legs
}

// The legs that a restriction names as the next one for a car that has driven this route. For a
// ban, that's only its last.
pub fn named_next(map: Export, restriction: RestrictionRecord, route: [Leg]) -> List<Leg> {
  legs = legs_of(map, restriction)
  var named = List<Leg>()
  for count in 1..legs.size {
    applies = restriction.kind is :mandatory or count == legs.size - 1
    if applies and route.last_items(count) == legs[..count] { named.push(legs[count]) }
  }

  named
}

// The legs that a car may drive next, after a route of at least one.
pub fn legal_turns(map: Export, route: [Leg]) -> List<Leg> {
  last = route[route.size - 1]
  var turns = signed_turns(map, route)
  if not may_turn_around(map, last) and not has_mandatory_u_turn(map, last) {
    turns.retain(leg => not is_u_turn(last, leg))
  }

  turns
}

// Whether a turn would be illegal even if the street that it leads into were open.
pub fn is_illegal_anyway(map: Export, route: [Leg], into: Leg) -> Bool {
  closed_streets = map.closed_streets.filter(id => id != into.street.id)
  not legal_turns(Export { ..map, closed_streets }, route).has(into)
}

// The legal turns by just the one-way and closed streets, the barriers and the restrictions.
fn signed_turns(map: Export, route: [Leg]) -> List<Leg> {
  last = route[route.size - 1]
  var turns = legs_from(map, last.end()).filter(leg => leg.is_open(map))
  if has_barrier(map, last.end()) { turns.retain(leg => is_u_turn(last, leg)) }

  for restriction in map.restrictions {
    for named in named_next(map, restriction, route) {
      turns.retain(leg => (leg == named) == (restriction.kind is :mandatory))
    }
  }

  turns
}

fn has_barrier(map: Export, junction: Str) -> Bool { map.barriers.any(name => name == junction) }

// Whether the export lets a car turn around after this leg, with no restriction to make it.
pub fn may_turn_around(map: Export, from: Leg) -> Bool {
  if has_barrier(map, from.end()) or map.turnarounds.any(name => name == from.end()) { return true }

  legs = legs_from(map, from.end())
  is_dead_end = legs.all(leg => not leg.is_open(map) or is_u_turn(from, leg))
  is_bend = legs.size == 2 and legs.all(leg => not leg.street.one_way)
  is_dead_end or (map.u_turns is :junctions and not is_bend)
}

// Whether a car can follow some mandatory restriction through a U-turn at the end of this leg.
fn has_mandatory_u_turn(map: Export, from: Leg) -> Bool {
  for restriction in map.restrictions.filter(it => it.kind is :mandatory) {
    legs = legs_of(map, restriction)
    for i in 1..legs.size {
      if legs[i - 1] == from and is_u_turn(from, legs[i]) and obeys_signs(map, legs[..i + 1]) {
        return true
      }
    }
  }

  false
}

fn obeys_signs(map: Export, route: [Leg]) -> Bool {
  for i in 1..route.size {
    if not signed_turns(map, route[..i]).has(route[i]) { return false }
  }

  route[0].is_open(map)
}

// Every legal route of 1 to `most_legs` legs that begins on one of these streets.
pub fn legal_routes(map: Export, first: [StreetRecord], most_legs: Int) -> List<List<Leg>> {
  var routes = List<List<Leg>>()
  for leg in first.flat_map(street => legs_on(street)) {
    if leg.is_open(map) { routes.push([leg]) }
  }

  var done = 0
  while done < routes.size and routes[done].size < most_legs {
    route = copy routes[done]
    for leg in legal_turns(map, route) { routes.push(route + [leg]) }
    done += 1
  }

  routes
}
