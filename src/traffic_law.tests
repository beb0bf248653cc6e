// A slow model of which routes are legal. It reads the export's records and a car's whole route,
// and calls none of the program's code.
import ./export { Export, RestrictionRecord, StreetRecord }

// One street, driven in one direction.
pub data Leg { street: StreetRecord, is_forward: Bool }

pub fn Leg.start(self) -> Str {
  if @is_forward { @street.from } else { @street.to }
}

pub fn Leg.end(self) -> Str {
  if @is_forward { @street.to } else { @street.from }
}

pub fn Leg.is_wrong_way(self) -> Bool { @street.one_way and not @is_forward }

pub fn legs_on(street: StreetRecord) -> List<Leg> {
  [Leg { street, is_forward: true }, Leg { street, is_forward: false }]
}

pub fn is_u_turn(from: Leg, to: Leg) -> Bool {
  from.street.id == to.street.id and from.is_forward != to.is_forward
}

pub fn legs_from(map: Export, junction: Str) -> List<Leg> {
  map.streets.flat_map(street => legs_on(street)).filter(leg => leg.start() == junction)
}

pub fn legs_of(map: Export, restriction: RestrictionRecord) -> List<Leg> {
  var legs = List<Leg>()
  for name in restriction.streets {
    street = map.streets.first_where(it => it.id == name) else panic("no street {name}")
    leg = legs_on(street).first_where(it => match legs.last() {
      some(last) => it.start() == last.end()
      none => it.end() == restriction.at
    })

    legs.push(leg else panic("{name} doesn't connect"))
  }

  legs
}

// The legs that a restriction names as the next one for a car that has driven this route. For a
// ban, that's only its last.
pub fn named_next(map: Export, restriction: RestrictionRecord, route: [Leg]) -> List<Leg> {
  legs = legs_of(map, restriction)
  var named = List<Leg>()
  for count in 1..legs.size {
    applies = restriction.kind is :mandatory or count == legs.size - 1
    if applies and route.last_items(count) == legs[..count] { named.push(legs[count]) }
  }

  named
}

// The legs that a car may drive next, after a route of at least one.
pub fn legal_turns(map: Export, route: [Leg]) -> List<Leg> {
  last = route[route.size - 1]
  var turns = legs_from(map, last.end())
  is_bend = turns.size == 2 and turns.all(leg => not leg.street.one_way)
  turns.retain(leg => not leg.is_wrong_way())

  if map.barriers.any(name => name == last.end()) {
    turns.retain(leg => is_u_turn(last, leg))
  } else if is_bend and not has_mandatory_u_turn(map, last) {
    turns.retain(leg => not is_u_turn(last, leg))
  }

  for restriction in map.restrictions {
    for named in named_next(map, restriction, route) {
      turns.retain(leg => (leg == named) == (restriction.kind is :mandatory))
    }
  }

  turns
}

fn has_mandatory_u_turn(map: Export, from: Leg) -> Bool {
  for restriction in map.restrictions.filter(it => it.kind is :mandatory) {
    legs = legs_of(map, restriction)
    if legs[0].is_wrong_way() { continue }
    for i in 1..legs.size {
      if legs[i - 1] == from and is_u_turn(from, legs[i]) { return true }
    }
  }

  false
}

// Every legal route of 1 to `most_legs` legs that begins on one of these streets.
pub fn legal_routes(map: Export, first: [StreetRecord], most_legs: Int) -> List<List<Leg>> {
  var routes = List<List<Leg>>()
  for leg in first.flat_map(street => legs_on(street)) {
    if not leg.is_wrong_way() { routes.push([leg]) }
  }

  var done = 0
  while done < routes.size and routes[done].size < most_legs {
    route = copy routes[done]
    for leg in legal_turns(map, route) { routes.push(route + [leg]) }
    done += 1
  }

  routes
}
