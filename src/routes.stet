// What a legal route on the real map is. These are the terms of the claims about each step of the
// conversion, and none of them is compiled into the program.
import ./export { City }
import ./streets { Lane }

pub spec data Route { lanes: List<Lane> }

pub spec fn is_legal(city: City, route: [Lane]) -> Bool { may_drive(city, [], route) }

// Whether a car that has driven `past` may go on to drive a route.
pub spec fn may_drive(city: City, past: [Lane], route: [Lane]) -> Bool {
  decreases route.size

  lane = route.first() else return true
  may_enter(city, past, lane) and may_drive(city, past + [lane], route[1..])
}

pub spec fn may_enter(city: City, past: [Lane], lane: Lane) -> Bool {
  city.map.can_drive(lane)
    and (past.is_empty() or city.map.head(past[past.size - 1]) == city.map.tail(lane))
    and not city.rules.forbid(past, lane)
}
