// A car that drives around an export by the model in traffic_law.tests. It forgets the streets that
// can no longer matter, so a map has only so many cars, and trying them all covers every route.
import ./export { Export, PickupRecord }
import ./output { PieceRecord }
import ./traffic_law { Leg, legal_turns, legs_of, legs_on, serves }

// It's on the last of its `recent` legs, beside the pickups at `meters`, or else at the leg's end.
pub data Car { recent: List<Leg>, meters: Int? = none }

// A drive to the next pickup or junction.
pub data Move { piece: PieceRecord, car: Car }

pub fn Car.leg(self) -> read Leg { @recent[@recent.size - 1] }

pub fn Car.is_beside(self, map: Export, pickup: PickupRecord) -> Bool {
  serves(map, @leg(), pickup) and pickup.meters == @meters
}

pub fn cars_leaving(map: Export, pickup: PickupRecord) -> List<Car> {
  drivable_legs(map)
    .filter(leg => serves(map, leg, pickup))
    .map(leg => Car { recent: [leg], meters: pickup.meters })
}

pub fn drivable_legs(map: Export) -> List<Leg> {
  map.streets.flat_map(street => legs_on(street)).filter(leg => leg.is_open(map))
}

pub fn Car.moves(self, map: Export) -> List<Move> {
  if @meters is not none { return [move_along(map, @recent, @meters)] }
  legal_turns(map, @recent).map(leg => move_along(map, worth_remembering(map, @recent + [leg])))
}

// The cars that these can become by one move or more.
pub fn reached_from(map: Export, cars: [Car]) -> Set<Car> {
  var reached = Set<Car>(), to_visit = copy cars
  while to_visit.pop() is some(car) {
    for move in car.moves(map) {
      if reached.add(move.car) { to_visit.push(move.car) }
    }
  }

  reached
}

// Every car that has kept the law, wherever it set off.
pub fn all_cars(map: Export) -> List<Car> {
  fresh = drivable_legs(map).map(leg => move_along(map, [leg]).car)
  Set.of(fresh).union(reached_from(map, fresh)).keys()
}

// The groups of cars in which each can become every other, and itself again.
pub fn networks(map: Export) -> List<List<Car>> {
  cars = all_cars(map)
  var leads_to = cars.map(car => {
    moves = car.moves(map)
    cars.map(other => moves.any(move => move.car == other))
  })

  for via in 0..cars.size {
    for from in 0..cars.size {
      if not leads_to[from][via] { continue }
      for to in 0..cars.size {
        if leads_to[via][to] { leads_to[from][to] = true }
      }
    }
  }

  var groups = Map<List<Bool>, List<Car>>()
  for index, car in cars {
    if leads_to[index][index] { groups.get_or_insert(leads_to[index], []).push(car) }
  }

  groups.values()
}

// Drives along the last leg, from a pickup or else from the leg's start.
pub fn move_along(map: Export, recent: [Leg], from: Int? = none) -> Move {
  leg = recent[recent.size - 1]
  var ahead = map.pickups.filter(it => serves(map, leg, it)).map(it => it.meters)
  if from is some(here) {
    ahead.retain(it => if leg.is_forward { it > here } else { it < here })
  }

  next = if leg.is_forward { ahead.min() } else { ahead.max() }
  start = if leg.is_forward { 0 } else { leg.street.meters }
  end = leg.street.meters - start
  Move {
    piece: PieceRecord {
      street: leg.street.id,
      direction: if leg.is_forward { :forward } else { :backward },
      from_meters: u32(from else start),
      to_meters: u32(next else end),
    },
    car: Car { recent, meters: next },
  }
}

// The longest end of a route that a restriction begins with, or else just its last leg.
fn worth_remembering(map: Export, route: [Leg]) -> List<Leg> {
  var longest = 1
  for restriction in map.restrictions {
    if not route.any(leg => leg.street.id == restriction.streets[0]) { continue }
    legs = legs_of(map, restriction)
    for count in 1..legs.size {
      if route.last_items(count) == legs[..count] { longest = max(longest, count) }
    }
  }

  route.last_items(longest)
}
