// The JSON that the command writes. Each record has a line to itself, so that the file can be
// searched and compared, and so that a large one is never held in memory.
import json { Json }
import ./city { City, Pickup }
import ./contradictions { Contradiction }
import ./conversion { Conversion }
import ./roads { Link, Piece, Point, Stop }
import ./routes
import ./stranded { Reason, Stranded }
import ./streets { Direction, Meters }

// A point is either at a junction, or so many meters along a street.
pub data PointRecord {
  id: Int,
  junction: Text? = none,
  street: Text? = none,
  meters: Meters? = none,
}

pub data LinkRecord { id: Int, from: Int, to: Int, meters: Int, streets: List<PieceRecord> }
pub data PieceRecord { street: Text, direction: Direction, from_meters: Meters, to_meters: Meters }
pub data StopRecord { id: Text, depart: Int, arrive: Int }
pub data StrandedRecord { pickup: Text, reason: Reason }

pub data ContradictionRecord {
  at: Text,
  from: Text,
  closed: List<Text>,
  restrictions: List<Text>,
  barrier: Bool,  // whether a barrier is one of the sides
  one_way: Bool,  // whether a one-way street is
}

pub PointRecord is Json
pub LinkRecord is Json
pub StopRecord is Json
pub StrandedRecord is Json
pub ContradictionRecord is Json

pub fn write<E>(city: City, conversion: Conversion, add: fn([u8]) fails E) {
  // No other graph is ever written. Turning it into JSON is only tested.
  proved require routes.is_true_to(city, conversion.roads)

  roads = conversion.roads
  add("\{\n")
  write_list("points", roads.points, (id, point) => point_record(city, id, point), add)
  add(",\n")
  write_list("links", roads.links, (id, link) => link_record(city, id, link), add)
  add(",\n")
  write_list("pickups", roads.stops, (index, stop) => stop_record(city.pickups[index], stop), add)
  add(",\n")
  write_list("stranded", conversion.stranded, (_, it) => stranded_record(city, it), add)
  add(",\n")
  write_list(
    "contradictions",
    conversion.contradictions,
    (_, it) => contradiction_record(city, it),
    add,
  )
  add("\n}\n")
}

fn write_list<T, R: Json, E>(
  name: Str,
  items: [T],
  record_of: fn(Int, T) -> R,
  add: fn([u8]) fails E,
) {
  add("  \"{name}\": [")
  for index, item in items {
    add(if index == 0 { "\n    " } else { ",\n    " })
    add(json.encode(record_of(index, item)))
  }

  add(if items.is_empty() { "]" } else { "\n  ]" })
}

fn point_record(city: City, id: Int, point: Point) -> PointRecord {
  match point {
    :junction(junction) => PointRecord { id, junction: city.map.junctions[junction].name }
    :on_street(place) => PointRecord {
      id,
      street: city.map.streets[place.street].name,
      meters: place.meters,
    }
  }
}

fn link_record(city: City, id: Int, link: Link) -> LinkRecord {
  LinkRecord {
    id,
    from: Int(link.from),
    to: Int(link.to),
    meters: link.meters(),
    streets: link.pieces.map(piece => piece_record(city, piece)),
  }
}

fn piece_record(city: City, piece: Piece) -> PieceRecord {
  PieceRecord {
    street: city.map.streets[piece.lane.street].name,
    direction: piece.lane.direction,
    from_meters: piece.start,
    to_meters: piece.end,
  }
}

fn stop_record(pickup: Pickup, stop: Stop) -> StopRecord {
  StopRecord { id: pickup.name, depart: Int(stop.depart), arrive: Int(stop.arrive) }
}

fn stranded_record(city: City, cut_off: Stranded) -> StrandedRecord {
  StrandedRecord { pickup: city.pickups[cut_off.pickup].name, reason: cut_off.reason }
}

pub fn contradiction_record(city: City, contradiction: Contradiction) -> ContradictionRecord {
  map = city.map
  rules = contradiction.rules.keys().sorted().map(index => city.rules.list[index])
  closed = contradiction.closed.keys().sorted_by(lane => Int(lane.street))
  ContradictionRecord {
    at: map.junctions[map.end_of(contradiction.from)].name,
    from: map.streets[contradiction.from.street].name,
    closed: closed.map(lane => map.streets[lane.street].name),
    restrictions: rules.filter_map(rule => rule.restriction),
    barrier: rules.any(rule => rule.kind is :barrier),
    one_way: closed.any(lane => map.is_wrong_way(lane)),
  }
}
