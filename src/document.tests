// The JSON that's written for an export, read back.
import json { Json }
import ./conversion
import ./export { Export }
import ./output {
  ContradictionRecord, LinkRecord, PieceRecord, PointRecord, StopRecord, StrandedRecord,
}
import ./resolver

pub data Document {
  points: List<PointRecord>,
  links: List<LinkRecord>,
  pickups: List<StopRecord>,
  stranded: List<StrandedRecord>,
  contradictions: List<ContradictionRecord>,
}

pub Document is Json

// What a route engine finds as the shortest way from one pickup to another.
pub fn Document.distance(self, from: Str, to: Str) -> Int? {
  start = @pickups.first_where(it => it.id == from) else panic("no pickup {from}")
  end = @pickups.first_where(it => it.id == to) else panic("no pickup {to}")
  var best = Map.of_pairs([(start.depart, 0)])
  for _ in @points {
    for link in @links {
      meters = (best.get(link.from) else continue) + link.meters
      best[link.to] = min(meters, best.get(link.to) else meters)
    }
  }

  best.get(end.arrive)
}

pub fn document_for(map: Export) -> Document {
  city = resolver.resolve(map)
  var written = List<u8>()
  output.write(city, conversion.convert(city), bytes => written.extend(bytes))
  json.decode_strict<Document>(written)
}

// The links from a point that cover some road.
pub fn Document.roads_from(self, point: Int) -> List<LinkRecord> {
  @links.filter(link => link.from == point and not link.streets.is_empty())
}

// Where the other links from a point lead.
pub fn Document.joined_to(self, point: Int) -> List<Int> {
  @links.filter(link => link.from == point and link.streets.is_empty()).map(link => link.to)
}

// The points that one or more links lead to from a point.
pub fn Document.reached_from(self, start: Int) -> Set<Int> {
  var reached = Set<Int>()
  for _ in @points {
    for link in @links {
      if link.from == start or reached.has(link.from) { reached.add(link.to) }
    }
  }

  reached
}

// Each place where the graph lets a car turn around, as the piece that it arrives by.
pub fn Document.u_turns(self) -> List<PieceRecord> {
  var arriving = List<PieceRecord>()
  for link in @links.filter(link => not link.streets.is_empty()) {
    for index, piece in link.streets {
      onward = match link.streets.get(index + 1) {
        some(next) => [next]
        none => @roads_from(link.to).map(next => next.streets[0])
      }

      if onward.any(it => it.street == piece.street and it.direction != piece.direction) {
        arriving.push(piece)
      }
    }
  }

  arriving
}

// A route between two pickups, with one piece for each street that it drives on.
pub data Trip { from: Text, to: Text, pieces: List<PieceRecord> = [], meters: Int = 0 }

// Every route of up to `most_legs` streets from a point, with the point that it ends at.
pub fn Document.walks_from(self, start: Int, most_legs: Int) -> List<(Int, Trip)> {
  var walks: List<(Int, Trip)> = [(start, Trip { from: "", to: "" })], done = 0
  while done < walks.size {
    (point, so_far) = copy walks[done]
    for link in @links.filter(link => link.from == point) {
      trip = @extended(so_far, link)
      if trip.pieces.size <= most_legs { walks.push((link.to, trip)) }
    }

    done += 1
  }

  walks
}

fn Document.extended(self, take trip: Trip, link: LinkRecord) -> Trip {
  trip.meters += link.meters
  for index, piece in link.streets {
    is_mid_street = index == 0 and @points[link.from].junction is none
    if is_mid_street and trip.pieces.pop() is some(before) {
      expect (piece.street, piece.direction, piece.from_meters)
        == (before.street, before.direction, before.to_meters)
      trip.pieces.push(PieceRecord { ..before, to_meters: piece.to_meters })
    } else {
      trip.pieces.push(piece)
    }
  }

  trip
}
