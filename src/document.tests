// The JSON that's written for an export, read back.
import json { Json }
import ./conversion
import ./export { Export }
import ./output { ContradictionRecord, LinkRecord, PointRecord, StopRecord, StrandedRecord }
import ./resolver

pub data Document {
  points: List<PointRecord>,
  links: List<LinkRecord>,
  pickups: List<StopRecord>,
  stranded: List<StrandedRecord>,
  contradictions: List<ContradictionRecord>,
}

pub Document is Json

// What a route engine finds as the shortest way from one pickup to another.
pub fn Document.distance(self, from: Str, to: Str) -> Int? {
  start = @pickups.first_where(it => it.id == from) else panic("no pickup {from}")
  end = @pickups.first_where(it => it.id == to) else panic("no pickup {to}")
  var best = Map.of_pairs([(start.depart, 0)])
  for _ in @points {
    for link in @links {
      meters = (best.get(link.from) else continue) + link.meters
      best[link.to] = min(meters, best.get(link.to) else meters)
    }
  }

  best.get(end.arrive)
}

pub fn document_for(map: Export) -> Document {
  city = resolver.resolve(map)
  var written = List<u8>()
  output.write(city, conversion.convert(city), bytes => written.extend(bytes))
  json.decode_strict<Document>(written)
}
