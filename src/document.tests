// The JSON that's written for an export, read back.
import json { Json }
import ./conversion
import ./export { Export }
import ./output { ContradictionRecord, LinkRecord, PointRecord, StopRecord, StrandedRecord }

pub data Document {
  points: List<PointRecord>,
  links: List<LinkRecord>,
  pickups: List<StopRecord>,
  stranded: List<StrandedRecord>,
  contradictions: List<ContradictionRecord>,
}

Document is Json

pub fn document_for(map: Export) -> Document {
  city = export.resolve(map)
  var written = List<u8>()
  output.write(city, conversion.convert(city), bytes => written.extend(bytes))
  json.decode_strict<Document>(written)
}
