// The street export: its JSON format, and the checks that turn its names into a map.
import json { Json }
import ./streets { JunctionId, Meters, Street, StreetId, StreetMap }

// A blank name is probably missing data, and would join streets that don't meet.
pub type Name = Text where not it.is_blank(), "can't be blank"

pub data Export { streets: List<StreetRecord> }
pub data StreetRecord { id: Name, from: Name, to: Name, meters: Meters, one_way: Bool = false }

pub Export is Json

// An export whose names have all been looked up.
pub data City { map: StreetMap = StreetMap {} }

// Every mistake that was found, so that they can all be mended at once.
pub data Mistakes { messages: List<Text> }

pub fn parse(source: [u8]) -> City {
  // Reading is strict, since a misspelled "one_way" would otherwise open a street both ways.
  export = json.decode_strict<Export>(source) catch e { fail Mistakes { messages: ["{e}"] } }
  resolve(export)
}

pub fn resolve(export: Export) -> City {
  var resolver = Resolver {}
  resolver.add_each("street", export.streets, it => it.id, (edit r, it) => r.add_street(it))
  if not resolver.mistakes.is_empty() { fail Mistakes { messages: resolver.mistakes } }
  take resolver.city
}

type Resolver {
  city: City = City {},
  junction_ids: Map<Text, JunctionId> = Map(),
  street_ids: Map<Text, StreetId> = Map(),
  mistakes: List<Text> = [],
}

// What's wrong with one record.
data Mistake { reason: Text }

// Adds each record of one kind, or notes why it can't be added.
fn Resolver.add_each<T>(
  edit self,
  kind: Str,
  records: [T],
  id_of: fn(T) -> Text,
  add: fn(edit Resolver, T) fails Mistake,
) {
  var seen = Set<Text>()
  for record in records {
    id = id_of(record)
    {
      if not seen.add(id) { fail Mistake { reason: "it's listed twice" } }
      add(edit self, record)
    } catch mistake {
      @mistakes.push("{kind} {json.quote(id)}: {mistake.reason}")
    }
  }
}

fn Resolver.add_street(edit self, record: StreetRecord) {
  from = @add_junction(record.from)
  to = @add_junction(record.to)
  @street_ids[record.id] = StreetId(@city.map.streets.size)
  @city.map.add_street(Street {
    name: record.id,
    from,
    to,
    meters: record.meters,
    is_one_way: record.one_way,
  })
}

// The export has no list of junctions. Each one exists because a street names it.
fn Resolver.add_junction(edit self, name: Str) -> JunctionId {
  if @junction_ids.get(name) is some(known) { return known }
  id = JunctionId(@city.map.junctions.size)
  @junction_ids[name] = id
  @city.map.junctions.push(streets.Junction { name })
  id
}
