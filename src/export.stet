// The street export: its JSON format, and the checks that turn its names into a map.
import json { Json }
import ./streets { Direction, JunctionId, Lane, Meters, Place, Street, StreetId, StreetMap }
import ./turns { Rule, Rules }
import ./u_turns { Policy }

// A blank name is probably missing data, and would join streets that don't meet.
pub type Name = Text where not it.is_blank(), "can't be blank"

pub data Export {
  streets: List<StreetRecord>,
  barriers: List<Name> = [],  // junctions that no car can pass through
  restrictions: List<RestrictionRecord> = [],
  pickups: List<PickupRecord> = [],
  drive_on: Side? = none,
  u_turns: u_turns.Setting = :junctions,
  turnarounds: List<Name> = [],     // junctions where a car may turn around, under either setting
  closed_streets: List<Name> = [],  // streets that no car may drive any part of
}

pub data StreetRecord { id: Name, from: Name, to: Name, meters: Meters, one_way: Bool = false }

// `at` is the junction between the first two streets. It settles which way each street is driven.
pub data RestrictionRecord { id: Name, kind: RestrictionKind, streets: List<Name>, at: Name }
pub type RestrictionKind = ban | mandatory

// `meters` is how far the pickup is from its street's `from`, and `side` is as seen from there.
pub data PickupRecord { id: Name, street: Name, meters: Meters, side: Side? = none }
pub type Side = left | right

pub Export is Json { null_is_none = false }
pub PickupRecord is Json { null_is_none = false }

// An export whose names have all been looked up.
pub data City { map: StreetMap = StreetMap(), rules: Rules = Rules(), pickups: List<Pickup> = [] }
pub data Pickup { name: Text, place: Place }

// Every mistake that was found, so that they can all be mended at once.
pub data Mistakes { messages: List<Text> }

pub fn parse(source: [u8]) -> City {
  // Reading is strict, since a misspelled "one_way" would otherwise open a street both ways.
  export = json.decode_strict<Export>(source) catch e { fail Mistakes { messages: ["{e}"] } }
  resolve(export)
}

pub fn resolve(export: Export) -> City {
  var resolver = Resolver { policy: Policy { setting: export.u_turns } }
  resolver.add_each("street", export.streets, it => it.id, (edit r, it) => r.add_street(it))
  resolver.add_each(
    "closed street",
    export.closed_streets,
    it => it,
    (edit r, it) => r.close_street(it),
  )
  resolver.add_each("barrier", export.barriers, it => it, (edit r, it) => r.add_barrier(it))
  resolver.add_each(
    "turnaround",
    export.turnarounds,
    it => it,
    (edit r, it) => r.add_turnaround(it),
  )
  resolver.add_each(
    "restriction",
    export.restrictions,
    it => it.id,
    (edit r, it) => r.add_restriction(it),
  )
  resolver.add_each(
    "pickup",
    export.pickups,
    it => it.id,
    (edit r, it) => r.add_pickup(it, export.drive_on),
  )
  if export.drive_on is none and export.pickups.any(it => it.side is not none) {
    resolver.mistakes.push(`"drive_on": is needed, since a pickup has a "side"`)
  }

  if not resolver.mistakes.is_empty() { fail Mistakes { messages: resolver.mistakes } }

  var city = take resolver.city
  u_turns.add_rules(edit city.rules, city.map, resolver.policy)
  city
}

type Resolver {
  city: City = City {},
  junction_ids: Map<Text, JunctionId> = Map(),
  street_ids: Map<Text, StreetId> = Map(),
  policy: Policy,
  mistakes: List<Text> = [],
}

// What's wrong with one record.
data Mistake { reason: Text }

// Adds each record of one kind, or notes why it can't be added.
fn Resolver.add_each<T>(
  edit self,
  kind: Str,
  records: [T],
  id_of: fn(T) -> Text,
  add: fn(edit Resolver, T) fails Mistake,
) {
  var seen = Set<Text>()
  for record in records {
    id = id_of(record)
    {
      if not seen.add(id) { fail Mistake { reason: "it's listed twice" } }
      add(edit self, record)
    } catch mistake {
      @mistakes.push("{kind} {json.quote(id)}: {mistake.reason}")
    }
  }
}

fn Resolver.add_street(edit self, record: StreetRecord) {
  from = @add_junction(record.from)
  to = @add_junction(record.to)
  @street_ids[record.id] = StreetId(@city.map.streets.size)
  @city.map.add_street(Street {
    name: record.id,
    from,
    to,
    meters: record.meters,
    is_one_way: record.one_way,
  })
}

// The export has no list of junctions. Each one exists because a street names it.
fn Resolver.add_junction(edit self, name: Str) -> JunctionId {
  if @junction_ids.get(name) is some(known) { return known }
  id = @city.map.add_junction(name)
  @junction_ids[name] = id
  id
}

fn Resolver.close_street(edit self, name: Str) { @city.map.close_street(@street_named(name)) }

fn Resolver.add_barrier(edit self, name: Str) { @policy.barriers.add(@junction_named(name)) }

fn Resolver.add_turnaround(edit self, name: Str) { @policy.turnarounds.add(@junction_named(name)) }

fn Resolver.add_restriction(edit self, record: RestrictionRecord) {
  if record.streets.size < 2 { fail Mistake { reason: "it needs at least two streets" } }

  first_turn = @junction_named(record.at)
  var lanes: List<Lane> = [@lane_at(first_turn, record.streets[0], is_arriving: true)]
  var junction = first_turn
  for name in record.streets[1..] {
    lane = @lane_at(junction, name, is_arriving: false)
    lanes.push(lane)
    junction = @city.map.end_of(lane)
  }

  kind: turns.Kind = match record.kind {
    :ban => :ban
    :mandatory => :mandatory
  }

  @city.rules.add(Rule { kind, lanes, restriction: record.id })
}

// The lane of a street that arrives at a junction, or that leaves it. It may be closed, or go the
// wrong way down a one-way street, since real maps ban such turns too.
fn Resolver.lane_at(self, junction: JunctionId, name: Str, is_arriving: Bool) -> Lane {
  id = @street_named(name)
  street = @city.map.streets[id]
  if street.from == street.to and not street.is_one_way {
    fail Mistake {
      reason: "{json.quote(name)} is a two-way loop, so split it to say which way is meant",
    }
  }

  (near, far) = if is_arriving { (street.to, street.from) } else { (street.from, street.to) }
  if near == junction { return Lane { street: id, direction: :forward } }
  if far == junction { return Lane { street: id, direction: :backward } }
  junction_name = @city.map.junctions[junction].name
  fail Mistake { reason: "{json.quote(name)} has no end at {json.quote(junction_name)}" }
}

fn Resolver.add_pickup(edit self, record: PickupRecord, drive_on: Side?) {
  street = @street_named(record.street)
  length = @city.map.streets[street].meters
  if record.meters > length {
    fail Mistake { reason: "it's {record.meters} m along a street of {length} m" }
  }

  facing = facing_for(@city.map.streets[street], record.side, drive_on)
  place = Place { street, meters: record.meters, facing }
  @city.pickups.push(Pickup { name: record.id, place })
}

// The way that a car has to face to have a pickup on its driving side, if that matters.
fn facing_for(street: Street, side: Side?, drive_on: Side?) -> Direction? {
  if side is none or street.is_one_way { return none }
  if side == drive_on { :forward } else { :backward }
}

fn Resolver.junction_named(self, name: Str) -> JunctionId {
  @junction_ids.get(name) else fail Mistake { reason: "there's no junction {json.quote(name)}" }
}

fn Resolver.street_named(self, name: Str) -> StreetId {
  @street_ids.get(name) else fail Mistake { reason: "there's no street {json.quote(name)}" }
}
