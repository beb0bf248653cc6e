// Checks an export, and looks up its names to make a city of it.
import json
import ./city { City, Pickup }
import ./export { Export, PickupRecord, RestrictionRecord, Side, StreetRecord }
import ./streets { Direction, JunctionId, Lane, Meters, Place, Street, StreetId }
import ./turns { Rule }
import ./u_turns { Policy }

// Every mistake that was found, so that they can all be mended at once.
pub data Mistakes { messages: List<Text> }

pub fn parse(source: [u8]) -> City {
  decoded = export.decode(source) catch e { fail Mistakes { messages: ["{e}"] } }
  resolve(decoded)
}

pub fn resolve(export: Export) -> City {
  var resolver = Resolver { policy: Policy { setting: export.u_turns } }
  resolver.add_each("street", export.streets, (edit r, it) => r.add_street(it))
  resolver.add_each("closed street", export.closed_streets, (edit r, it) => r.close_street(it))
  resolver.add_each("barrier", export.barriers, (edit r, it) => r.add_barrier(it))
  resolver.add_each("turnaround", export.turnarounds, (edit r, it) => r.add_turnaround(it))
  resolver.add_each("restriction", export.restrictions, (edit r, it) => r.add_restriction(it))
  resolver.add_each("pickup", export.pickups, (edit r, it) => r.add_pickup(it, export.drive_on))
  if export.drive_on is none and export.pickups.any(it => it.side is not none) {
    resolver.mistakes.push(`"drive_on": is needed, since a pickup has a "side"`)
  }

  if not resolver.mistakes.is_empty() { fail Mistakes { messages: resolver.mistakes } }

  var city = take resolver.city
  u_turns.add_rules(edit city.rules, city.map, resolver.policy)
  city
}

type Resolver {
  city: City = City {},
  junction_ids: Map<Text, JunctionId> = Map(),
  street_ids: Map<Text, StreetId?> = Map(),  // none for a street that has a mistake
  policy: Policy,
  mistakes: List<Text> = [],
}

// What's wrong with one record.
data Mistake { reason: Text }

// A name that's blank, or meters that are out of range. `path` leads to it from its record.
data BadValue { path: Text, reason: Text }

trait Record {
  name(self) -> Str
  bad_values(self) -> List<BadValue>
}

Text is Record {
  fn name(self) -> Str { self }
  fn bad_values(self) -> List<BadValue> { check_name("", self) }
}

StreetRecord is Record {
  fn name(self) -> Str { @id }

  fn bad_values(self) -> List<BadValue> {
    check_name(".id", @id)
      + check_name(".from", @from)
      + check_name(".to", @to)
      + check_meters(@meters)
  }
}

RestrictionRecord is Record {
  fn name(self) -> Str { @id }

  fn bad_values(self) -> List<BadValue> {
    var found = check_name(".id", @id)
    for index, name in @streets { found += check_name(".streets[{index}]", name) }
    found + check_name(".at", @at)
  }
}

PickupRecord is Record {
  fn name(self) -> Str { @id }

  fn bad_values(self) -> List<BadValue> {
    check_name(".id", @id) + check_name(".street", @street) + check_meters(@meters)
  }
}

// A blank name is probably missing data, and would join streets that don't meet.
fn check_name(path: Str, name: Str) -> List<BadValue> {
  if name.is_blank() { [BadValue { path, reason: "can't be blank" }] } else { [] }
}

fn check_meters(meters: Int) -> List<BadValue> {
  if Meters.of(meters) is not none { return [] }
  [BadValue { path: ".meters", reason: "must be 0 to {Meters.max_value()}" }]
}

// Adds each record of one kind, and notes its bad values and the first of its other mistakes.
fn Resolver.add_each<T: Record>(
  edit self,
  kind: Str,
  records: [T],
  add: fn(edit Resolver, T) fails Mistake,
) {
  list = "{kind.replace(" ", "_")}s"
  var seen = Set<Text>()
  for index, record in records {
    name = record.name()
    for bad in record.bad_values() {
      owner = if name.is_blank() { "" } else { " ({kind} {json.quote(name)})" }
      @mistakes.push("\"{list}[{index}]{bad.path}\": {bad.reason}{owner}")
    }

    // Even a repeated record is added, since a street names its junctions.
    var reason: Text? = none
    add(edit self, record) catch mistake { reason = mistake.reason }
    if not name.is_blank() and not seen.add(name) { reason = "it's listed twice" }
    if reason is some(why) {
      subject = if name.is_blank() { "\"{list}[{index}]\"" } else { "{kind} {json.quote(name)}" }
      @mistakes.push("{subject}: {why}")
    }
  }
}

fn Resolver.add_street(edit self, record: StreetRecord) {
  from = @add_junction(record.from)
  to = @add_junction(record.to)
  if @street_ids.has(record.id) or not record.bad_values().is_empty() {
    @street_ids[record.id] = none
    return
  }

  @street_ids[record.id] = StreetId(@city.map.streets.size)
  @city.map.add_street(Street {
    name: record.id,
    from,
    to,
    meters: Meters(record.meters),
    is_one_way: record.one_way,
  })
}

// The export has no list of junctions. Each one exists because a street names it.
fn Resolver.add_junction(edit self, name: Str) -> JunctionId {
  if @junction_ids.get(name) is some(known) { return known }
  id = @city.map.add_junction(name)
  @junction_ids[name] = id
  id
}

fn Resolver.close_street(edit self, name: Str) {
  if @street_named(name) is some(street) { @city.map.close_street(street) }
}

fn Resolver.add_barrier(edit self, name: Str) {
  if @junction_named(name) is some(junction) { @policy.barriers.add(junction) }
}

fn Resolver.add_turnaround(edit self, name: Str) {
  if @junction_named(name) is some(junction) { @policy.turnarounds.add(junction) }
}

fn Resolver.add_restriction(edit self, record: RestrictionRecord) {
  if record.streets.size < 2 { fail Mistake { reason: "it needs at least two streets" } }

  // Where the next street has to begin. That's one junction, unless a mistake leaves it in doubt.
  first_turn = @junction_named(record.at)
  var junctions: List<JunctionId> = if first_turn is some(at) { [at] } else { [] }
  var lanes = List<Lane>()
  for index, name in record.streets {
    fitting = @lanes_at(junctions, name, is_arriving: index == 0)
    lanes.extend(fitting)
    if index > 0 or first_turn is none { junctions = fitting.map(lane => @city.map.end_of(lane)) }
  }

  // After a mistake there may not be just one lane for each street, and no rule is needed.
  if not @mistakes.is_empty() { return }

  kind: turns.Kind = match record.kind {
    :ban => :ban
    :mandatory => :mandatory
  }

  @city.rules.add(Rule { kind, lanes, restriction: record.id })
}

// The lanes of a street that arrive at one of these junctions, or that leave one. If none is known,
// any will do. A lane may be closed, or go the wrong way down a one-way street, since real maps ban
// such turns too.
fn Resolver.lanes_at(self, junctions: [JunctionId], name: Str, is_arriving: Bool) -> List<Lane> {
  id = @street_named(name) else return []
  street = @city.map.streets[id]
  if street.from == street.to and not street.is_one_way {
    fail Mistake {
      reason: "{json.quote(name)} is a two-way loop, so split it to say which way is meant",
    }
  }

  (near, far) = if is_arriving { (street.to, street.from) } else { (street.from, street.to) }
  var lanes = List<Lane>()
  if junctions.is_empty() or junctions.has(near) {
    lanes.push(Lane { street: id, direction: :forward })
  }

  if far != near and (junctions.is_empty() or junctions.has(far)) {
    lanes.push(Lane { street: id, direction: :backward })
  }

  if not lanes.is_empty() { return lanes }
  names = junctions.map(junction => json.quote(@city.map.junctions[junction].name))
  fail Mistake { reason: "{json.quote(name)} has no end at {names.join(" or ")}" }
}

fn Resolver.add_pickup(edit self, record: PickupRecord, drive_on: Side?) {
  street = @street_named(record.street) else return
  meters = Meters.of(record.meters) else return
  length = @city.map.streets[street].meters
  if meters > length {
    fail Mistake { reason: "it's {meters} m along a street of {length} m" }
  }

  facing = facing_for(@city.map.streets[street], record.side, drive_on)
  @city.pickups.push(Pickup { name: record.id, place: Place { street, meters, facing } })
}

// The way that a car has to face to have a pickup on its driving side, if that matters.
fn facing_for(street: Street, side: Side?, drive_on: Side?) -> Direction? {
  if side is none or street.is_one_way { return none }
  if side == drive_on { :forward } else { :backward }
}

// Returns none for a blank name, which has been reported already.
fn Resolver.junction_named(self, name: Str) -> JunctionId? {
  if name.is_blank() { return none }
  id = @junction_ids.get(name)
    else fail Mistake { reason: "there's no junction {json.quote(name)}" }
  id
}

// Returns none for a blank name or a street with a mistake, so that nothing is checked against it.
fn Resolver.street_named(self, name: Str) -> StreetId? {
  if name.is_blank() { return none }
  some(id) = @street_ids.get(name)
    else fail Mistake { reason: "there's no street {json.quote(name)}" }
  id
}
