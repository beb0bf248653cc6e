// Checks an export, and looks up its names to make a city of it.
import ./city { City, Pickup }
import ./export { Export, PickupRecord, RestrictionRecord, Side, StreetRecord }
import ./mistakes { Check, Listing, Mistakes }
import ./streets { Direction, JunctionId, Lane, Place, Street, StreetId }
import ./turns { Rule }
import ./u_turns { Policy }

pub fn parse(source: [u8]) -> City {
  decoded = export.decode(source) catch e { fail Mistakes { messages: ["{e}"] } }
  resolve(decoded)
}

pub fn resolve(export: Export) -> City {
  var resolver = Resolver { policy: Policy { setting: export.u_turns }, drive_on: export.drive_on }
  resolver.add_each(:streets, export.streets, Resolver.add_street)
  resolver.add_each(:closed_streets, export.closed_streets, Resolver.close_street)
  resolver.add_each(:barriers, export.barriers, Resolver.add_barrier)
  resolver.add_each(:turnarounds, export.turnarounds, Resolver.add_turnaround)
  resolver.add_each(:restrictions, export.restrictions, Resolver.add_restriction)
  resolver.add_each(:pickups, export.pickups, Resolver.add_pickup)
  if export.drive_on is none and export.pickups.any(it => it.side is not none) {
    resolver.messages.push(`"drive_on": is needed, since a pickup has a "side"`)
  }

  if not resolver.messages.is_empty() { fail Mistakes { messages: resolver.messages } }

  var city = take resolver.city
  u_turns.add_rules(edit city.rules, city.map, resolver.policy)
  city
}

type Resolver {
  city: City = City {},
  junction_ids: Map<Text, JunctionId> = Map(),
  street_ids: Map<Text, StreetId?> = Map(),  // none for a street that has a mistake
  policy: Policy,
  drive_on: Side?,
  messages: List<Text> = [],  // about the mistakes in the records so far
}

// What a list may hold. No two of its records may have the same name.
trait Record { name(self) -> Str }

Text is Record {
  fn name(self) -> Str { self }
}

StreetRecord is Record {
  fn name(self) -> Str { @id }
}

RestrictionRecord is Record {
  fn name(self) -> Str { @id }
}

PickupRecord is Record {
  fn name(self) -> Str { @id }
}

// Even a repeated record is added, since a street names its junctions and any may have bad values.
fn Resolver.add_each<T: Record>(
  edit self,
  listing: Listing,
  records: [T],
  add: fn(edit Resolver, edit Check, T),
) {
  var seen = Set<Text>()
  for index, record in records {
    var check = Check(listing, index, record.name())
    if check.id is some(id) and not seen.add(id) { check.note(:listed_twice) }
    add(edit self, edit check, record)
    check.report(edit @messages)
  }
}

fn Resolver.add_street(edit self, edit check: Check, record: StreetRecord) {
  start = check.read_name(".from", record.from).map(name => @add_junction(name))
  end = check.read_name(".to", record.to).map(name => @add_junction(name))
  length = check.read_meters(record.meters)
  name = check.id else return
  if check.has_passed() and (start, end, length) is (some(from), some(to), some(meters)) {
    @street_ids[name] = StreetId(@city.map.streets.size)
    @city.map.add_street(Street { name, from, to, meters, is_one_way: record.one_way })
  } else {
    @street_ids[name] = none
  }
}

// The export has no list of junctions. Each one exists because a street names it.
fn Resolver.add_junction(edit self, name: Str) -> JunctionId {
  if @junction_ids.get(name) is some(known) { return known }
  id = @city.map.add_junction(name)
  @junction_ids[name] = id
  id
}

// In these three lists a record is just a name, which the check has read as its id.

fn Resolver.close_street(edit self, edit check: Check, _name: Text) {
  if @street_named(edit check, check.id) is some(street) { @city.map.close_street(street) }
}

fn Resolver.add_barrier(edit self, edit check: Check, _name: Text) {
  if @junction_named(edit check, check.id) is some(junction) { @policy.barriers.add(junction) }
}

fn Resolver.add_turnaround(edit self, edit check: Check, _name: Text) {
  if @junction_named(edit check, check.id) is some(junction) { @policy.turnarounds.add(junction) }
}

// Where one of a restriction's streets meets the next. In a sound export that's one junction, but a
// mistake can leave it in doubt.
type Meeting = at_one_of(List<JunctionId>) | anywhere

fn Meeting.may_be_at(self, junction: JunctionId) -> Bool {
  match self {
    :at_one_of(junctions) => junctions.has(junction)
    :anywhere => true
  }
}

fn Resolver.add_restriction(edit self, edit check: Check, record: RestrictionRecord) {
  names =
    List.filled_by(record.streets.size, i => check.read_name(".streets[{i}]", record.streets[i]))
  at_name = check.read_name(".at", record.at)
  if names.size < 2 { return check.note(:too_few_streets) }

  at = @junction_named(edit check, at_name)
  var meeting: Meeting = if at is some(junction) { :at_one_of([junction]) } else { :anywhere }
  first = @lanes_at(edit check, meeting, names[0], is_arriving: true)

  // `at` says where the second street begins, even if the first has a mistake. Only without it does
  // the first street have a say.
  if at is none { meeting = @meeting_after(first) }

  var lanes: List<Lane> = first else []
  for name in names[1..] {
    fitting = @lanes_at(edit check, meeting, name, is_arriving: false)
    meeting = @meeting_after(fitting)
    if fitting is some(more) { lanes.extend(more) }
  }

  // After a mistake there may not be just one lane for each street, and no rule is needed.
  if not check.has_passed() or not @messages.is_empty() { return }

  kind: turns.Kind = match record.kind {
    :ban => :ban
    :mandatory => :mandatory
  }

  @city.rules.add(Rule { kind, lanes, restriction: record.id })
}

// The lanes of a street that arrive at a meeting, or that leave it, or none if a mistake keeps them
// from being known. A lane may be closed, or go the wrong way down a one-way street, since real
// maps ban such turns too.
fn Resolver.lanes_at(
  self,
  edit check: Check,
  meeting: Meeting,
  name: Str?,
  is_arriving: Bool,
) -> List<Lane>? {
  id = try @street_named(edit check, name)
  street = @city.map.streets[id]
  if street.from == street.to and not street.is_one_way {
    check.note(:two_way_loop(street.name))
    return none
  }

  (near, far) = if is_arriving { (street.to, street.from) } else { (street.from, street.to) }
  var lanes = List<Lane>()
  if meeting.may_be_at(near) { lanes.push(Lane { street: id, direction: :forward }) }
  if far != near and meeting.may_be_at(far) {
    lanes.push(Lane { street: id, direction: :backward })
  }

  if lanes.is_empty() and meeting is :at_one_of(junctions) {
    check.note(:no_end_at(street.name, junctions.map(it => @city.map.junctions[it].name)))
    return none
  }

  lanes
}

// A street whose lanes aren't known may end anywhere.
fn Resolver.meeting_after(self, lanes: List<Lane>?) -> Meeting {
  known = lanes else return :anywhere
  :at_one_of(known.map(lane => @city.map.end_of(lane)))
}

fn Resolver.add_pickup(edit self, edit check: Check, record: PickupRecord) {
  name = check.read_name(".street", record.street)
  along = check.read_meters(record.meters)
  street = @street_named(edit check, name) else return
  meters = along else return
  length = @city.map.streets[street].meters
  if meters > length { return check.note(:beyond_the_end(meters, length)) }

  facing = facing_for(@city.map.streets[street], record.side, @drive_on)
  @city.pickups.push(Pickup { name: record.id, place: Place { street, meters, facing } })
}

// The way that a car has to face to have a pickup on its driving side, if that matters.
fn facing_for(street: Street, side: Side?, drive_on: Side?) -> Direction? {
  if side is none or street.is_one_way { return none }
  if side == drive_on { :forward } else { :backward }
}

// Returns none only after a mistake, which is noted here or was when the name was read.
fn Resolver.junction_named(self, edit check: Check, name: Str?) -> JunctionId? {
  wanted = try name
  if @junction_ids.get(wanted) is some(id) { return id }
  check.note(:no_such_junction(wanted))
  none
}

// The same, and also returns none for a street that has a mistake of its own.
fn Resolver.street_named(self, edit check: Check, name: Str?) -> StreetId? {
  wanted = try name
  if @street_ids.get(wanted) is some(id) { return id }
  check.note(:no_such_street(wanted))
  none
}
