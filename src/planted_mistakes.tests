// Plants mistakes in a sound export, and expects to be told of just those.
import json
import random { Rng }
import ./draws { rng_for }
import ./export { Export, PickupRecord, RestrictionRecord, StreetRecord }
import ./random_maps { each_export }
import ./resolver

type Planter { map: Export, rng: Rng, blank: Text, bad_meters: Int, expected: List<Text> = [] }

fn Planter.is_time(edit self) -> Bool { @rng.below(6) == 0 }

// How messages name a record that has an id.
fn owner(kind: Str, id: Str) -> Text {
  if id.is_blank() { "" } else { " ({kind} \"{id}\")" }
}

fn Planter.expect_blank(edit self, path: Str, owner: Str = "") {
  @expected.push("\"{path}\": can't be blank{owner}")
}

fn Planter.expect_bad_meters(edit self, path: Str, owner: Str) {
  @expected.push("\"{path}.meters\": must be 0 to 4294967295{owner}")
}

fn Planter.expect_mistake(edit self, kind: Str, id: Str, path: Str, reason: Str) {
  @expected.push(if id.is_blank() { "\"{path}\": {reason}" } else { "{kind} \"{id}\": {reason}" })
}

// Any street may be spoiled, or be replaced by a bad one that restrictions and pickups don't fit.
// The replaced street stays under another id, so that its junctions do.
fn Planter.spoil_streets(edit self) {
  for index, street in copy @map.streets {
    if not @is_time() { continue }
    path = "streets[{index}]"
    var bad = StreetRecord { id: street.id, from: "new{index}", to: "far{index}", meters: 0 }
    @map.barriers.push(bad.from)

    fault = @rng.below(4)
    @map.streets.push(StreetRecord {
      ..street,
      id: if fault == 0 { street.id } else { "x{index}" },
    })

    if fault == 0 { @expected.push("street \"{street.id}\": it's listed twice") }
    if fault == 1 or @is_time() {
      bad.to = @blank
      @expect_blank("{path}.to", owner("street", street.id))
    }

    if fault >= 2 or @is_time() {
      bad.meters = @bad_meters
      @expect_bad_meters(path, owner("street", street.id))
    }

    @map.streets[index] = bad
  }

  while @is_time() {
    index = @map.streets.size
    @map.streets.push(StreetRecord { id: @blank, from: @blank, to: "new{index}", meters: 1 })
    @map.turnarounds.push("new{index}")
    for field in ["id", "from"] { @expect_blank("streets[{index}].{field}") }
  }
}

fn Planter.spoil_lists(edit self) {
  for list in ["barriers", "turnarounds", "closed_streets"] {
    for _ in 0..@rng.below(3) {
      edit names = match list {
        "barriers" => @map.barriers
        "turnarounds" => @map.turnarounds
        else => @map.closed_streets
      }

      names.push(@blank)
      index = names.size - 1
      @expect_blank("{list}[{index}]")
    }
  }
}

fn Planter.spoil_restriction(edit self, take record: RestrictionRecord) {
  path = "restrictions[{@map.restrictions.size}]"
  if @is_time() {
    record.id = @blank
    @expect_blank("{path}.id")
  }

  if @is_time() {
    record.at = @blank
    @expect_blank("{path}.at", owner("restriction", record.id))
  }

  for index in 0..record.streets.size {
    if not @is_time() { continue }
    record.streets[index] = @blank
    @expect_blank("{path}.streets[{index}]", owner("restriction", record.id))
  }

  if @is_time() {
    record.streets.push("Nowhere")
    @expect_mistake("restriction", record.id, path, `there's no street "Nowhere"`)
  }

  @map.restrictions.push(record)
}

fn Planter.spoil_pickup(edit self, take record: PickupRecord) {
  path = "pickups[{@map.pickups.size}]"
  if @is_time() {
    record.id = @blank
    @expect_blank("{path}.id")
  }

  if @is_time() {
    record.street = @blank
    @expect_blank("{path}.street", owner("pickup", record.id))
  } else if @is_time() {
    record.street = "Nowhere"
    @expect_mistake("pickup", record.id, path, `there's no street "Nowhere"`)
  }

  if @is_time() {
    record.meters = @bad_meters
    @expect_bad_meters(path, owner("pickup", record.id))
  }

  @map.pickups.push(record)
}

test "every planted mistake is reported once, and nothing else is" (seed: u64) {
  sound = each_export(seed)
  var planter = Planter {
    map: Export { ..sound, restrictions: [], pickups: [] },
    rng: rng_for(:mistakes, seed),
    blank: each("", " "),
    bad_meters: each(-1, 4_294_967_296),
  }

  planter.spoil_streets()
  planter.spoil_lists()
  for record in sound.restrictions { planter.spoil_restriction(record) }
  for record in sound.pickups { planter.spoil_pickup(record) }

  var reported = List<Text>()
  _ = resolver.parse(json.encode(planter.map)) catch mistakes { reported = mistakes.messages }
  expect reported.sorted() == planter.expected.sorted()
}
