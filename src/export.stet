// The JSON format of the street export.
import json { Json }
import ./u_turns

// Names and meters have no limits here, since the JSON reader would stop at the first bad one.
pub data Export {
  streets: List<StreetRecord>,
  barriers: List<Text> = [],  // junctions that no car can pass through
  restrictions: List<RestrictionRecord> = [],
  pickups: List<PickupRecord> = [],
  drive_on: Side? = none,
  u_turns: u_turns.Setting = :junctions,
  turnarounds: List<Text> = [],     // junctions where a car may turn around, under either setting
  closed_streets: List<Text> = [],  // streets that no car may drive any part of
}

pub data StreetRecord { id: Text, from: Text, to: Text, meters: Int, one_way: Bool = false }

// `at` is the junction between the first two streets. It settles which way each street is driven.
pub data RestrictionRecord { id: Text, kind: RestrictionKind, streets: List<Text>, at: Text }
pub type RestrictionKind = ban | mandatory

// `meters` is how far the pickup is from its street's `from`, and `side` is as seen from there.
pub data PickupRecord { id: Text, street: Text, meters: Int, side: Side? = none }
pub type Side = left | right

pub Export is Json { null_is_none = false }
pub PickupRecord is Json { null_is_none = false }

// Reading is strict, since a misspelled "one_way" would otherwise open a street both ways.
pub fn decode(source: [u8]) -> Export { json.decode_strict<Export>(source) }
