// The map that the tests of the command add their pickups and rules to. Every street is two-way.
//
//   A --main-- B --spur-- E
//   |          |
//  west       east
//   |          |
//   D --back-- C
import ./export { Export, PickupRecord, Side, StreetRecord }

pub const block = Export {
  streets: [
    street("main", "A", "B", 100),
    street("east", "B", "C", 60),
    street("back", "C", "D", 100),
    street("west", "D", "A", 60),
    street("spur", "B", "E", 200),
  ],
}

pub fn hotel(side: Side? = none) -> PickupRecord { pickup("hotel", "main", 30, side) }
pub fn bank(side: Side? = none) -> PickupRecord { pickup("bank", "back", 50, side) }

// Three pickups at one spot: one at each curb, and one that's served from both.
pub const hotel_cafe_and_kiosk: List<PickupRecord> = [
  hotel(:right),
  pickup("cafe", "main", 30, :left),
  pickup("kiosk", "main", 30),
]

pub fn street(id: Str, from: Str, to: Str, meters: Int) -> StreetRecord {
  StreetRecord { id, from, to, meters }
}

pub fn pickup(id: Str, street: Str, meters: Int, side: Side? = none) -> PickupRecord {
  PickupRecord { id, street, meters, side }
}
