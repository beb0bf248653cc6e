// Other tests write their JSON from records, so these pin how it's spelled and what's left out.

test "every field is read by its name" {
  source = `
    {
      "streets": [{"id": "a", "from": "A", "to": "B", "meters": 5, "one_way": true}],
      "barriers": ["A"],
      "restrictions": [{"id": "r", "kind": "mandatory", "streets": ["a", "b"], "at": "B"}],
      "pickups": [{"id": "p", "street": "a", "meters": 2, "side": "right"}],
      "drive_on": "left",
      "u_turns": "listed",
      "turnarounds": ["B"],
      "closed_streets": ["a"]
    }
    `
  expect decode(source) == Export {
    streets: [StreetRecord { id: "a", from: "A", to: "B", meters: 5, one_way: true }],
    barriers: ["A"],
    restrictions: [RestrictionRecord { id: "r", kind: :mandatory, streets: ["a", "b"], at: "B" }],
    pickups: [PickupRecord { id: "p", street: "a", meters: 2, side: :right }],
    drive_on: :left,
    u_turns: :listed,
    turnarounds: ["B"],
    closed_streets: ["a"],
  }
}

test "a field that's left out has its default" {
  expect decode(`{"streets": [{"id": "a", "from": "A", "to": "B", "meters": 5}]}`) == Export {
    streets: [StreetRecord { id: "a", from: "A", to: "B", meters: 5, one_way: false }],
    barriers: [],
    restrictions: [],
    pickups: [],
    drive_on: none,
    u_turns: :junctions,
    turnarounds: [],
    closed_streets: [],
  }
}
