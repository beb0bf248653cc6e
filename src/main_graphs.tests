// The graphs that the command writes for small maps, and what it says about them.
import json
import server/scenarios { CommandResult, read_file, run_command, write_file }
import ./block { bank, block, hotel, hotel_cafe_and_kiosk, pickup, street }
import ./document { Document }
import ./export { Export, PickupRecord }
import ./main { divided_road, told, with_tool }
import ./output { StrandedRecord }
import ./sketch { restriction }

// Runs the command on an export, expects it to say just these things, and reads the graph back.
fn graph_for(map: Export, messages: [Str] = []) -> Document {
  write_file("export.json", json.encode(map))
  expect run_command("export.json --out graph.json") == CommandResult { stderr: told(messages) }
  json.decode_strict<Document>(read_file("graph.json") else panic("there's no graph"))
}

const empty_graph = `
  {
    "points": [],
    "links": [],
    "pickups": [],
    "stranded": [],
    "contradictions": []
  }

  `

test "an export with no streets has an empty graph" with scenarios {
  with_tool(() => {
    expect run_command("", input: `{"streets": []}`) == CommandResult { stdout: empty_graph }
  })
}

// Restrictions, and the warnings and contradictions that they cause.

const weave_graph = `
  {
    "points": [
      {"id":0,"junction":"A"},
      {"id":1,"junction":"X"},
      {"id":2,"junction":"C"},
      {"id":3,"junction":"D"},
      {"id":4,"junction":"Y"}
    ],
    "links": [
      {"id":0,"from":0,"to":4,"meters":90,"streets":[{"street":"ramp","direction":"forward","from_meters":0,"to_meters":10},{"street":"bridge","direction":"forward","from_meters":0,"to_meters":30},{"street":"ahead","direction":"forward","from_meters":0,"to_meters":50}]},
      {"id":1,"from":1,"to":2,"meters":50,"streets":[{"street":"side","direction":"forward","from_meters":0,"to_meters":20},{"street":"bridge","direction":"forward","from_meters":0,"to_meters":30}]},
      {"id":2,"from":2,"to":3,"meters":40,"streets":[{"street":"left","direction":"forward","from_meters":0,"to_meters":40}]},
      {"id":3,"from":2,"to":4,"meters":50,"streets":[{"street":"ahead","direction":"forward","from_meters":0,"to_meters":50}]}
    ],
    "pickups": [],
    "stranded": [],
    "contradictions": []
  }

  `

test "a ban over three streets binds only the cars that come by its first" with scenarios {
  weave = `
    {
      "streets": [
        {"id": "ramp", "from": "A", "to": "B", "meters": 10, "one_way": true},
        {"id": "side", "from": "X", "to": "B", "meters": 20, "one_way": true},
        {"id": "bridge", "from": "B", "to": "C", "meters": 30, "one_way": true},
        {"id": "left", "from": "C", "to": "D", "meters": 40, "one_way": true},
        {"id": "ahead", "from": "C", "to": "Y", "meters": 50, "one_way": true}
      ],
      "restrictions": [
        {"id": "no-weave", "kind": "ban", "streets": ["ramp", "bridge", "left"], "at": "B"}
      ]
    }
    `
  with_tool(() => {
    expect run_command("", input: weave) == CommandResult { stdout: weave_graph }
  })
}

test "a ban that's written backward is named, and has no effect" with scenarios {
  backward = restriction("no-u-turn", :ban, "south-2 gap north-1", "B")
  map = Export { ..export.decode(divided_road), restrictions: [backward] }
  with_tool(() => {
    graph = graph_for(map, [
      `restriction "no-u-turn" has no effect: it begins the wrong way down "south-2"`,
      "1 pickup of 3 left stranded",
    ])
    expect graph.distance("hotel", "station") == 125
  })
}

test "a mandatory turn into a closed street is named, and still binds" with scenarios {
  map = Export {
    ..block,
    drive_on: :right,
    closed_streets: ["spur"],
    restrictions: [restriction("straight-on", :mandatory, "main spur", "B")],
    pickups: [hotel(:right), bank()],
  }

  with_tool(() => {
    graph = graph_for(map, [
      `restriction "straight-on" still binds, but leads into the closed street "spur"`,
      "1 pickup of 2 left stranded",
    ])
    expect graph.stranded == [StrandedRecord { pickup: "hotel", reason: :no_way_out }]
    expect graph.contradictions == []
  })
}

test "contradictions are reported, and the graph is still written" with scenarios {
  disputed = `
    {
      "streets": [
        {"id": "a", "from": "A", "to": "X", "meters": 5, "one_way": true},
        {"id": "b", "from": "X", "to": "B", "meters": 5, "one_way": true}
      ],
      "restrictions": [
        {"id": "go", "kind": "mandatory", "streets": ["a", "b"], "at": "X"},
        {"id": "stop", "kind": "ban", "streets": ["a", "b"], "at": "X"}
      ]
    }
    `
  with_tool(() => {
    result = run_command("", input: disputed)
    expect result.exit_code == 0 and not result.stdout.contains(`"street":"b"`)
    expect result.stdout.contains(
      `{"at":"X","from":"a","closed":["b"],"restrictions":["go","stop"],"barrier":false,"one_way":false}`
    )
    dispute = `the turn at "X" from "a" into "b" is disputed and stays closed`
    expect result.stderr == told([dispute + `: restriction "go", restriction "stop"`])
  })
}

const barred_graph = `
  {
    "points": [
      {"id":0,"junction":"A"},
      {"id":1,"junction":"X"}
    ],
    "links": [
      {"id":0,"from":0,"to":1,"meters":50,"streets":[{"street":"in","direction":"forward","from_meters":0,"to_meters":50}]}
    ],
    "pickups": [],
    "stranded": [],
    "contradictions": [
      {"at":"X","from":"in","closed":["on"],"restrictions":["go","stop"],"barrier":true,"one_way":false}
    ]
  }

  `

test "a barrier is named among the sides of a dispute" with scenarios {
  barred = `
    {
      "streets": [
        {"id": "in", "from": "A", "to": "X", "meters": 50, "one_way": true},
        {"id": "on", "from": "X", "to": "B", "meters": 70, "one_way": true}
      ],
      "barriers": ["X"],
      "restrictions": [
        {"id": "go", "kind": "mandatory", "streets": ["in", "on"], "at": "X"},
        {"id": "stop", "kind": "ban", "streets": ["in", "on"], "at": "X"}
      ]
    }
    `
  dispute = `the turn at "X" from "in" into "on" is disputed and stays closed`
  sides = `restriction "go", restriction "stop", a barrier`
  with_tool(() => {
    expect run_command("", input: barred)
      == CommandResult { stdout: barred_graph, stderr: told(["{dispute}: {sides}"]) }
  })
}

// Curbs and turning around.

const no_u_at_c = restriction("no-u-at-C", :ban, "east east", "C")

const no_u_at_e = restriction("no-u-at-E", :ban, "spur spur", "E")

fn expect_kiosk_at_both_curbs(graph: Document) {
  for curb in ["hotel", "cafe"] {
    expect graph.distance("kiosk", curb) == 0 and graph.distance(curb, "kiosk") == 0
  }
}

test "the drive across the street depends on the driving side, and on where cars may turn"
    with scenarios {
  map = Export { ..block, drive_on: :right, pickups: hotel_cafe_and_kiosk }
  listed = Export { ..map, u_turns: :listed }
  cases: List<(Export, Int, Int)> = [
    (map, 140, 500),
    (Export { ..map, drive_on: :left }, 500, 140),
    (listed, 540, 900),
    (Export { ..listed, turnarounds: ["A", "C"], restrictions: [no_u_at_e, no_u_at_c] }, 580, 60),
  ]

  with_tool(
    () => for (variant, to_cafe, to_hotel) in cases {
      graph = graph_for(variant)
      expect_kiosk_at_both_curbs(graph)
      expect graph.distance("hotel", "cafe") == to_cafe
      expect graph.distance("cafe", "hotel") == to_hotel
      expect graph.stranded == []
    }
  )
}

const one_way_ring_graph = `
  {
    "points": [
      {"id":0,"street":"up","meters":30},
      {"id":1,"street":"up","meters":30},
      {"id":2,"street":"down","meters":20},
      {"id":3,"street":"down","meters":20},
      {"id":4,"street":"up","meters":30},
      {"id":5,"street":"down","meters":20}
    ],
    "links": [
      {"id":0,"from":4,"to":1,"meters":0,"streets":[]},
      {"id":1,"from":4,"to":5,"meters":90,"streets":[{"street":"up","direction":"forward","from_meters":30,"to_meters":100},{"street":"down","direction":"forward","from_meters":0,"to_meters":20}]},
      {"id":2,"from":0,"to":4,"meters":0,"streets":[]},
      {"id":3,"from":5,"to":3,"meters":0,"streets":[]},
      {"id":4,"from":5,"to":4,"meters":130,"streets":[{"street":"down","direction":"forward","from_meters":20,"to_meters":120},{"street":"up","direction":"forward","from_meters":0,"to_meters":30}]},
      {"id":5,"from":2,"to":5,"meters":0,"streets":[]}
    ],
    "pickups": [
      {"id":"hotel","depart":0,"arrive":1},
      {"id":"cafe","depart":0,"arrive":1},
      {"id":"bank","depart":2,"arrive":3}
    ],
    "stranded": [],
    "contradictions": []
  }

  `

test "a one-way street serves both curbs" with scenarios {
  ring = `
    {
      "drive_on": "right",
      "streets": [
        {"id": "up", "from": "A", "to": "B", "meters": 100, "one_way": true},
        {"id": "down", "from": "B", "to": "A", "meters": 120, "one_way": true}
      ],
      "pickups": [
        {"id": "hotel", "street": "up", "meters": 30, "side": "right"},
        {"id": "cafe", "street": "up", "meters": 30, "side": "left"},
        {"id": "bank", "street": "down", "meters": 20, "side": "left"}
      ]
    }
    `
  with_tool(() => {
    expect run_command("", input: ring) == CommandResult { stdout: one_way_ring_graph }
  })
}

// Closed streets.

test "cars go around a closed street, and turn around at the dead ends that it leaves"
    with scenarios {
  no_west = Export { ..block, closed_streets: ["west"], pickups: [hotel(), bank()] }
  listed = Export {
    ..no_west,
    drive_on: :right,
    u_turns: :listed,
    pickups: [hotel(:right), bank(:right)],
  }

  banned = Export {
    ..no_west,
    restrictions: [
      restriction("no-main-east", :ban, "main east", "B"),
      restriction("no-west-main", :ban, "west main", "A"),
    ],
  }

  no_spur = Export {
    ..block,
    closed_streets: ["spur"],
    drive_on: :right,
    pickups: [hotel(:right), bank(:left)],
  }

  cases = [(no_west, 180, 180), (listed, 180, 340), (banned, 580, 180), (no_spur, 280, 360)]
  with_tool(
    () => for (map, to_bank, to_hotel) in cases {
      graph = graph_for(map)
      expect graph.distance("hotel", "bank") == to_bank
      expect graph.distance("bank", "hotel") == to_hotel
      expect graph.stranded == []
    }
  )
}

const open_ring_graph = `
  {
    "points": [
      {"id":0,"street":"up","meters":30},
      {"id":1,"street":"up","meters":30},
      {"id":2,"street":"up","meters":30}
    ],
    "links": [
      {"id":0,"from":2,"to":1,"meters":0,"streets":[]},
      {"id":1,"from":2,"to":2,"meters":220,"streets":[{"street":"up","direction":"forward","from_meters":30,"to_meters":100},{"street":"down","direction":"forward","from_meters":0,"to_meters":120},{"street":"up","direction":"forward","from_meters":0,"to_meters":30}]},
      {"id":2,"from":0,"to":2,"meters":0,"streets":[]}
    ],
    "pickups": [
      {"id":"hotel","depart":0,"arrive":1}
    ],
    "stranded": [],
    "contradictions": []
  }

  `

test "an empty list of closed streets changes nothing" with scenarios {
  left_out = `
    {
      "streets": [
        {"id": "up", "from": "A", "to": "B", "meters": 100, "one_way": true},
        {"id": "down", "from": "B", "to": "A", "meters": 120, "one_way": true}
      ],
      "pickups": [{"id": "hotel", "street": "up", "meters": 30}]
    }
    `
  spelled_out = json.encode(export.decode(left_out))
  expect spelled_out.contains(`"closed_streets":[]`)
  with_tool(() => {
    expect run_command("", input: left_out) == CommandResult { stdout: open_ring_graph }
    expect run_command("", input: spelled_out) == CommandResult { stdout: open_ring_graph }
  })
}

// Stranded pickups.

test "stranded pickups are listed and counted" with scenarios {
  gated = `
    {
      "streets": [
        {"id": "a", "from": "A", "to": "X", "meters": 9},
        {"id": "b", "from": "X", "to": "B", "meters": 5}
      ],
      "barriers": ["X"],
      "pickups": [{"id": "p", "street": "a", "meters": 2}, {"id": "q", "street": "b", "meters": 3}]
    }
    `
  with_tool(() => {
    result = run_command("", input: gated)
    expect result.exit_code == 0 and result.stderr == told(["1 pickup of 2 left stranded"])
    expect result.stdout.contains(`{"pickup":"q","reason":"no_way_in_or_out"}`)
  })
}

test "with nowhere to turn around, the quieter curb is stranded" with scenarios {
  map = Export {
    ..block,
    drive_on: :right,
    u_turns: :listed,
    restrictions: [no_u_at_e],
    pickups: hotel_cafe_and_kiosk + [bank(:right)],
  }

  with_tool(() => {
    graph = graph_for(map, ["1 pickup of 4 left stranded"])
    expect_kiosk_at_both_curbs(graph)
    expect graph.distance("hotel", "cafe") is none and graph.distance("cafe", "hotel") is none
    expect graph.stranded == [StrandedRecord { pickup: "cafe", reason: :no_way_in_or_out }]
  })
}

test "a pickup at the very end of a closed street is stranded" with scenarios {
  kiosk = pickup("kiosk", "east", 0)
  map = Export { ..block, closed_streets: ["east"], pickups: [hotel(), bank(), kiosk] }
  with_tool(() => {
    graph = graph_for(map, ["1 pickup of 3 left stranded"])
    expect graph.distance("hotel", "bank") == 140 and graph.distance("bank", "hotel") == 140
    expect graph.distance("hotel", "kiosk") is none and graph.distance("kiosk", "hotel") is none
    expect graph.stranded == [StrandedRecord { pickup: "kiosk", reason: :no_way_in_or_out }]
  })
}

test "a closure strands the pickups that it cuts off, however many they are" with scenarios {
  streets = block.streets + [street("mall", "E", "F", 50)]
  shop = pickup("shop", "mall", 10)
  crowd = [hotel(), bank(), shop, pickup("cinema", "mall", 20), pickup("gym", "mall", 40)]
  cases: List<(List<PickupRecord>, Text, List<Text>)> = [
    (crowd, "3 pickups of 5", ["shop", "cinema", "gym"]),
    ([shop], "1 pickup of 1", ["shop"]),
  ]

  with_tool(
    () => for (pickups, count, names) in cases {
      map = Export { streets, closed_streets: ["spur"], pickups }
      expect graph_for(map, ["{count} left stranded"]).stranded
        == names.map(name => StrandedRecord { pickup: name, reason: :no_way_in_or_out })
    }
  )
}
