// These tests run the real main on a simulated machine.
import server/scenarios {
  CommandResult, check_all_or_nothing, main_host, read_file, run_command, write_file,
}
import ./block { bank, block, hotel, hotel_cafe_and_kiosk, pickup, street }
import ./document { Document }
import ./export { Export, PickupRecord }
import ./output { StrandedRecord }
import ./random_maps { random_export }
import ./sketch { restriction }

const one_street =
  `{"streets": [{"id": "a", "from": "A", "to": "B", "meters": 5, "one_way": true}]}`

// Another export of just the same size.
const longer_street =
  `{"streets": [{"id": "a", "from": "A", "to": "B", "meters": 6, "one_way": true}]}`

const one_street_graph = `
  {
    "points": [
      {"id":0,"junction":"A"},
      {"id":1,"junction":"B"}
    ],
    "links": [
      {"id":0,"from":0,"to":1,"meters":5,"streets":[{"street":"a","direction":"forward","from_meters":0,"to_meters":5}]}
    ],
    "pickups": [],
    "stranded": [],
    "contradictions": []
  }

  `

const old_graph =
  `{ "points": [], "links": [], "pickups": [], "stranded": [], "contradictions": [] }`

// The machine begins with `one_street` in export.json, and `old_graph` in graph.json.
fn with_tool(scene: fn()) {
  files = [("export.json", one_street), ("graph.json", old_graph)]
  scenarios.run(main, autostart: false, files: files.map(x => (x.0, x.1.bytes)), scene)
}

// Standard error, once the command has said these things.
fn told(messages: [Str]) -> Text { messages.map(message => "plain-roads: {message}\n").join("") }

fn failed(exit_code: Int, message: Str) -> CommandResult {
  CommandResult { exit_code, stderr: told([message]) }
}

// Just these mistakes are reported, whether the graph was to be printed or saved.
fn expect_mistakes(source: Str, messages: [Str]) {
  for command in ["", "--out graph.json"] {
    expect run_command(command, input: source)
      == CommandResult { exit_code: 1, stderr: told(messages) }
  }

  expect read_file("graph.json") == old_graph
}

test "the export comes from a file or from standard input" with scenarios {
  with_tool(() => {
    expect run_command("export.json") == CommandResult { stdout: one_street_graph }
    expect run_command("", input: one_street) == run_command("export.json")
  })
}

test "--out saves the graph" with scenarios {
  with_tool(() => {
    expect run_command("export.json --out graph.json") == CommandResult {}
    expect read_file("graph.json") == one_street_graph
  })
}

test "a mistake in the export exits with 1, and leaves the old graph" with scenarios {
  with_tool(() => expect_mistakes(`{}`, [`"streets": is needed`]))
}

test "several mistakes are all listed, and leave the old graph too" with scenarios {
  with_tool(() => expect_mistakes(`{"streets": [], "barriers": ["X", "Y"]}`, [
    `barrier "X": there's no junction "X"`,
    `barrier "Y": there's no junction "Y"`,
  ]))
}

test "a file that can't be read exits with 2, and one that can't be written with 3" with scenarios {
  with_tool(() => {
    expect run_command("x") == failed(2, `"x": no such file or folder`)
    expect run_command("export.json --out x/graph.json")
      == failed(3, `couldn't write the graph: "x/graph.json": no such file or folder`)
  })
}

test "an --out that can't even be looked up exits with 3" with scenarios {
  with_tool(() => {
    main_host().edit_disk(disk => { disk.denied = ["locked"] })
    expect run_command("export.json --out locked/graph.json")
      == failed(3, `couldn't write the graph: "locked/graph.json": access is denied`)
  })
}

test "whatever is wrong with a path, the exit code says which file is at fault" with scenarios {
  with_tool(() => {
    main_host().edit_disk(disk => { disk.denied = ["locked"] })
    path = each("missing/x", "locked/x", "export.json/x", ".", "x".repeat(300))
    expect run_command("{path} --out graph.json").exit_code == 2
    expect run_command("{path} --out {path}").exit_code == 2
    expect run_command("--out {path}", input: one_street).exit_code == 3
    expect run_command("export.json --out {path}").exit_code == 3
    expect read_file("graph.json") == old_graph
  })
}

test "the graph never overwrites its export" with scenarios {
  (option, name) = (each("--out", "-o"), each("./export.json", "././export.json"))
  with_tool(() => {
    expect run_command("export.json {option} {name}")
      == failed(2, "--out names the export itself: \"{name}\"")
    expect read_file("export.json") == one_street
  })
}

test "the graph doesn't overwrite an export that came by standard input" with scenarios {
  with_tool(() => {
    expect run_command("--out export.json", input: one_street)
      == failed(2, `--out names the export itself: "export.json"`)
    expect read_file("export.json") == one_street
  })
}

test "--out replaces no export, and then any graph" (seed: u64) with scenarios {
  other = json.encode(random_export(seed))
  with_tool(() => {
    for command in ["export.json --out other.json", "--out other.json"] {
      for kept in [other, json.pretty(other), longer_street] {
        write_file("other.json", kept)
        expect run_command(command, input: one_street).exit_code == 2
        expect read_file("other.json") == kept
      }
    }

    expect run_command("--out graph.json", input: other).exit_code == 0
    expect run_command("export.json --out graph.json") == CommandResult {}
    expect read_file("graph.json") == one_street_graph
  })
}

// What a file may begin with.
table Token       | spelling: Str {
  brace           | `{`
  points          | `"points"`
  nothing         | ""
  bracket         | "["
  streets         | `"streets"`
  unclosed        | `"points`
  spaced          | `"poi nts"`
  byte_order_mark | "\u{feff}"
}

test "--out replaces a file just if it's empty or begins as a graph does" (
  tokens: List<Token>,
  long_gap: u16,
) with scenarios {
  opening: List<Token> = each([], [:brace], [:brace, :points])
  gap = each("", " \t\r\n", " ".repeat(Int(long_gap)))
  before = (opening + tokens).map(token => gap + token.spelling).join("")
  is_graph = before.trim_start().strip_prefix(`{`) is some(rest)
    and rest.trim_start().starts_with(`"points"`)
  with_tool(() => {
    write_file("graph.json", before)
    result = run_command("export.json --out graph.json")
    if before.is_empty() or is_graph {
      expect result == CommandResult {} and read_file("graph.json") == one_street_graph
    } else {
      expect result.exit_code == 2 and result.stderr.contains(`"graph.json"`)
      expect read_file("graph.json") == before
    }
  })
}

test "an empty export is a mistake, even if --out is empty too" with scenarios {
  with_tool(() => {
    write_file("graph.json", "")
    expect run_command("--out graph.json") == failed(1, "must be JSON, but is empty")
  })
}

test "whatever fails, the saved graph is the old one or the new one" with scenarios {
  with_tool(() => check_all_or_nothing("export.json --out graph.json"))
}

test "contradictions are reported, and the graph is still written" with scenarios {
  disputed = `
    {
      "streets": [
        {"id": "a", "from": "A", "to": "X", "meters": 5, "one_way": true},
        {"id": "b", "from": "X", "to": "B", "meters": 5, "one_way": true}
      ],
      "restrictions": [
        {"id": "go", "kind": "mandatory", "streets": ["a", "b"], "at": "X"},
        {"id": "stop", "kind": "ban", "streets": ["a", "b"], "at": "X"}
      ]
    }
    `
  with_tool(() => {
    result = run_command("", input: disputed)
    expect result.exit_code == 0 and not result.stdout.contains(`"street":"b"`)
    expect result.stdout.contains(
      `{"at":"X","from":"a","closed":["b"],"restrictions":["go","stop"],"barrier":false,"one_way":false}`
    )
    dispute = `the turn at "X" from "a" into "b" is disputed and stays closed`
    expect result.stderr == told([dispute + `: restriction "go", restriction "stop"`])
  })
}

test "stranded pickups are listed and counted" with scenarios {
  gated = `
    {
      "streets": [
        {"id": "a", "from": "A", "to": "X", "meters": 9},
        {"id": "b", "from": "X", "to": "B", "meters": 5}
      ],
      "barriers": ["X"],
      "pickups": [{"id": "p", "street": "a", "meters": 2}, {"id": "q", "street": "b", "meters": 3}]
    }
    `
  with_tool(() => {
    result = run_command("", input: gated)
    expect result.exit_code == 0 and result.stderr == told(["1 pickup of 2 left stranded"])
    expect result.stdout.contains(`{"pickup":"q","reason":"no_way_in_or_out"}`)
  })
}

const divided_road: [u8] = embed "../examples/divided_road.json"

test "the README's example" with scenarios {
  with_tool(() => {
    result = run_command("", input: divided_road)
    expect result.exit_code == 0 and result.stderr == told(["1 pickup of 3 left stranded"])
    expect result.stdout.contains(`{"pickup":"depot","reason":"no_way_in_or_out"}`)

    // The gap can only be followed by Elm Street, so the two are one link.
    through_gap = result.stdout.lines().filter(line => line.contains(`"gap"`))
    expect through_gap.size == 1 and through_gap[0].contains(`"meters":95,`)
  })
}

const no_u_at_c = restriction("no-u-at-C", :ban, "east east", "C")
const no_u_at_e = restriction("no-u-at-E", :ban, "spur spur", "E")

// Runs the command on an export, expects it to say just these things, and reads the graph back.
fn graph_for(map: Export, messages: [Str] = []) -> Document {
  write_file("export.json", json.encode(map))
  expect run_command("export.json --out graph.json") == CommandResult { stderr: told(messages) }
  json.decode_strict<Document>(read_file("graph.json") else panic("there's no graph"))
}

fn expect_kiosk_at_both_curbs(graph: Document) {
  for curb in ["hotel", "cafe"] {
    expect graph.distance("kiosk", curb) == 0 and graph.distance(curb, "kiosk") == 0
  }
}

test "the drive across the street depends on the driving side, and on where cars may turn"
    with scenarios {
  map = Export { ..block, drive_on: :right, pickups: hotel_cafe_and_kiosk }
  listed = Export { ..map, u_turns: :listed }
  cases: List<(Export, Int, Int)> = [
    (map, 140, 500),
    (Export { ..map, drive_on: :left }, 500, 140),
    (listed, 540, 900),
    (Export { ..listed, turnarounds: ["A", "C"], restrictions: [no_u_at_e, no_u_at_c] }, 580, 60),
  ]

  with_tool(
    () => for (variant, to_cafe, to_hotel) in cases {
      graph = graph_for(variant)
      expect_kiosk_at_both_curbs(graph)
      expect graph.distance("hotel", "cafe") == to_cafe
      expect graph.distance("cafe", "hotel") == to_hotel
      expect graph.stranded == []
    }
  )
}

test "with nowhere to turn around, the quieter curb is stranded" with scenarios {
  map = Export {
    ..block,
    drive_on: :right,
    u_turns: :listed,
    restrictions: [no_u_at_e],
    pickups: hotel_cafe_and_kiosk + [bank(:right)],
  }

  with_tool(() => {
    graph = graph_for(map, ["1 pickup of 4 left stranded"])
    expect_kiosk_at_both_curbs(graph)
    expect graph.distance("hotel", "cafe") is none and graph.distance("cafe", "hotel") is none
    expect graph.stranded == [StrandedRecord { pickup: "cafe", reason: :no_way_in_or_out }]
  })
}

test "a side without `drive_on`, or an unknown turnaround, exits with 1" with scenarios {
  sided = Export { ..block, pickups: hotel_cafe_and_kiosk }
  listed = Export { ..sided, drive_on: :right, u_turns: :listed, turnarounds: ["A", "Nowhere"] }
  with_tool(() => {
    expect_mistakes(json.encode(sided), [`"drive_on": is needed, since a pickup has a "side"`])
    expect_mistakes(json.encode(listed), [`turnaround "Nowhere": there's no junction "Nowhere"`])
  })
}

const one_way_ring_graph = `
  {
    "points": [
      {"id":0,"street":"up","meters":30},
      {"id":1,"street":"up","meters":30},
      {"id":2,"street":"down","meters":20},
      {"id":3,"street":"down","meters":20},
      {"id":4,"street":"up","meters":30},
      {"id":5,"street":"down","meters":20}
    ],
    "links": [
      {"id":0,"from":4,"to":1,"meters":0,"streets":[]},
      {"id":1,"from":4,"to":5,"meters":90,"streets":[{"street":"up","direction":"forward","from_meters":30,"to_meters":100},{"street":"down","direction":"forward","from_meters":0,"to_meters":20}]},
      {"id":2,"from":0,"to":4,"meters":0,"streets":[]},
      {"id":3,"from":5,"to":3,"meters":0,"streets":[]},
      {"id":4,"from":5,"to":4,"meters":130,"streets":[{"street":"down","direction":"forward","from_meters":20,"to_meters":120},{"street":"up","direction":"forward","from_meters":0,"to_meters":30}]},
      {"id":5,"from":2,"to":5,"meters":0,"streets":[]}
    ],
    "pickups": [
      {"id":"hotel","depart":0,"arrive":1},
      {"id":"cafe","depart":0,"arrive":1},
      {"id":"bank","depart":2,"arrive":3}
    ],
    "stranded": [],
    "contradictions": []
  }

  `

test "a one-way street serves both curbs" with scenarios {
  ring = `
    {
      "drive_on": "right",
      "streets": [
        {"id": "up", "from": "A", "to": "B", "meters": 100, "one_way": true},
        {"id": "down", "from": "B", "to": "A", "meters": 120, "one_way": true}
      ],
      "pickups": [
        {"id": "hotel", "street": "up", "meters": 30, "side": "right"},
        {"id": "cafe", "street": "up", "meters": 30, "side": "left"},
        {"id": "bank", "street": "down", "meters": 20, "side": "left"}
      ]
    }
    `
  with_tool(() => {
    expect run_command("", input: ring) == CommandResult { stdout: one_way_ring_graph }
  })
}

test "cars go around a closed street, and turn around at the dead ends that it leaves"
    with scenarios {
  no_west = Export { ..block, closed_streets: ["west"], pickups: [hotel(), bank()] }
  listed = Export {
    ..no_west,
    drive_on: :right,
    u_turns: :listed,
    pickups: [hotel(:right), bank(:right)],
  }

  banned = Export {
    ..no_west,
    restrictions: [
      restriction("no-main-east", :ban, "main east", "B"),
      restriction("no-west-main", :ban, "west main", "A"),
    ],
  }

  no_spur = Export {
    ..block,
    closed_streets: ["spur"],
    drive_on: :right,
    pickups: [hotel(:right), bank(:left)],
  }

  cases = [(no_west, 180, 180), (listed, 180, 340), (banned, 580, 180), (no_spur, 280, 360)]
  with_tool(
    () => for (map, to_bank, to_hotel) in cases {
      graph = graph_for(map)
      expect graph.distance("hotel", "bank") == to_bank
      expect graph.distance("bank", "hotel") == to_hotel
      expect graph.stranded == []
    }
  )
}

test "a pickup at the very end of a closed street is stranded" with scenarios {
  kiosk = pickup("kiosk", "east", 0)
  map = Export { ..block, closed_streets: ["east"], pickups: [hotel(), bank(), kiosk] }
  with_tool(() => {
    graph = graph_for(map, ["1 pickup of 3 left stranded"])
    expect graph.distance("hotel", "bank") == 140 and graph.distance("bank", "hotel") == 140
    expect graph.distance("hotel", "kiosk") is none and graph.distance("kiosk", "hotel") is none
    expect graph.stranded == [StrandedRecord { pickup: "kiosk", reason: :no_way_in_or_out }]
  })
}

// The block with a hotel and a bank, and with these streets closed.
fn closing(closed_streets: List<Text>) -> Text {
  json.encode(Export { ..block, closed_streets, pickups: [hotel(), bank()] })
}

test "a closed street that's unknown or listed twice exits with 1" with scenarios {
  with_tool(() => {
    expect_mistakes(closing(["west", "Nowhere"]), [
      `closed street "Nowhere": there's no street "Nowhere"`,
    ])
    expect_mistakes(closing(["spur", "west", "spur"]), [`closed street "spur": it's listed twice`])
  })
}

const open_ring_graph = `
  {
    "points": [
      {"id":0,"street":"up","meters":30},
      {"id":1,"street":"up","meters":30},
      {"id":2,"street":"up","meters":30}
    ],
    "links": [
      {"id":0,"from":2,"to":1,"meters":0,"streets":[]},
      {"id":1,"from":2,"to":2,"meters":220,"streets":[{"street":"up","direction":"forward","from_meters":30,"to_meters":100},{"street":"down","direction":"forward","from_meters":0,"to_meters":120},{"street":"up","direction":"forward","from_meters":0,"to_meters":30}]},
      {"id":2,"from":0,"to":2,"meters":0,"streets":[]}
    ],
    "pickups": [
      {"id":"hotel","depart":0,"arrive":1}
    ],
    "stranded": [],
    "contradictions": []
  }

  `

test "an empty list of closed streets changes nothing" with scenarios {
  left_out = `
    {
      "streets": [
        {"id": "up", "from": "A", "to": "B", "meters": 100, "one_way": true},
        {"id": "down", "from": "B", "to": "A", "meters": 120, "one_way": true}
      ],
      "pickups": [{"id": "hotel", "street": "up", "meters": 30}]
    }
    `
  spelled_out = json.encode(export.decode(left_out))
  expect spelled_out.contains(`"closed_streets":[]`)
  with_tool(() => {
    expect run_command("", input: left_out) == CommandResult { stdout: open_ring_graph }
    expect run_command("", input: spelled_out) == CommandResult { stdout: open_ring_graph }
  })
}

test "--out doesn't replace an export that was edited on its way in" with scenarios {
  original = Export { ..block, pickups: [hotel(), bank()] }
  edited = Export { ..original, closed_streets: ["west"] }
  with_tool(() => {
    write_file("export.json", json.encode(original))
    expect run_command("--out export.json", input: json.encode(edited))
      == failed(2, `--out names a file that isn't a graph: "export.json"`)
    expect read_file("export.json") == json.encode(original)

    expect run_command("export.json --out graph.json") == CommandResult {}
    expect read_file("graph.json") == run_command("export.json").stdout
  })
}

test "a closure strands the pickups that it cuts off, however many they are" with scenarios {
  streets = block.streets + [street("mall", "E", "F", 50)]
  shop = pickup("shop", "mall", 10)
  crowd = [hotel(), bank(), shop, pickup("cinema", "mall", 20), pickup("gym", "mall", 40)]
  cases: List<(List<PickupRecord>, Text, List<Text>)> = [
    (crowd, "3 pickups of 5", ["shop", "cinema", "gym"]),
    ([shop], "1 pickup of 1", ["shop"]),
  ]

  with_tool(
    () => for (pickups, count, names) in cases {
      map = Export { streets, closed_streets: ["spur"], pickups }
      expect graph_for(map, ["{count} left stranded"]).stranded
        == names.map(name => StrandedRecord { pickup: name, reason: :no_way_in_or_out })
    }
  )
}

test "a ban that's written backward is named, and has no effect" with scenarios {
  backward = restriction("no-u-turn", :ban, "south-2 gap north-1", "B")
  map = Export { ..export.decode(divided_road), restrictions: [backward] }
  with_tool(() => {
    graph = graph_for(map, [
      `restriction "no-u-turn" has no effect: it begins the wrong way down "south-2"`,
      "1 pickup of 3 left stranded",
    ])
    expect graph.distance("hotel", "station") == 125
  })
}

test "a mandatory turn into a closed street is named, and still binds" with scenarios {
  map = Export {
    ..block,
    drive_on: :right,
    closed_streets: ["spur"],
    restrictions: [restriction("straight-on", :mandatory, "main spur", "B")],
    pickups: [hotel(:right), bank()],
  }

  with_tool(() => {
    graph = graph_for(map, [
      `restriction "straight-on" still binds, but leads into the closed street "spur"`,
      "1 pickup of 2 left stranded",
    ])
    expect graph.stranded == [StrandedRecord { pickup: "hotel", reason: :no_way_out }]
    expect graph.contradictions == []
  })
}

test "a blank name hides no other mistake" with scenarios {
  with_tool(() => expect_mistakes(closing(["", "Nowhere", "west", "west"]), [
    `"closed_streets[0]": can't be blank`,
    `closed street "Nowhere": there's no street "Nowhere"`,
    `closed street "west": it's listed twice`,
  ]))
}

test "bad meters hide no other mistake, and a repeated street invents none" with scenarios {
  streets = block.streets + [street("spur", "E", "Z", 40)]
  map = Export { streets, barriers: ["Z"], pickups: [hotel(), bank()] }
  var worse = copy map
  worse.streets[0].meters = -5

  repeated = `street "spur": it's listed twice`
  with_tool(() => {
    expect_mistakes(json.encode(map), [repeated])
    expect_mistakes(json.encode(worse), [
      `"streets[0].meters": must be 0 to 4294967295 (street "main")`,
      repeated,
    ])
  })
}

const barred_graph = `
  {
    "points": [
      {"id":0,"junction":"A"},
      {"id":1,"junction":"X"}
    ],
    "links": [
      {"id":0,"from":0,"to":1,"meters":50,"streets":[{"street":"in","direction":"forward","from_meters":0,"to_meters":50}]}
    ],
    "pickups": [],
    "stranded": [],
    "contradictions": [
      {"at":"X","from":"in","closed":["on"],"restrictions":["go","stop"],"barrier":true,"one_way":false}
    ]
  }

  `

test "a barrier is named among the sides of a dispute" with scenarios {
  barred = `
    {
      "streets": [
        {"id": "in", "from": "A", "to": "X", "meters": 50, "one_way": true},
        {"id": "on", "from": "X", "to": "B", "meters": 70, "one_way": true}
      ],
      "barriers": ["X"],
      "restrictions": [
        {"id": "go", "kind": "mandatory", "streets": ["in", "on"], "at": "X"},
        {"id": "stop", "kind": "ban", "streets": ["in", "on"], "at": "X"}
      ]
    }
    `
  dispute = `the turn at "X" from "in" into "on" is disputed and stays closed`
  sides = `restriction "go", restriction "stop", a barrier`
  with_tool(() => {
    expect run_command("", input: barred)
      == CommandResult { stdout: barred_graph, stderr: told(["{dispute}: {sides}"]) }
  })
}

const weave_graph = `
  {
    "points": [
      {"id":0,"junction":"A"},
      {"id":1,"junction":"X"},
      {"id":2,"junction":"C"},
      {"id":3,"junction":"D"},
      {"id":4,"junction":"Y"}
    ],
    "links": [
      {"id":0,"from":0,"to":4,"meters":90,"streets":[{"street":"ramp","direction":"forward","from_meters":0,"to_meters":10},{"street":"bridge","direction":"forward","from_meters":0,"to_meters":30},{"street":"ahead","direction":"forward","from_meters":0,"to_meters":50}]},
      {"id":1,"from":1,"to":2,"meters":50,"streets":[{"street":"side","direction":"forward","from_meters":0,"to_meters":20},{"street":"bridge","direction":"forward","from_meters":0,"to_meters":30}]},
      {"id":2,"from":2,"to":3,"meters":40,"streets":[{"street":"left","direction":"forward","from_meters":0,"to_meters":40}]},
      {"id":3,"from":2,"to":4,"meters":50,"streets":[{"street":"ahead","direction":"forward","from_meters":0,"to_meters":50}]}
    ],
    "pickups": [],
    "stranded": [],
    "contradictions": []
  }

  `

test "a ban over three streets binds only the cars that come by its first" with scenarios {
  weave = `
    {
      "streets": [
        {"id": "ramp", "from": "A", "to": "B", "meters": 10, "one_way": true},
        {"id": "side", "from": "X", "to": "B", "meters": 20, "one_way": true},
        {"id": "bridge", "from": "B", "to": "C", "meters": 30, "one_way": true},
        {"id": "left", "from": "C", "to": "D", "meters": 40, "one_way": true},
        {"id": "ahead", "from": "C", "to": "Y", "meters": 50, "one_way": true}
      ],
      "restrictions": [
        {"id": "no-weave", "kind": "ban", "streets": ["ramp", "bridge", "left"], "at": "B"}
      ]
    }
    `
  with_tool(() => {
    expect run_command("", input: weave) == CommandResult { stdout: weave_graph }
  })
}

const empty_graph = `
  {
    "points": [],
    "links": [],
    "pickups": [],
    "stranded": [],
    "contradictions": []
  }

  `

test "an export with no streets has an empty graph" with scenarios {
  with_tool(() => {
    expect run_command("", input: `{"streets": []}`) == CommandResult { stdout: empty_graph }
  })
}

test "--out keeps a file of white space" with scenarios {
  with_tool(() => {
    write_file("blank.json", " \n")
    expect run_command("export.json --out blank.json")
      == failed(2, `--out names a file that isn't a graph: "blank.json"`)
    expect read_file("export.json") == one_street and read_file("blank.json") == " \n"
  })
}

test "--out makes no folder" with scenarios {
  with_tool(() => {
    expect run_command("export.json --out missing/graph.json")
      == failed(3, `couldn't write the graph: "missing/graph.json": no such file or folder`)
    expect not main_host().edit_disk(disk => disk.is_folder("missing"))
  })
}

test "a mistake in the export is reported, and not a bad --out beside it" with scenarios {
  source = json.encode(Export { ..block, barriers: ["Nowhere"] })
  out = each("notes.txt", "export.json")
  with_tool(() => {
    write_file("export.json", source)
    write_file("notes.txt", "Keep this.\n")
    expect run_command("export.json --out {out}")
      == failed(1, `barrier "Nowhere": there's no junction "Nowhere"`)
    expect read_file("export.json") == source and read_file("notes.txt") == "Keep this.\n"
  })
}

test "--out keeps a file that it can't read" with scenarios {
  // A file of the export's size is read earlier, to compare the two.
  (kept, exit_code, message) = each(
    (old_graph + "\n", 2, `"graph.json": access is denied`),
    (longer_street, 3, `couldn't write the graph: "graph.json": access is denied`),
  )
  with_tool(() => {
    write_file("graph.json", kept)
    main_host().edit_disk(disk => {
      with Fs, Disk, FileInfo, FileControl = edit disk { file_details.chmod("graph.json", 0o200) }
    })

    expect run_command("export.json --out graph.json") == failed(exit_code, message)
    expect read_file("graph.json") == kept
  })
}

test "a restriction is still checked beyond a street with a mistake" with scenarios {
  source = `
    {
      "streets": [
        {"id": "a", "from": "A", "to": "B", "meters": 10},
        {"id": "b", "from": "B", "to": "C", "meters": -1},
        {"id": "c", "from": "C", "to": "D", "meters": 10},
        {"id": "far", "from": "Y", "to": "Z", "meters": 10}
      ],
      "restrictions": [
        {"id": "no-through", "kind": "ban", "streets": ["a", "b", "c", "far"], "at": "B"}
      ],
      "pickups": [{"id": "hotel", "street": "b", "meters": 500}]
    }
    `
  with_tool(() => expect_mistakes(source, [
    `"streets[1].meters": must be 0 to 4294967295 (street "b")`,
    `restriction "no-through": "far" has no end at "D" or "C"`,
  ]))
}
