// These tests run the real main on a simulated machine.
import server/scenarios {
  CommandResult, check_all_or_nothing, main_host, read_file, run_command, write_file,
}
import ./document { Document }
import ./random_maps { random_export }

const town = `{"streets": [{"id": "a", "from": "A", "to": "B", "meters": 5, "one_way": true}]}`

const town_graph = `
  {
    "points": [
      {"id":0,"junction":"A"},
      {"id":1,"junction":"B"}
    ],
    "links": [
      {"id":0,"from":0,"to":1,"meters":5,"streets":[{"street":"a","direction":"forward","from_meters":0,"to_meters":5}]}
    ],
    "pickups": [],
    "stranded": [],
    "contradictions": []
  }

  `

const old_graph =
  `{ "points": [], "links": [], "pickups": [], "stranded": [], "contradictions": [] }`

fn with_tool(scene: fn()) {
  files = [("town.json", town), ("graph.json", old_graph)]
  scenarios.run(main, autostart: false, files: files.map(x => (x.0, x.1.bytes)), scene)
}

test "the export comes from a file or from standard input" with scenarios {
  with_tool(() => {
    expect run_command("town.json") == CommandResult { stdout: town_graph }
    expect run_command("", input: town) == run_command("town.json")
  })
}

test "--out saves the graph" with scenarios {
  with_tool(() => {
    expect run_command("town.json --out graph.json") == CommandResult {}
    expect read_file("graph.json") == town_graph
  })
}

test "a mistake in the export exits with 1, and leaves the old graph" with scenarios {
  with_tool(() => {
    expect run_command("--out graph.json", input: `{}`)
      == CommandResult { exit_code: 1, stderr: "plain-roads: \"streets\": is needed\n" }
    expect read_file("graph.json") == old_graph
  })
}

test "several mistakes are all listed, and leave the old graph too" with scenarios {
  with_tool(() => {
    result = run_command("--out graph.json", input: `{"streets": [], "barriers": ["X", "Y"]}`)
    expect result.exit_code == 1
    expect result.stderr.lines() == [
      `plain-roads: barrier "X": there's no junction "X"`,
      `plain-roads: barrier "Y": there's no junction "Y"`,
    ]
    expect read_file("graph.json") == old_graph
  })
}

test "a file that can't be read exits with 2, and one that can't be written with 3" with scenarios {
  with_tool(() => {
    expect run_command("x")
      == CommandResult { exit_code: 2, stderr: "plain-roads: \"x\": no such file or folder\n" }
    expect run_command("town.json --out x/graph.json") == CommandResult {
      exit_code: 3,
      stderr: "plain-roads: couldn't write the graph: \"x/graph.json\": no such file or folder\n",
    }
  })
}

test "an --out that can't even be looked up exits with 3" with scenarios {
  with_tool(() => {
    main_host().edit_disk(disk => { disk.denied = ["locked"] })
    expect run_command("town.json --out locked/graph.json") == CommandResult {
      exit_code: 3,
      stderr: "plain-roads: couldn't write the graph: \"locked/graph.json\": access is denied\n",
    }
  })
}

test "whatever is wrong with a path, the exit code says which file is at fault" with scenarios {
  with_tool(() => {
    main_host().edit_disk(disk => { disk.denied = ["locked"] })
    path = each("missing/x", "locked/x", "town.json/x", ".", "x".repeat(300))
    expect run_command("{path} --out graph.json").exit_code == 2
    expect run_command("{path} --out {path}").exit_code == 2
    expect run_command("--out {path}", input: town).exit_code == 3
    expect run_command("town.json --out {path}").exit_code == 3
    expect read_file("graph.json") == old_graph
  })
}

test "the graph never overwrites its export" with scenarios {
  name = each("./town.json", "././town.json")
  with_tool(() => {
    expect run_command("town.json --out {name}") == CommandResult {
      exit_code: 2,
      stderr: "plain-roads: --out names the export itself: \"{name}\"\n",
    }

    expect read_file("town.json") == town
  })
}

test "the graph doesn't overwrite an export that came by standard input" with scenarios {
  with_tool(() => {
    expect run_command("--out town.json", input: town) == CommandResult {
      exit_code: 2,
      stderr: `plain-roads: --out names the export itself: "town.json"` + "\n",
    }

    expect read_file("town.json") == town
  })
}

test "--out replaces no export, and then any graph" (seed: u64) with scenarios {
  other = json.encode(random_export(seed))
  with_tool(() => {
    for command in ["town.json --out other.json", "--out other.json"] {
      for kept in [other, json.pretty(other), town.replace("5", "6")] {
        write_file("other.json", kept)
        expect run_command(command, input: town).exit_code == 2
        expect read_file("other.json") == kept
      }
    }

    expect run_command("--out graph.json", input: other).exit_code == 0
    expect run_command("town.json --out graph.json") == CommandResult {}
    expect read_file("graph.json") == town_graph
  })
}

// What a file may begin with.
table Token       | spelling: Str {
  brace           | `{`
  points          | `"points"`
  nothing         | ""
  bracket         | "["
  streets         | `"streets"`
  unclosed        | `"points`
  spaced          | `"poi nts"`
  byte_order_mark | "\u{feff}"
}

test "--out replaces a file just if it's empty or begins as a graph does" (
  tokens: List<Token>,
  long_gap: u16,
) with scenarios {
  opening: List<Token> = each([], [:brace], [:brace, :points])
  gap = each("", " \t\r\n", " ".repeat(Int(long_gap)))
  before = (opening + tokens).map(token => gap + token.spelling).join("")
  is_graph = before.trim_start().strip_prefix(`{`) is some(rest)
    and rest.trim_start().starts_with(`"points"`)
  with_tool(() => {
    write_file("graph.json", before)
    result = run_command("town.json --out graph.json")
    if before.is_empty() or is_graph {
      expect result == CommandResult {} and read_file("graph.json") == town_graph
    } else {
      expect result.exit_code == 2 and result.stderr.contains(`"graph.json"`)
      expect read_file("graph.json") == before
    }
  })
}

test "an empty export is a mistake, even if --out is empty too" with scenarios {
  with_tool(() => {
    write_file("graph.json", "")
    expect run_command("--out graph.json")
      == CommandResult { exit_code: 1, stderr: "plain-roads: must be JSON, but is empty\n" }
  })
}

test "whatever fails, the saved graph is the old one or the new one" with scenarios {
  with_tool(() => check_all_or_nothing("town.json --out graph.json"))
}

test "contradictions are reported, and the graph is still written" with scenarios {
  disputed = `
    {
      "streets": [
        {"id": "a", "from": "A", "to": "X", "meters": 5, "one_way": true},
        {"id": "b", "from": "X", "to": "B", "meters": 5, "one_way": true}
      ],
      "restrictions": [
        {"id": "go", "kind": "mandatory", "streets": ["a", "b"], "at": "X"},
        {"id": "stop", "kind": "ban", "streets": ["a", "b"], "at": "X"}
      ]
    }
    `
  with_tool(() => {
    result = run_command("", input: disputed)
    expect result.exit_code == 0 and not result.stdout.contains(`"street":"b"`)
    expect result.stdout.contains(
      `{"at":"X","from":"a","closed":["b"],"restrictions":["go","stop"],"barrier":false,"one_way":false}`
    )
    expect result.stderr
      == `plain-roads: the turn at "X" from "a" into "b" is disputed and stays `
        + `closed: restriction "go", restriction "stop"`
        + "\n"
  })
}

test "stranded pickups are listed and counted" with scenarios {
  gated = `
    {
      "streets": [
        {"id": "a", "from": "A", "to": "X", "meters": 9},
        {"id": "b", "from": "X", "to": "B", "meters": 5}
      ],
      "barriers": ["X"],
      "pickups": [{"id": "p", "street": "a", "meters": 2}, {"id": "q", "street": "b", "meters": 3}]
    }
    `
  with_tool(() => {
    result = run_command("", input: gated)
    expect result.exit_code == 0 and result.stderr == "plain-roads: 1 pickup of 2 left stranded\n"
    expect result.stdout.contains(`{"pickup":"q","reason":"no_way_in_or_out"}`)
  })
}

const divided_road: [u8] = embed "../examples/divided_road.json"

test "the README's example" with scenarios {
  with_tool(() => {
    result = run_command("", input: divided_road)
    expect result.exit_code == 0 and result.stderr == "plain-roads: 1 pickup of 3 left stranded\n"
    expect result.stdout.contains(`{"pickup":"depot","reason":"no_way_in_or_out"}`)

    // The gap can only be followed by Elm Street, so the two are one link.
    through_gap = result.stdout.lines().filter(line => line.contains(`"gap"`))
    expect through_gap.size == 1 and through_gap[0].contains(`"meters":95,`)
  })
}

// A block with a dead end off one corner.
fn block_with(fields: Str, pickups: Str, more_streets: Str = "") -> Text {
  streets = `
    {"id": "main", "from": "A", "to": "B", "meters": 100},
    {"id": "east", "from": "B", "to": "C", "meters": 60},
    {"id": "back", "from": "C", "to": "D", "meters": 100},
    {"id": "west", "from": "D", "to": "A", "meters": 60},
    {"id": "spur", "from": "B", "to": "E", "meters": 200}
    `
  "\{{fields} \"streets\": [{streets}{more_streets}], \"pickups\": [{pickups}]}"
}

// The block, with a hotel, a cafe and a kiosk at one spot.
fn block(fields: Str, more_pickups: Str = "") -> Text {
  pickups = `
    {"id": "hotel", "street": "main", "meters": 30, "side": "right"},
    {"id": "cafe", "street": "main", "meters": 30, "side": "left"},
    {"id": "kiosk", "street": "main", "meters": 30}
    `
  block_with(fields, pickups + more_pickups)
}

const listed = `"drive_on": "right", "u_turns": "listed",`
const no_u_at_c = `{"id": "no-u-at-C", "kind": "ban", "streets": ["east", "east"], "at": "C"}`
const no_u_at_e = `{"id": "no-u-at-E", "kind": "ban", "streets": ["spur", "spur"], "at": "E"}`

fn convert_town(source: Str, stderr: Str = "") -> Document {
  write_file("town.json", source)
  expect run_command("town.json --out graph.json") == CommandResult { stderr }
  json.decode_strict<Document>(read_file("graph.json") else panic("there's no graph"))
}

// Converts the block, and checks that the kiosk is 0 meters to and from both curbs.
fn convert_block(source: Str, stderr: Str = "") -> Document {
  graph = convert_town(source, stderr)
  for curb in ["hotel", "cafe"] {
    expect graph.distance("kiosk", curb) == 0 and graph.distance(curb, "kiosk") == 0
  }

  graph
}

test "the drive across the street depends on the driving side, and on where cars may turn"
    with scenarios {
  turnarounds = `"turnarounds": ["A", "C"], "restrictions": [` + "{no_u_at_e}, {no_u_at_c}],"
  cases: List<(Text, Int, Int)> = [
    (`"drive_on": "right",`, 140, 500),
    (`"drive_on": "left", "u_turns": "junctions",`, 500, 140),
    (listed, 540, 900),
    (listed + turnarounds, 580, 60),
  ]

  with_tool(
    () => for (fields, to_cafe, to_hotel) in cases {
      graph = convert_block(block(fields))
      expect graph.distance("hotel", "cafe") == to_cafe
      expect graph.distance("cafe", "hotel") == to_hotel
      expect graph.stranded == []
    }
  )
}

test "with nowhere to turn around, the quieter curb is stranded" with scenarios {
  bank = `, {"id": "bank", "street": "back", "meters": 50, "side": "right"}`
  source = block("{listed} \"restrictions\": [{no_u_at_e}],", bank)
  with_tool(() => {
    graph = convert_block(source, stderr: "plain-roads: 1 pickup of 4 left stranded\n")
    expect graph.distance("hotel", "cafe") is none and graph.distance("cafe", "hotel") is none
    expect graph.stranded == [output.StrandedRecord { pickup: "cafe", reason: :no_way_in_or_out }]
  })
}

test "a side without `drive_on`, or an unknown turnaround, exits with 1" with scenarios {
  with_tool(() => {
    expect run_command("", input: block("")) == CommandResult {
      exit_code: 1,
      stderr: `plain-roads: "drive_on": is needed, since a pickup has a "side"` + "\n",
    }

    expect run_command("", input: block(listed + `"turnarounds": ["A", "Nowhere"],`))
      == CommandResult {
        exit_code: 1,
        stderr: `plain-roads: turnaround "Nowhere": there's no junction "Nowhere"` + "\n",
      }
  })
}

const one_way_ring_graph = `
  {
    "points": [
      {"id":0,"street":"up","meters":30},
      {"id":1,"street":"up","meters":30},
      {"id":2,"street":"down","meters":20},
      {"id":3,"street":"down","meters":20},
      {"id":4,"street":"up","meters":30},
      {"id":5,"street":"down","meters":20}
    ],
    "links": [
      {"id":0,"from":4,"to":1,"meters":0,"streets":[]},
      {"id":1,"from":4,"to":5,"meters":90,"streets":[{"street":"up","direction":"forward","from_meters":30,"to_meters":100},{"street":"down","direction":"forward","from_meters":0,"to_meters":20}]},
      {"id":2,"from":0,"to":4,"meters":0,"streets":[]},
      {"id":3,"from":5,"to":3,"meters":0,"streets":[]},
      {"id":4,"from":5,"to":4,"meters":130,"streets":[{"street":"down","direction":"forward","from_meters":20,"to_meters":120},{"street":"up","direction":"forward","from_meters":0,"to_meters":30}]},
      {"id":5,"from":2,"to":5,"meters":0,"streets":[]}
    ],
    "pickups": [
      {"id":"hotel","depart":0,"arrive":1},
      {"id":"cafe","depart":0,"arrive":1},
      {"id":"bank","depart":2,"arrive":3}
    ],
    "stranded": [],
    "contradictions": []
  }

  `

test "a one-way street serves both curbs" with scenarios {
  ring = `
    {
      "drive_on": "right",
      "streets": [
        {"id": "up", "from": "A", "to": "B", "meters": 100, "one_way": true},
        {"id": "down", "from": "B", "to": "A", "meters": 120, "one_way": true}
      ],
      "pickups": [
        {"id": "hotel", "street": "up", "meters": 30, "side": "right"},
        {"id": "cafe", "street": "up", "meters": 30, "side": "left"},
        {"id": "bank", "street": "down", "meters": 20, "side": "left"}
      ]
    }
    `
  with_tool(() => {
    expect run_command("", input: ring) == CommandResult { stdout: one_way_ring_graph }
  })
}

const hotel_and_bank = `
  {"id": "hotel", "street": "main", "meters": 30},
  {"id": "bank", "street": "back", "meters": 50}
  `

fn at_curbs(hotel_side: Str, bank_side: Str) -> Text {
  hotel_and_bank
    .replace("30", `30, "side": ` + json.quote(hotel_side))
    .replace("50", `50, "side": ` + json.quote(bank_side))
}

test "cars go around a closed street, and turn around at the dead ends that it leaves"
    with scenarios {
  no_west = `"closed_streets": ["west"],`
  no_spur = `"closed_streets": ["spur"], "drive_on": "right",`
  bans = `
    "restrictions": [
      {"id": "no-main-east", "kind": "ban", "streets": ["main", "east"], "at": "B"},
      {"id": "no-west-main", "kind": "ban", "streets": ["west", "main"], "at": "A"}
    ],
    `
  cases: List<(Text, Int, Int)> = [
    (block_with(no_west, hotel_and_bank), 180, 180),
    (block_with(no_west + listed, at_curbs("right", "right")), 180, 340),
    (block_with(no_west + bans, hotel_and_bank), 580, 180),
    (block_with(no_spur, at_curbs("right", "left")), 280, 360),
  ]

  with_tool(
    () => for (source, to_bank, to_hotel) in cases {
      graph = convert_town(source)
      expect graph.distance("hotel", "bank") == to_bank
      expect graph.distance("bank", "hotel") == to_hotel
      expect graph.stranded == []
    }
  )
}

test "a pickup at the very end of a closed street is stranded" with scenarios {
  kiosk = `, {"id": "kiosk", "street": "east", "meters": 0}`
  source = block_with(`"closed_streets": ["east"],`, hotel_and_bank + kiosk)
  with_tool(() => {
    graph = convert_town(source, stderr: "plain-roads: 1 pickup of 3 left stranded\n")
    expect graph.distance("hotel", "bank") == 140 and graph.distance("bank", "hotel") == 140
    expect graph.distance("hotel", "kiosk") is none and graph.distance("kiosk", "hotel") is none
    expect graph.stranded == [output.StrandedRecord { pickup: "kiosk", reason: :no_way_in_or_out }]
  })
}

test "a closed street that's unknown or listed twice exits with 1" with scenarios {
  cases = [
    (`["west", "Nowhere"]`, `closed street "Nowhere": there's no street "Nowhere"`),
    (`["spur", "west", "spur"]`, `closed street "spur": it's listed twice`),
  ]

  with_tool(
    () => for (closed, message) in cases {
      expect run_command("", input: block_with("\"closed_streets\": {closed},", hotel_and_bank))
        == CommandResult { exit_code: 1, stderr: "plain-roads: {message}\n" }
    }
  )
}

const open_ring_graph = `
  {
    "points": [
      {"id":0,"street":"up","meters":30},
      {"id":1,"street":"up","meters":30},
      {"id":2,"street":"up","meters":30}
    ],
    "links": [
      {"id":0,"from":2,"to":1,"meters":0,"streets":[]},
      {"id":1,"from":2,"to":2,"meters":220,"streets":[{"street":"up","direction":"forward","from_meters":30,"to_meters":100},{"street":"down","direction":"forward","from_meters":0,"to_meters":120},{"street":"up","direction":"forward","from_meters":0,"to_meters":30}]},
      {"id":2,"from":0,"to":2,"meters":0,"streets":[]}
    ],
    "pickups": [
      {"id":"hotel","depart":0,"arrive":1}
    ],
    "stranded": [],
    "contradictions": []
  }

  `

test "an empty list of closed streets changes nothing" with scenarios {
  ring = `
    "streets": [
      {"id": "up", "from": "A", "to": "B", "meters": 100, "one_way": true},
      {"id": "down", "from": "B", "to": "A", "meters": 120, "one_way": true}
    ],
    "pickups": [{"id": "hotel", "street": "up", "meters": 30}]
    `
  with_tool(
    () => for fields in ["", `"closed_streets": [],`] {
      expect run_command("", input: "\{{fields} {ring}}")
        == CommandResult { stdout: open_ring_graph }
    }
  )
}

test "--out doesn't replace an export that was edited on its way in" with scenarios {
  original = block_with("", hotel_and_bank)
  edited = block_with(`"closed_streets": ["west"],`, hotel_and_bank)
  with_tool(() => {
    write_file("town.json", original)
    expect run_command("--out town.json", input: edited) == CommandResult {
      exit_code: 2,
      stderr: `plain-roads: --out names a file that isn't a graph: "town.json"` + "\n",
    }

    expect read_file("town.json") == original

    expect run_command("town.json --out graph.json") == CommandResult {}
    expect read_file("graph.json") == run_command("town.json").stdout
  })
}

test "a closure strands the pickups that it cuts off, however many they are" with scenarios {
  mall = `, {"id": "mall", "from": "E", "to": "F", "meters": 50}`
  shop = `{"id": "shop", "street": "mall", "meters": 10}`
  others = `
    {"id": "cinema", "street": "mall", "meters": 20},
    {"id": "gym", "street": "mall", "meters": 40}
    `
  cases: List<(Text, Text, List<Text>)> = [
    ("{hotel_and_bank}, {shop}, {others}", "3 pickups of 5", ["shop", "cinema", "gym"]),
    (shop, "1 pickup of 1", ["shop"]),
  ]

  with_tool(
    () => for (pickups, count, names) in cases {
      source = block_with(`"closed_streets": ["spur"],`, pickups, mall)
      expect convert_town(source, stderr: "plain-roads: {count} left stranded\n").stranded
        == names.map(pickup => output.StrandedRecord { pickup, reason: :no_way_in_or_out })
    }
  )
}

test "a ban that's written backward is named, and has no effect" with scenarios {
  example = divided_road.utf8() else panic("the example is text")
  backward = example.replace(
    `["north-1", "gap", "south-2"], "at": "A"`,
    `["south-2", "gap", "north-1"], "at": "B"`,
  )
  warning = `restriction "no-u-turn" has no effect: it begins the wrong way down "south-2"`
  with_tool(() => {
    graph = convert_town(
      backward,
      stderr: "plain-roads: {warning}\nplain-roads: 1 pickup of 3 left stranded\n",
    )
    expect graph.distance("hotel", "station") == 125
  })
}

test "a mandatory turn into a closed street is named, and still binds" with scenarios {
  fields = `
    "drive_on": "right",
    "closed_streets": ["spur"],
    "restrictions": [
      {"id": "straight-on", "kind": "mandatory", "streets": ["main", "spur"], "at": "B"}
    ],
    `
  source = block_with(fields, hotel_and_bank.replace("30", `30, "side": "right"`))
  warning = `restriction "straight-on" still binds, but leads into the closed street "spur"`
  with_tool(() => {
    graph = convert_town(
      source,
      stderr: "plain-roads: {warning}\nplain-roads: 1 pickup of 2 left stranded\n",
    )
    expect graph.stranded == [output.StrandedRecord { pickup: "hotel", reason: :no_way_out }]
    expect graph.contradictions == []
  })
}

fn expect_mistakes(source: Str, messages: [Str]) {
  stderr = messages.map(message => "plain-roads: {message}\n").join("")
  expect run_command("", input: source) == CommandResult { exit_code: 1, stderr }
}

test "a blank name hides no other mistake" with scenarios {
  source = block_with(`"closed_streets": ["", "Nowhere", "west", "west"],`, hotel_and_bank)
  with_tool(() => expect_mistakes(source, [
    `"closed_streets[0]": can't be blank`,
    `closed street "Nowhere": there's no street "Nowhere"`,
    `closed street "west": it's listed twice`,
  ]))
}

test "bad meters hide no other mistake, and a repeated street invents none" with scenarios {
  second_spur = `, {"id": "spur", "from": "E", "to": "Z", "meters": 40}`
  source = block_with(`"barriers": ["Z"],`, hotel_and_bank, second_spur)
  repeated = `street "spur": it's listed twice`
  with_tool(() => {
    expect_mistakes(source, [repeated])
    expect_mistakes(source.replace(`"B", "meters": 100`, `"B", "meters": -5`), [
      `"streets[0].meters": must be 0 to 4294967295 (street "main")`,
      repeated,
    ])
  })
}

const barred_graph = `
  {
    "points": [
      {"id":0,"junction":"A"},
      {"id":1,"junction":"X"}
    ],
    "links": [
      {"id":0,"from":0,"to":1,"meters":50,"streets":[{"street":"in","direction":"forward","from_meters":0,"to_meters":50}]}
    ],
    "pickups": [],
    "stranded": [],
    "contradictions": [
      {"at":"X","from":"in","closed":["on"],"restrictions":["go","stop"],"barrier":true,"one_way":false}
    ]
  }

  `

test "a barrier is named among the sides of a dispute" with scenarios {
  barred = `
    {
      "streets": [
        {"id": "in", "from": "A", "to": "X", "meters": 50, "one_way": true},
        {"id": "on", "from": "X", "to": "B", "meters": 70, "one_way": true}
      ],
      "barriers": ["X"],
      "restrictions": [
        {"id": "go", "kind": "mandatory", "streets": ["in", "on"], "at": "X"},
        {"id": "stop", "kind": "ban", "streets": ["in", "on"], "at": "X"}
      ]
    }
    `
  dispute = `the turn at "X" from "in" into "on" is disputed and stays closed`
  sides = `restriction "go", restriction "stop", a barrier`
  with_tool(() => {
    expect run_command("", input: barred)
      == CommandResult { stdout: barred_graph, stderr: "plain-roads: {dispute}: {sides}\n" }
  })
}

const weave_graph = `
  {
    "points": [
      {"id":0,"junction":"A"},
      {"id":1,"junction":"X"},
      {"id":2,"junction":"C"},
      {"id":3,"junction":"D"},
      {"id":4,"junction":"Y"}
    ],
    "links": [
      {"id":0,"from":0,"to":4,"meters":90,"streets":[{"street":"ramp","direction":"forward","from_meters":0,"to_meters":10},{"street":"bridge","direction":"forward","from_meters":0,"to_meters":30},{"street":"ahead","direction":"forward","from_meters":0,"to_meters":50}]},
      {"id":1,"from":1,"to":2,"meters":50,"streets":[{"street":"side","direction":"forward","from_meters":0,"to_meters":20},{"street":"bridge","direction":"forward","from_meters":0,"to_meters":30}]},
      {"id":2,"from":2,"to":3,"meters":40,"streets":[{"street":"left","direction":"forward","from_meters":0,"to_meters":40}]},
      {"id":3,"from":2,"to":4,"meters":50,"streets":[{"street":"ahead","direction":"forward","from_meters":0,"to_meters":50}]}
    ],
    "pickups": [],
    "stranded": [],
    "contradictions": []
  }

  `

test "a ban over three streets binds only the cars that come by its first" with scenarios {
  weave = `
    {
      "streets": [
        {"id": "ramp", "from": "A", "to": "B", "meters": 10, "one_way": true},
        {"id": "side", "from": "X", "to": "B", "meters": 20, "one_way": true},
        {"id": "bridge", "from": "B", "to": "C", "meters": 30, "one_way": true},
        {"id": "left", "from": "C", "to": "D", "meters": 40, "one_way": true},
        {"id": "ahead", "from": "C", "to": "Y", "meters": 50, "one_way": true}
      ],
      "restrictions": [
        {"id": "no-weave", "kind": "ban", "streets": ["ramp", "bridge", "left"], "at": "B"}
      ]
    }
    `
  with_tool(() => {
    expect run_command("", input: weave) == CommandResult { stdout: weave_graph }
  })
}

const empty_graph = `
  {
    "points": [],
    "links": [],
    "pickups": [],
    "stranded": [],
    "contradictions": []
  }

  `

test "an export with no streets has an empty graph" with scenarios {
  with_tool(() => {
    expect run_command("", input: `{"streets": []}`) == CommandResult { stdout: empty_graph }
  })
}

test "--out keeps the export under its short name, and a file of white space" with scenarios {
  with_tool(() => {
    write_file("blank.json", " \n")
    expect run_command("town.json -o ./town.json") == CommandResult {
      exit_code: 2,
      stderr: `plain-roads: --out names the export itself: "./town.json"` + "\n",
    }

    expect run_command("town.json --out blank.json") == CommandResult {
      exit_code: 2,
      stderr: `plain-roads: --out names a file that isn't a graph: "blank.json"` + "\n",
    }

    expect read_file("town.json") == town and read_file("blank.json") == " \n"
  })
}

test "--out makes no folder" with scenarios {
  with_tool(() => {
    expect run_command("town.json --out missing/graph.json").exit_code == 3
    expect not main_host().edit_disk(disk => disk.is_folder("missing"))
  })
}

test "a mistake in the export is reported, and not a bad --out beside it" with scenarios {
  with_tool(() => {
    mistaken = town.replace("]}", `], "barriers": ["Nowhere"]}`)
    write_file("town.json", mistaken)
    write_file("notes.txt", "Keep this.\n")
    expect run_command("town.json --out {each("notes.txt", "town.json")}") == CommandResult {
      exit_code: 1,
      stderr: `plain-roads: barrier "Nowhere": there's no junction "Nowhere"` + "\n",
    }

    expect read_file("town.json") == mistaken and read_file("notes.txt") == "Keep this.\n"
  })
}

test "--out keeps a file that it can't read" with scenarios {
  // A file of the export's size is read earlier, to compare the two.
  (kept, exit_code, message) = each(
    (old_graph + "\n", 2, `"graph.json": access is denied`),
    (town.replace("5", "6"), 3, `couldn't write the graph: "graph.json": access is denied`),
  )
  with_tool(() => {
    write_file("graph.json", kept)
    main_host().edit_disk(disk => {
      with Fs, Disk, FileInfo, FileControl = edit disk { file_details.chmod("graph.json", 0o200) }
    })

    expect run_command("town.json --out graph.json")
      == CommandResult { exit_code, stderr: "plain-roads: {message}\n" }
    expect read_file("graph.json") == kept
  })
}

test "a restriction is still checked beyond a street with a mistake" with scenarios {
  source = `
    {
      "streets": [
        {"id": "a", "from": "A", "to": "B", "meters": 10},
        {"id": "b", "from": "B", "to": "C", "meters": -1},
        {"id": "c", "from": "C", "to": "D", "meters": 10},
        {"id": "far", "from": "Y", "to": "Z", "meters": 10}
      ],
      "restrictions": [
        {"id": "no-through", "kind": "ban", "streets": ["a", "b", "c", "far"], "at": "B"}
      ],
      "pickups": [{"id": "hotel", "street": "b", "meters": 500}]
    }
    `
  with_tool(() => expect_mistakes(source, [
    `"streets[1].meters": must be 0 to 4294967295 (street "b")`,
    `restriction "no-through": "far" has no end at "D" or "C"`,
  ]))
}
