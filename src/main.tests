// Runs the real main on a simulated machine. These are the tests of its input and its exit codes,
// and the helpers for the rest, which are in the files named main_*.tests.
import server/scenarios { CommandResult, main_host, read_file, run_command }
import ./document { Document }

pub const one_street =
  `{"streets": [{"id": "a", "from": "A", "to": "B", "meters": 5, "one_way": true}]}`

pub const one_street_graph = `
  {
    "points": [
      {"id":0,"junction":"A"},
      {"id":1,"junction":"B"}
    ],
    "links": [
      {"id":0,"from":0,"to":1,"meters":5,"streets":[{"street":"a","direction":"forward","from_meters":0,"to_meters":5}]}
    ],
    "pickups": [],
    "stranded": [],
    "contradictions": []
  }

  `

pub const old_graph =
  `{ "points": [], "links": [], "pickups": [], "stranded": [], "contradictions": [] }`

pub const divided_road: [u8] = embed "../examples/divided_road.json"

// The machine begins with `one_street` in export.json, and `old_graph` in graph.json.
pub fn with_tool(scene: fn()) {
  files = [("export.json", one_street), ("graph.json", old_graph)]
  scenarios.run(main, autostart: false, files: files.map(x => (x.0, x.1.bytes)), scene)
}

// Standard error, once the command has said these things.
pub fn told(messages: [Str]) -> Text {
  messages.map(message => "plain-roads: {message}\n").join("")
}

pub fn failed(exit_code: Int, message: Str) -> CommandResult {
  CommandResult { exit_code, stderr: told([message]) }
}

test "the export comes from a file or from standard input" with scenarios {
  with_tool(() => {
    expect run_command("export.json") == CommandResult { stdout: one_street_graph }
    expect run_command("", input: one_street) == run_command("export.json")
  })
}

test "a file that can't be read exits with 2, and one that can't be written with 3" with scenarios {
  with_tool(() => {
    expect run_command("x") == failed(2, `"x": no such file or folder`)
    expect run_command("export.json --out x/graph.json")
      == failed(3, `couldn't write the graph: "x/graph.json": no such file or folder`)
  })
}

test "whatever is wrong with a path, the exit code says which file is at fault" with scenarios {
  with_tool(() => {
    main_host().edit_disk(disk => { disk.denied = ["locked"] })
    path = each("missing/x", "locked/x", "export.json/x", ".", "x".repeat(300))
    expect run_command("{path} --out graph.json").exit_code == 2
    expect run_command("{path} --out {path}").exit_code == 2
    expect run_command("--out {path}", input: one_street).exit_code == 3
    expect run_command("export.json --out {path}").exit_code == 3
    expect read_file("graph.json") == old_graph
  })
}

test "the README's example" with scenarios {
  with_tool(() => {
    result = run_command("", input: divided_road)
    expect result.exit_code == 0 and result.stderr == told(["1 pickup of 3 left stranded"])
    expect result.stdout.contains(`{"pickup":"depot","reason":"no_way_in_or_out"}`)

    // The gap can only be followed by Elm Street, so the two are one link.
    through_gap = result.stdout.lines().filter(line => line.contains(`"gap"`))
    expect through_gap.size == 1 and through_gap[0].contains(`"meters":95,`)

    // README.md shows these points and links.
    graph = json.decode_strict<Document>(result.stdout)
    expect graph.pickups.map(it => (it.depart, it.arrive)) == [(5, 6), (7, 8), (9, 10)]
    path = [2, 1, 16, 17, 12, 3].map(id => graph.links[id])
    expect path.map(link => (link.from, link.to, link.meters))
      == [(5, 11, 0), (11, 2, 50), (2, 3, 95), (3, 0, 80), (0, 12, 60), (12, 8, 0)]
    expect graph.distance("hotel", "station") == 285
  })
}
