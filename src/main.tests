// These tests run the real main on a simulated machine.
import server/scenarios {
  CommandResult, check_all_or_nothing, main_host, read_file, run_command, write_file,
}

const town = `{"streets": [{"id": "a", "from": "A", "to": "B", "meters": 5, "one_way": true}]}`

const town_graph = `
  {
    "points": [
      {"id":0,"junction":"A"},
      {"id":1,"junction":"B"}
    ],
    "links": [
      {"id":0,"from":0,"to":1,"meters":5,"streets":[{"street":"a","direction":"forward","from_meters":0,"to_meters":5}]}
    ],
    "pickups": [],
    "stranded": [],
    "contradictions": []
  }

  `

fn with_tool(scene: fn()) {
  files = [("town.json", town), ("graph.json", "the last good graph")]
  scenarios.run(main, autostart: false, files: files.map(x => (x.0, x.1.bytes)), scene)
}

test "the export comes from a file or from standard input" with scenarios {
  with_tool(() => {
    expect run_command("town.json") == CommandResult { stdout: town_graph }
    expect run_command("", input: town) == run_command("town.json")
  })
}

test "--out saves the graph" with scenarios {
  with_tool(() => {
    expect run_command("town.json --out graph.json") == CommandResult {}
    expect read_file("graph.json") == town_graph
  })
}

test "a mistake in the export exits with 1, and leaves the old graph" with scenarios {
  with_tool(() => {
    expect run_command("--out graph.json", input: `{}`)
      == CommandResult { exit_code: 1, stderr: "plain-roads: \"streets\": is needed\n" }
    expect read_file("graph.json") == "the last good graph"
  })
}

test "several mistakes are all listed, and leave the old graph too" with scenarios {
  with_tool(() => {
    result = run_command("--out graph.json", input: `{"streets": [], "barriers": ["X", "Y"]}`)
    expect result.exit_code == 1
    expect result.stderr.lines() == [
      `plain-roads: barrier "X": there's no junction "X"`,
      `plain-roads: barrier "Y": there's no junction "Y"`,
    ]
    expect read_file("graph.json") == "the last good graph"
  })
}

test "a file that can't be read exits with 2, and one that can't be written with 3" with scenarios {
  with_tool(() => {
    expect run_command("x")
      == CommandResult { exit_code: 2, stderr: "plain-roads: \"x\": no such file or folder\n" }
    expect run_command("town.json --out x/graph.json") == CommandResult {
      exit_code: 3,
      stderr: "plain-roads: couldn't write the graph: \"x/graph.json\": no such file or folder\n",
    }
  })
}

test "an --out that can't even be looked up exits with 3" with scenarios {
  with_tool(() => {
    main_host().edit_disk(disk => { disk.denied = ["locked"] })
    expect run_command("town.json --out locked/graph.json") == CommandResult {
      exit_code: 3,
      stderr: "plain-roads: couldn't write the graph: \"locked/graph.json\": access is denied\n",
    }
  })
}

test "whatever is wrong with a path, the exit code says which file is at fault" with scenarios {
  with_tool(() => {
    main_host().edit_disk(disk => { disk.denied = ["locked"] })
    path = each("missing/x", "locked/x", "town.json/x", ".", "x".repeat(300))
    expect run_command("{path} --out graph.json").exit_code == 2
    expect run_command("{path} --out {path}").exit_code == 2
    expect run_command("--out {path}", input: town).exit_code == 3
    expect run_command("town.json --out {path}").exit_code == 3
    expect read_file("graph.json") == "the last good graph"
  })
}

test "the graph never overwrites its export" with scenarios {
  with_tool(() => {
    expect run_command("town.json --out ./town.json")
      == CommandResult { exit_code: 2, stderr: "plain-roads: --out names the export itself\n" }
    expect read_file("town.json") == town
  })
}

test "the graph doesn't overwrite an export that came by standard input" with scenarios {
  with_tool(() => {
    expect run_command("--out town.json", input: town)
      == CommandResult { exit_code: 2, stderr: "plain-roads: --out names the export itself\n" }
    expect read_file("town.json") == town
  })
}

test "--out replaces a file that's only as long as the export" with scenarios {
  with_tool(() => {
    write_file("graph.json", town.replace("5", "6"))
    expect run_command("--out graph.json", input: town) == CommandResult {}
    expect read_file("graph.json") == town_graph
  })
}

test "an empty export is a mistake, even if --out is empty too" with scenarios {
  with_tool(() => {
    write_file("graph.json", "")
    expect run_command("--out graph.json")
      == CommandResult { exit_code: 1, stderr: "plain-roads: must be JSON, but is empty\n" }
  })
}

test "whatever fails, the saved graph is the old one or the new one" with scenarios {
  with_tool(() => check_all_or_nothing("town.json --out graph.json"))
}

test "contradictions are reported, and the graph is still written" with scenarios {
  disputed = `
    {
      "streets": [
        {"id": "a", "from": "A", "to": "X", "meters": 5, "one_way": true},
        {"id": "b", "from": "X", "to": "B", "meters": 5, "one_way": true}
      ],
      "restrictions": [
        {"id": "go", "kind": "mandatory", "streets": ["a", "b"], "at": "X"},
        {"id": "stop", "kind": "ban", "streets": ["a", "b"], "at": "X"}
      ]
    }
    `
  with_tool(() => {
    result = run_command("", input: disputed)
    expect result.exit_code == 0 and not result.stdout.contains(`"street":"b"`)
    expect result.stdout.contains(
      `{"at":"X","from":"a","closed":["b"],"restrictions":["go","stop"],"barrier":false,"one_way":false}`
    )
    expect result.stderr
      == `plain-roads: the turn at "X" from "a" into "b" is disputed and stays `
        + `closed: restriction "go", restriction "stop"`
        + "\n"
  })
}

test "stranded pickups are listed and counted" with scenarios {
  gated = `
    {
      "streets": [
        {"id": "a", "from": "A", "to": "X", "meters": 9},
        {"id": "b", "from": "X", "to": "B", "meters": 5}
      ],
      "barriers": ["X"],
      "pickups": [{"id": "p", "street": "a", "meters": 2}, {"id": "q", "street": "b", "meters": 3}]
    }
    `
  with_tool(() => {
    result = run_command("", input: gated)
    expect result.exit_code == 0 and result.stderr == "plain-roads: 1 pickup of 2 left stranded\n"
    expect result.stdout.contains(`{"pickup":"q","reason":"no_way_in_or_out"}`)
  })
}

const divided_road: [u8] = embed "../examples/divided_road.json"

test "the README's example" with scenarios {
  with_tool(() => {
    result = run_command("", input: divided_road)
    expect result.exit_code == 0 and result.stderr == "plain-roads: 1 pickup of 3 left stranded\n"
    expect result.stdout.contains(`{"pickup":"depot","reason":"no_way_in_or_out"}`)

    // The gap can only be followed by Elm Street, so the two are one link.
    through_gap = result.stdout.lines().filter(line => line.contains(`"gap"`))
    expect through_gap.size == 1 and through_gap[0].contains(`"meters":95,`)
  })
}
