// What the command says and does if the export has mistakes.
import json
import server/scenarios { CommandResult, read_file, run_command, write_file }
import ./block { bank, block, hotel, hotel_cafe_and_kiosk, street }
import ./export { Export }
import ./main { failed, old_graph, told, with_tool }

// Just these mistakes are reported, whether the graph was to be printed or saved.
fn expect_mistakes(source: Str, messages: [Str]) {
  for command in ["", "--out graph.json"] {
    expect run_command(command, input: source)
      == CommandResult { exit_code: 1, stderr: told(messages) }
  }

  expect read_file("graph.json") == old_graph
}

test "a mistake in the export exits with 1, and leaves the old graph" with scenarios {
  with_tool(() => expect_mistakes(`{}`, [`"streets": is needed`]))
}

test "several mistakes are all listed, and leave the old graph too" with scenarios {
  with_tool(() => expect_mistakes(`{"streets": [], "barriers": ["X", "Y"]}`, [
    `barrier "X": there's no junction "X"`,
    `barrier "Y": there's no junction "Y"`,
  ]))
}

test "an empty export is a mistake, even if --out is empty too" with scenarios {
  with_tool(() => {
    write_file("graph.json", "")
    expect run_command("--out graph.json") == failed(1, "must be JSON, but is empty")
  })
}

test "a mistake in the export is reported, and not a bad --out beside it" with scenarios {
  source = json.encode(Export { ..block, barriers: ["Nowhere"] })
  out = each("notes.txt", "export.json")
  with_tool(() => {
    write_file("export.json", source)
    write_file("notes.txt", "Keep this.\n")
    expect run_command("export.json --out {out}")
      == failed(1, `barrier "Nowhere": there's no junction "Nowhere"`)
    expect read_file("export.json") == source and read_file("notes.txt") == "Keep this.\n"
  })
}

test "a side without `drive_on`, or an unknown turnaround, exits with 1" with scenarios {
  sided = Export { ..block, pickups: hotel_cafe_and_kiosk }
  listed = Export { ..sided, drive_on: :right, u_turns: :listed, turnarounds: ["A", "Nowhere"] }
  with_tool(() => {
    expect_mistakes(json.encode(sided), [`"drive_on": is needed, since a pickup has a "side"`])
    expect_mistakes(json.encode(listed), [`turnaround "Nowhere": there's no junction "Nowhere"`])
  })
}

// The block with a hotel and a bank, and with these streets closed.
fn closing(closed_streets: List<Text>) -> Text {
  json.encode(Export { ..block, closed_streets, pickups: [hotel(), bank()] })
}

test "a closed street that's unknown or listed twice exits with 1" with scenarios {
  with_tool(() => {
    expect_mistakes(closing(["west", "Nowhere"]), [
      `closed street "Nowhere": there's no street "Nowhere"`,
    ])
    expect_mistakes(closing(["spur", "west", "spur"]), [`closed street "spur": it's listed twice`])
  })
}

test "a blank name hides no other mistake" with scenarios {
  with_tool(() => expect_mistakes(closing(["", "Nowhere", "west", "west"]), [
    `"closed_streets[0]": can't be blank`,
    `closed street "Nowhere": there's no street "Nowhere"`,
    `closed street "west": it's listed twice`,
  ]))
}

test "bad meters hide no other mistake, and a repeated street invents none" with scenarios {
  streets = block.streets + [street("spur", "E", "Z", 40)]
  map = Export { streets, barriers: ["Z"], pickups: [hotel(), bank()] }
  var worse = copy map
  worse.streets[0].meters = -5

  repeated = `street "spur": it's listed twice`
  with_tool(() => {
    expect_mistakes(json.encode(map), [repeated])
    expect_mistakes(json.encode(worse), [
      `"streets[0].meters": must be 0 to 4294967295 (street "main")`,
      repeated,
    ])
  })
}

test "a restriction is still checked beyond a street with a mistake" with scenarios {
  source = `
    {
      "streets": [
        {"id": "a", "from": "A", "to": "B", "meters": 10},
        {"id": "b", "from": "B", "to": "C", "meters": -1},
        {"id": "c", "from": "C", "to": "D", "meters": 10},
        {"id": "far", "from": "Y", "to": "Z", "meters": 10}
      ],
      "restrictions": [
        {"id": "no-through", "kind": "ban", "streets": ["a", "b", "c", "far"], "at": "B"}
      ],
      "pickups": [{"id": "hotel", "street": "b", "meters": 500}]
    }
    `
  with_tool(() => expect_mistakes(source, [
    `"streets[1].meters": must be 0 to 4294967295 (street "b")`,
    `restriction "no-through": "far" has no end at "D" or "C"`,
  ]))
}
