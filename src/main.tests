// These tests run the real main on a simulated machine.
import server/scenarios { CommandResult, run_command }

const town = `{"streets": [{"id": "a", "from": "A", "to": "B", "meters": 5}]}`

fn with_tool(scene: fn()) {
  scenarios.run(main, autostart: false, files: [("town.json", town)], scene)
}

test "the export comes from a file or from standard input" with scenarios {
  with_tool(() => {
    expect run_command("town.json") == CommandResult { stderr: "plain-roads: 1 street\n" }
    expect run_command("", input: town) == run_command("town.json")
  })
}

test "a mistake in the export exits with 1, and a missing file with 2" with scenarios {
  with_tool(() => {
    expect run_command("", input: `{}`)
      == CommandResult { exit_code: 1, stderr: "plain-roads: \"streets\": is needed\n" }
    expect run_command("x")
      == CommandResult { exit_code: 2, stderr: "plain-roads: \"x\": no such file or folder\n" }
  })
}
