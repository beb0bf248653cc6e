// Which files --out may replace, and what happens if the graph can't be saved.
import file_details
import json
import server/scenarios {
  CommandResult, check_all_or_nothing, main_host, read_file, run_command, write_file,
}
import ./block { bank, block, hotel }
import ./export { Export }
import ./main { failed, old_graph, one_street, one_street_graph, with_tool }
import ./small_maps { small_export }

// Another export of just the same size.
const longer_street =
  `{"streets": [{"id": "a", "from": "A", "to": "B", "meters": 6, "one_way": true}]}`

test "--out saves the graph" with scenarios {
  with_tool(() => {
    expect run_command("export.json --out graph.json") == CommandResult {}
    expect read_file("graph.json") == one_street_graph
  })
}

test "the graph never overwrites its export" with scenarios {
  (option, name) = (each("--out", "-o"), each("./export.json", "././export.json"))
  with_tool(() => {
    expect run_command("export.json {option} {name}")
      == failed(2, "--out names the export itself: \"{name}\"")
    expect read_file("export.json") == one_street
  })
}

test "the graph doesn't overwrite an export that came by standard input" with scenarios {
  with_tool(() => {
    expect run_command("--out export.json", input: one_street)
      == failed(2, `--out names the export itself: "export.json"`)
    expect read_file("export.json") == one_street
  })
}

test "--out doesn't replace an export that was edited on its way in" with scenarios {
  original = Export { ..block, pickups: [hotel(), bank()] }
  edited = Export { ..original, closed_streets: ["west"] }
  with_tool(() => {
    write_file("export.json", json.encode(original))
    expect run_command("--out export.json", input: json.encode(edited))
      == failed(2, `--out names a file that isn't a graph: "export.json"`)
    expect read_file("export.json") == json.encode(original)

    expect run_command("export.json --out graph.json") == CommandResult {}
    expect read_file("graph.json") == run_command("export.json").stdout
  })
}

test "--out replaces no export, and then any graph" (seed: u64) with scenarios {
  other = json.encode(small_export(seed))
  with_tool(() => {
    for command in ["export.json --out other.json", "--out other.json"] {
      for kept in [other, json.pretty(other), longer_street] {
        write_file("other.json", kept)
        expect run_command(command, input: one_street).exit_code == 2
        expect read_file("other.json") == kept
      }
    }

    expect run_command("--out graph.json", input: other).exit_code == 0
    expect run_command("export.json --out graph.json") == CommandResult {}
    expect read_file("graph.json") == one_street_graph
  })
}

// What a file may begin with.
table Token       | spelling: Str {
  brace           | `{`
  points          | `"points"`
  nothing         | ""
  bracket         | "["
  streets         | `"streets"`
  unclosed        | `"points`
  spaced          | `"poi nts"`
  byte_order_mark | "\u{feff}"
}

test "--out replaces a file just if it's empty or begins as a graph does" (
  tokens: List<Token>,
  long_gap: u16,
) with scenarios {
  opening: List<Token> = each([], [:brace], [:brace, :points])
  gap = each("", " \t\r\n", " ".repeat(Int(long_gap)))
  before = (opening + tokens).map(token => gap + token.spelling).join("")
  is_graph = before.trim_start().strip_prefix(`{`) is some(rest)
    and rest.trim_start().starts_with(`"points"`)
  with_tool(() => {
    write_file("graph.json", before)
    result = run_command("export.json --out graph.json")
    if before.is_empty() or is_graph {
      expect result == CommandResult {} and read_file("graph.json") == one_street_graph
    } else {
      expect result.exit_code == 2 and result.stderr.contains(`"graph.json"`)
      expect read_file("graph.json") == before
    }
  })
}

test "--out keeps a file of white space" with scenarios {
  with_tool(() => {
    write_file("blank.json", " \n")
    expect run_command("export.json --out blank.json")
      == failed(2, `--out names a file that isn't a graph: "blank.json"`)
    expect read_file("export.json") == one_street and read_file("blank.json") == " \n"
  })
}

test "--out keeps a file that it can't read" with scenarios {
  // A file of the export's size is read earlier, to compare the two.
  (kept, exit_code, message) = each(
    (old_graph + "\n", 2, `"graph.json": access is denied`),
    (longer_street, 3, `couldn't write the graph: "graph.json": access is denied`),
  )
  with_tool(() => {
    write_file("graph.json", kept)
    main_host().edit_disk(disk => {
      with Fs, Disk, FileInfo, FileControl = edit disk { file_details.chmod("graph.json", 0o200) }
    })

    expect run_command("export.json --out graph.json") == failed(exit_code, message)
    expect read_file("graph.json") == kept
  })
}

test "an --out that can't even be looked up exits with 3" with scenarios {
  with_tool(() => {
    main_host().edit_disk(disk => { disk.denied = ["locked"] })
    expect run_command("export.json --out locked/graph.json")
      == failed(3, `couldn't write the graph: "locked/graph.json": access is denied`)
  })
}

test "--out makes no folder" with scenarios {
  with_tool(() => {
    expect run_command("export.json --out missing/graph.json")
      == failed(3, `couldn't write the graph: "missing/graph.json": no such file or folder`)
    expect not main_host().edit_disk(disk => disk.is_folder("missing"))
  })
}

test "whatever fails, the saved graph is the old one or the new one" with scenarios {
  with_tool(() => check_all_or_nothing("export.json --out graph.json"))
}
