import ./sketch { city_of, restriction }

fn mistakes_in(source: Str) -> List<Text> {
  _ = parse(source) catch mistakes { return mistakes.messages }
  []
}

test "streets that name the same junction meet there" {
  map = parse(`
    {"streets": [
      {"id": "a", "from": "A", "to": "B", "meters": 5},
      {"id": "b", "from": "C", "to": "B", "meters": 7, "one_way": true}
    ]}
    `).map
  expect map.junctions.map(junction => junction.name) == ["A", "B", "C"]
  expect map.exits(JunctionId(1)).map(lane => map.end_of(lane)) == [JunctionId(0)]
}

test "a street needs a name for each end, and a length in whole meters" {
  fields = each(
    `"from": "A", "to": "B", "meters": 1.5`,
    `"from": "A", "to": "B", "meters": -1`,
    `"from": "A", "to": "B", "meters": 4294967296`,
    `"from": "A", "to": " ", "meters": 1`,
    `"from": "A", "meters": 1`,
    `"from": "A", "to": "B", "meters": 1, "oneway": true`,
  )
  expect mistakes_in(`{"streets": [{"id": "a", ` + fields + "}]}").size == 1
}

test "a street's id is used once" {
  street = `{"id": "a", "from": "A", "to": "B", "meters": 5}`
  expect mistakes_in("\{\"streets\": [{street}, {street}]}") == [`street "a": it's listed twice`]
}

test "`at` says which way a restriction's streets are driven" {
  city = city_of("A-B B-A A-C B-D", [
    restriction("r", :ban, "AB BA", "A"),
    restriction("s", :ban, "AB AB", "B"),
  ])
  expect city.rules.list.map(rule => rule.lanes.map(lane => lane.direction.name).join(" "))
    == ["backward backward", "forward backward"]
}

test "every restriction that doesn't fit the streets is reported" {
  expect city_of("A-B B-C C-D D-D", [
    restriction("short", :ban, "AB", "B"),
    restriction("street", :ban, "AB XY", "B"),
    restriction("junction", :ban, "AB BC", "X"),
    restriction("first", :ban, "AB CD", "C"),
    restriction("gap", :mandatory, "AB BC AB", "B"),
    restriction("loop", :ban, "CD DD", "D"),
    restriction("loop", :ban, "AB BC", "B"),
  ]) fails Mistakes {
    messages: [
      `restriction "short": it needs at least two streets`,
      `restriction "street": there's no street "XY"`,
      `restriction "junction": there's no junction "X"`,
      `restriction "first": "AB" has no end at "C"`,
      `restriction "gap": "AB" has no end at "C"`,
      `restriction "loop": "DD" is a two-way loop, so split it to say which way is meant`,
      `restriction "loop": it's listed twice`,
    ],
  }
}

test "a barrier has to be at a junction" {
  expect city_of("A-B", barriers: "X") fails Mistakes {
    messages: [`barrier "X": there's no junction "X"`],
  }
}

test "a pickup has to be on a street" {
  expect city_of("A-B", pickups: [("AB", 100), ("AB", 101), ("XY", 0)]) fails Mistakes {
    messages: [
      `pickup "AB101": it's 101 m along a street of 100 m`,
      `pickup "XY0": there's no street "XY"`,
    ],
  }
}

test "a turnaround has to be at a junction, and is listed once" {
  expect city_of("A-B", barriers: "A Y", turnarounds: "A X A") fails Mistakes {
    messages: [
      `barrier "Y": there's no junction "Y"`,
      `turnaround "X": there's no junction "X"`,
      `turnaround "A": it's listed twice`,
    ],
  }
}

test "a closed street has to exist, and is listed once" {
  expect city_of("A-B B-C", barriers: "X", closed: "AB XY BC AB") fails Mistakes {
    messages: [
      `closed street "XY": there's no street "XY"`,
      `closed street "AB": it's listed twice`,
      `barrier "X": there's no junction "X"`,
    ],
  }
}

test "`closed_streets` is a list of names" {
  value = each("null", `"a"`, "[1]", `[" "]`)
  mistakes = mistakes_in(`{"streets": [], "closed_streets": ` + value + "}")
  expect mistakes.size == 1 and mistakes[0].starts_with(`"closed_streets`)
}

test "closing a street excuses no mistake in what names it" {
  gap = [restriction("r", :ban, "AB CD", "B")]
  expect city_of("A-B C-D", gap, pickups: [("AB", 101)], closed: "AB") fails Mistakes {
    messages: [
      `restriction "r": "CD" has no end at "B"`,
      `pickup "AB101": it's 101 m along a street of 100 m`,
    ],
  }
}

test "`u_turns` has just two values" {
  expect mistakes_in(`{"streets": [], "u_turns": ` + each(`"junctions"`, `"listed"`) + "}") == []

  value = each(`"never"`, `"Listed"`, `""`, "true", "null")
  mistakes = mistakes_in(`{"streets": [], "u_turns": ` + value + "}")
  expect mistakes.size == 1 and mistakes[0].starts_with(`"u_turns": `)
}

// An export with more fields for itself, and for each of its two pickups.
fn town(fields: Str, pickup_fields: Str) -> Text {
  street = `{"id": "a", "from": "A", "to": "B", "meters": 5, "one_way": true}`
  pickups =
    ["p", "q"].map(id => `{"id": "` + id + `", "street": "a", "meters": 1` + pickup_fields + "}")
  `{"streets": [` + street + `], "pickups": [` + pickups.join(", ") + "]" + fields + "}"
}

test "`side` and `drive_on` are left or right" {
  good = each(`"left"`, `"right"`)
  expect mistakes_in(town(`, "drive_on": ` + good, each("", `, "side": "left"`))) == []

  bad = each(`"both"`, `"Left"`, `""`, "1", "null")
  driving = mistakes_in(town(`, "drive_on": ` + bad, ""))
  expect driving.size == 1 and driving[0].starts_with(`"drive_on": `)
  waiting = mistakes_in(town(`, "drive_on": ` + good, `, "side": ` + bad))
  expect waiting.size == 1 and waiting[0].starts_with(`"pickups[0].side": `)
}

test "sides without `drive_on` are reported once, along with the other mistakes" {
  expect mistakes_in(town(`, "turnarounds": ["X"]`, `, "side": "left"`)) == [
    `turnaround "X": there's no junction "X"`,
    `"drive_on": is needed, since a pickup has a "side"`,
  ]
}

test "nothing is checked against a street with a mistake, but the streets around it are" {
  expect city_of(
    "A-B B-C B-C C-D D-E Y-Z",
    [
      restriction("through", :ban, "AB BC YZ", "B"),
      restriction("before", :ban, "AB YZ BC", "B"),
      restriction("first", :ban, "BC CD", "A"),
      restriction("after", :ban, "AB BC CD YZ", "B"),
    ],
    pickups: [("BC", 101)],
    closed: "BC",
  ) fails Mistakes {
    messages: [
      `street "BC": it's listed twice`,
      `restriction "before": "YZ" has no end at "B"`,
      `restriction "first": "CD" has no end at "A"`,
      `restriction "after": "YZ" has no end at "D" or "C"`,
    ],
  }
}

test "a repeated record's blank names and bad meters are reported too" {
  pickup = `{"id": "p", "street": " ", "meters": -999999999999999999}`
  expect mistakes_in(`{"streets": [], "pickups": [` + "{pickup}, {pickup}]}") == [
    `"pickups[0].street": can't be blank (pickup "p")`,
    `"pickups[0].meters": must be 0 to 4294967295 (pickup "p")`,
    `"pickups[1].street": can't be blank (pickup "p")`,
    `"pickups[1].meters": must be 0 to 4294967295 (pickup "p")`,
    `pickup "p": it's listed twice`,
  ]
}
