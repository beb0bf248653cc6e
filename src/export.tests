fn mistakes_in(source: Str) -> List<Text> {
  _ = parse(source) catch mistakes { return mistakes.messages }
  []
}

test "streets that name the same junction meet there" {
  map = parse(`
    {"streets": [
      {"id": "a", "from": "A", "to": "B", "meters": 5},
      {"id": "b", "from": "C", "to": "B", "meters": 7, "one_way": true}
    ]}
    `).map
  expect map.junctions.map(junction => junction.name) == ["A", "B", "C"]
  expect map.exits(JunctionId(1)).map(lane => map.end_of(lane)) == [JunctionId(0)]
}

test "a street needs a name for each end, and a length in whole meters" {
  fields = each(
    `"from": "A", "to": "B", "meters": 1.5`,
    `"from": "A", "to": "B", "meters": -1`,
    `"from": "A", "to": "B", "meters": 4294967296`,
    `"from": "A", "to": " ", "meters": 1`,
    `"from": "A", "meters": 1`,
    `"from": "A", "to": "B", "meters": 1, "oneway": true`,
  )
  expect mistakes_in(`{"streets": [{"id": "a", ` + fields + "}]}").size == 1
}

test "a street's id is used once" {
  street = `{"id": "a", "from": "A", "to": "B", "meters": 5}`
  expect mistakes_in("\{\"streets\": [{street}, {street}]}") == [`street "a": it's listed twice`]
}
