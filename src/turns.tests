import ./streets { StreetId }

// Each letter stands for a lane.
fn lanes_of(letters: Str) -> List<Lane> {
  letters.bytes.map(letter => Lane { street: StreetId(Int(letter)), direction: :forward })
}

fn is_open(signs: [(Kind, Str)], route: Str) -> Bool {
  var rules = Rules()
  for (kind, letters) in signs { rules.add(Rule { kind, lanes: lanes_of(letters) }) }

  var under_way = List<Progress>()
  for lane in lanes_of(route) { under_way = rules.turn(under_way, lane) else return false }
  true
}

test "a ban closes only its whole sequence" {
  expect not is_open([(:ban, "abc")], each("abc", "xabc", "ababc"))
  expect is_open([(:ban, "abc")], each("ab", "bc", "xbc", "abx", "abxc"))
}

test "a ban applies to a car that's partway through another" {
  expect not is_open([(:ban, "abcd"), (:ban, "bcx")], "abcx")
  expect not is_open([(:ban, "abcd"), (:ban, "bc")], "abc")
}

test "a ban can begin again inside itself" { expect not is_open([(:ban, "ababc")], "abababc") }

test "a mandatory sequence has to be followed from its first lane" {
  expect not is_open([(:mandatory, "abc")], each("ax", "abx", "abcax"))
  expect is_open([(:mandatory, "abc")], each("a", "ab", "abc", "abcx", "xbx"))
}

test "a disputed turn is closed, and no other opens in its place" {
  expect not is_open([(:mandatory, "ab"), (:ban, "ab")], each("ab", "ac"))
  expect not is_open([(:mandatory, "ab"), (:mandatory, "ac")], each("ab", "ac", "ad"))
}
