import ./conversion
import ./export { RestrictionRecord }
import ./output
import ./sketch { city_of, restriction }

// The warnings about a crossroads at X, without their quotes.
fn reported(restrictions: [RestrictionRecord], barriers: Str = "") -> List<Text> {
  city = city_of("W-A A-X X-B X-C D>X", restrictions, barriers)
  output.warnings(city, conversion.convert(city)).map(line => line.replace(`"`, ""))
}

fn must(id: Str, streets: Str) -> RestrictionRecord { restriction(id, :mandatory, streets, "X") }
fn ban(id: Str, streets: Str) -> RestrictionRecord { restriction(id, :ban, streets, "X") }

fn line(from: Str, into: Str, sides: Str) -> Text {
  "the turn at X from {from} into {into} is disputed and stays closed: {sides}"
}

test "restrictions that agree aren't reported" {
  expect reported([must("1", "AX XB"), must("2", "AX XB"), ban("3", "AX XC")]) == []
  expect reported([ban("1", "AX AX"), ban("2", "AX XB"), ban("3", "AX XC")]) == []
  expect reported([must("1", "AX AX")], barriers: "X") == []
}

test "all the sides of a dispute are in one report, and bystanders aren't" {
  expect reported([ban("1", "AX XC"), must("2", "AX XB"), ban("3", "AX AX"), must("4", "AX XC")])
    == [line("AX", "XB or XC", "restriction 1, restriction 2, restriction 4")]
}

test "a mandatory turn can contradict a barrier or a one-way street" {
  expect reported([must("1", "AX XB")], barriers: "X")
    == [line("AX", "XB", "restriction 1, a barrier")]
  expect reported([must("1", "AX DX")]) == [line("AX", "DX", "restriction 1, a one-way street")]
}

test "a mandatory turn can contradict a ban that began earlier" {
  expect reported([must("1", "AX XB"), restriction("2", :ban, "WA AX XB", "A")])
    == [line("AX", "XB", "restriction 1, restriction 2")]
}

test "every dispute is reported in one run" {
  expect reported([must("1", "AX XB"), ban("2", "AX XB"), must("3", "XB XC"), ban("4", "XB XC")])
    == [
      line("AX", "XB", "restriction 1, restriction 2"),
      line("XB", "XC", "restriction 3, restriction 4"),
    ]
}
