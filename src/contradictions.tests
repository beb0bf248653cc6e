import ./conversion
import ./document { document_for }
import ./export { Export, RestrictionRecord }
import ./model_car { all_cars }
import ./output { ContradictionRecord }
import ./random_maps { each_export, each_small_export }
import ./sketch { city_of, restriction }
import ./small_maps { longest_small_restriction }
import ./summary
import ./traffic_law { Leg, is_illegal_anyway, is_u_turn, legal_routes, legs_from, named_next }

// What the command says about a crossroads at X, without the quotes.
fn reported(restrictions: [RestrictionRecord], barriers: Str = "", closed: Str = "") -> List<Text> {
  city = city_of("W-A A-X X-B X-C D>X", restrictions, barriers, closed: closed)
  summary.lines(city, conversion.convert(city)).map(line => line.replace(`"`, ""))
}

fn must(id: Str, streets: Str) -> RestrictionRecord { restriction(id, :mandatory, streets, "X") }
fn ban(id: Str, streets: Str) -> RestrictionRecord { restriction(id, :ban, streets, "X") }

fn line(from: Str, into: Str, sides: Str) -> Text {
  "the turn at X from {from} into {into} is disputed and stays closed: {sides}"
}

test "restrictions that agree aren't reported" {
  expect reported([must("1", "AX XB"), must("2", "AX XB"), ban("3", "AX XC")]) == []
  expect reported([ban("1", "AX AX"), ban("2", "AX XB"), ban("3", "AX XC")]) == []
  expect reported([must("1", "AX AX")], barriers: "X") == []
}

test "all the sides of a dispute are in one report, and bystanders aren't" {
  expect reported([ban("1", "AX XC"), must("2", "AX XB"), ban("3", "AX AX"), must("4", "AX XC")])
    == [line("AX", "XB or XC", "restriction 1, restriction 2, restriction 4")]
}

test "a mandatory turn can contradict a barrier or a one-way street" {
  expect reported([must("1", "AX XB")], barriers: "X")
    == [line("AX", "XB", "restriction 1, a barrier")]
  expect reported([must("1", "AX DX")]) == [line("AX", "DX", "restriction 1, a one-way street")]
}

test "a mandatory turn can contradict a ban that began earlier" {
  expect reported([must("1", "AX XB"), restriction("2", :ban, "WA AX XB", "A")])
    == [line("AX", "XB", "restriction 1, restriction 2")]
}

test "every dispute is reported in one run" {
  expect reported([must("1", "AX XB"), ban("2", "AX XB"), must("3", "XB XC"), ban("4", "XB XC")])
    == [
      line("AX", "XB", "restriction 1, restriction 2"),
      line("XB", "XC", "restriction 3, restriction 4"),
    ]
}

test "a closed street is no side in a dispute, and hides none that a car can drive up to" {
  warning = "restriction 1 still binds, but leads into the closed street"
  expect reported([must("1", "AX XB")], closed: "XB") == ["{warning} XB"]
  expect reported([must("1", "AX DX")], closed: "DX")
    == ["{warning} DX", line("AX", "DX", "restriction 1, a one-way street")]

  dispute = [must("1", "AX XB"), ban("2", "AX XB")]
  expect reported(dispute, closed: "XB")
    == ["{warning} XB", line("AX", "XB", "restriction 1, restriction 2")]
  expect reported(dispute, closed: "AX") == []
}

// A turn that's both required and illegal for some car, with the restrictions on either side.
data Dispute { from: Leg, into: Leg, parties: List<Text> }

fn disputes_after(map: Export, route: [Leg]) -> List<Dispute> {
  from = route[route.size - 1]
  var disputes = List<Dispute>()
  for into in legs_from(map, from.end()) {
    requiring =
      map.restrictions.filter(it => it.kind is :mandatory and named_next(map, it, route).has(into))
    if requiring.is_empty() or not is_illegal_anyway(map, route, into) { continue }

    closing = map.restrictions.filter(it => match it.kind {
      :ban => named_next(map, it, route).has(into)
      :mandatory => named_next(map, it, route).any(leg => leg != into)
    })

    disputes.push(Dispute { from, into, parties: (requiring + closing).map(it => "{it.id}") })
  }

  disputes
}

// The report on the disputes at the end of one leg. Its lists are in the export's order.
fn report_on(map: Export, from: Leg, disputes: [Dispute]) -> ContradictionRecord {
  ContradictionRecord {
    at: from.end(),
    from: from.street.id,
    closed: map.streets
      .filter(street => disputes.any(it => it.into.street == street))
      .map(street => "{street.id}"),
    restrictions: map.restrictions
      .map(record => "{record.id}")
      .filter(id => disputes.any(it => it.parties.has(id))),
    barrier: map.barriers.any(name => name == from.end())
      and disputes.any(it => not is_u_turn(from, it.into)),
    one_way: disputes.any(it => it.into.is_wrong_way()),
  }
}

test "the reports name every side of every dispute, and no bystander" (seed: u64) {
  map = each_export(seed)
  disputes =
    all_cars(map).filter(car => car.meters is none).flat_map(car => disputes_after(map, car.recent))
  expected = disputes.group_by(it => it.from).map((from, here) => report_on(map, from, here))
  expect document_for(map).contradictions.sorted_by(it => (it.at[..], it.from[..]))
    == expected.sorted_by(it => (it.at[..], it.from[..]))
}

test "a turn is reported if it's required but illegal, with the restrictions that require it" (
  seed: u64,
) {
  map = each_small_export(seed)
  reports = document_for(map).contradictions
  var disputed = Set<(Text, Text, Text)>()
  for route in legal_routes(map, map.streets, longest_small_restriction - 1) {
    last = route[route.size - 1]
    for restriction in map.restrictions.filter(it => it.kind is :mandatory) {
      for required in named_next(map, restriction, route) {
        if not is_illegal_anyway(map, route, required) { continue }
        disputed.add((last.end(), last.street.id, required.street.id))
        here = reports.filter(it => it.at == last.end() and it.from == last.street.id)
        expect here.size == 1 and here[0].restrictions.has(restriction.id)
      }
    }
  }

  expect Set.of(reports.flat_map(it => it.closed.map(street => (it.at, it.from, street))))
    == disputed
}
