import ./conversion
import ./export { Export, RestrictionRecord }
import ./model_car { all_cars }
import ./random_maps { each_export }
import ./resolver
import ./traffic_law { is_closed, legs_of, named_next }

// What the slow model says about a restriction that can't be driven as it's written.
fn expected_warning(map: Export, record: RestrictionRecord) -> Text? {
  legs = legs_of(map, record)
  subject = "restriction \"{record.id}\""
  if legs[0].is_wrong_way() {
    return "{subject} has no effect: it begins the wrong way down \"{record.streets[0]}\""
  }

  if record.kind is :ban or is_closed(map, record.streets[0]) { return none }
  closed = try record.streets.first_where(street => is_closed(map, street))
  "{subject} still binds, but leads into the closed street \"{closed}\""
}

test "just the restrictions that call for a warning get one, in the export's order" (seed: u64) {
  map = each_export(seed)
  city = resolver.resolve(map)
  converted = conversion.convert(city)
  expected = map.restrictions.filter_map(record => expected_warning(map, record))
  lines = warnings(city, converted)
  expect lines.first_items(expected.size) == expected

  others = converted.contradictions.size + (if converted.stranded.is_empty() { 0 } else { 1 })
  expect lines.size == expected.size + others
}

test "each restriction that sends some car into a closed street is named" (seed: u64) {
  map = each_export(seed)
  city = resolver.resolve(map)
  lines = warnings(city, conversion.convert(city))
  for car in all_cars(map).filter(car => car.meters is none) {
    for record in map.restrictions {
      is_trapped = record.kind is :mandatory
        and named_next(map, record, car.recent).any(leg => is_closed(map, leg.street.id))
      if is_trapped {
        expect lines.any(line => line.starts_with("restriction \"{record.id}\""))
      }
    }
  }
}
