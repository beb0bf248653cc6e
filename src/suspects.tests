import ./conversion
import ./export { Export, RestrictionRecord }
import ./model_car { all_cars }
import ./random_maps { each_export }
import ./resolver
import ./summary
import ./traffic_law { is_closed, legs_of, named_next }

fn warnings_for(map: Export) -> List<Text> {
  city = resolver.resolve(map)
  conversion.convert(city).suspects.map(suspect => summary.warning(city, suspect))
}

// What the slow model says about a restriction that can't be driven as it's written.
fn expected_warning(map: Export, record: RestrictionRecord) -> Text? {
  legs = legs_of(map, record)
  subject = "restriction \"{record.id}\""
  if legs[0].is_wrong_way() {
    return "{subject} has no effect: it begins the wrong way down \"{record.streets[0]}\""
  }

  if record.kind is :ban or is_closed(map, record.streets[0]) { return none }
  closed = try record.streets.first_where(street => is_closed(map, street))
  "{subject} still binds, but leads into the closed street \"{closed}\""
}

test "just the restrictions that call for a warning get one, in the export's order" (seed: u64) {
  map = each_export(seed)
  expect warnings_for(map) == map.restrictions.filter_map(record => expected_warning(map, record))
}

test "each restriction that sends some car into a closed street is named" (seed: u64) {
  map = each_export(seed)
  warnings = warnings_for(map)
  for car in all_cars(map).filter(car => car.meters is none) {
    for record in map.restrictions {
      is_trapped = record.kind is :mandatory
        and named_next(map, record, car.recent).any(leg => is_closed(map, leg.street.id))
      if is_trapped {
        expect warnings.any(line => line.starts_with("restriction \"{record.id}\""))
      }
    }
  }
}
