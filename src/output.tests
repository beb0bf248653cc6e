import ./conversion
import ./export { Export, RestrictionRecord }
import ./tangled_maps { each_export }
import ./traffic_law { legs_of }

// What the slow model says about a restriction that can't be driven as it's written.
fn expected_warning(map: Export, record: RestrictionRecord) -> Text? {
  first = legs_of(map, record)[0]
  if not first.is_wrong_way() { return none }
  "restriction \"{record.id}\" has no effect: it begins the wrong way down \"{first.street.id}\""
}

test "just the restrictions that call for a warning get one, in the export's order" (seed: u64) {
  map = each_export(seed)
  city = export.resolve(map)
  converted = conversion.convert(city)
  expected = map.restrictions.filter_map(record => expected_warning(map, record))
  lines = warnings(city, converted)
  expect lines.first_items(expected.size) == expected

  others = converted.contradictions.size + (if converted.stranded.is_empty() { 0 } else { 1 })
  expect lines.size == expected.size + others
}
