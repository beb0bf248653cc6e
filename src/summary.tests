import ./random_maps { each_export }
import ./resolver

test "the warnings come first, then the contradictions, and then any count of the stranded" (
  seed: u64,
) {
  city = resolver.resolve(each_export(seed))
  converted = conversion.convert(city)
  warnings = converted.suspects.map(it => warning(city, it))
  disputes = converted.contradictions.map(it => dispute(output.contradiction_record(city, it)))
  var expected = warnings + disputes
  match converted.stranded.size {
    0 => {}
    1 => expected.push("1 pickup of {city.pickups.size} left stranded")
    count => expected.push("{count} pickups of {city.pickups.size} left stranded")
  }

  expect lines(city, converted) == expected
}
