// The words for what the person who ran the command should know about the graph.
import json
import ./city { City }
import ./conversion { Conversion }
import ./output { ContradictionRecord }
import ./suspects { Problem, Suspect }

// The warnings, then the contradictions, and then the count of stranded pickups.
pub fn lines(city: City, conversion: Conversion) -> List<Text> {
  var all = conversion.suspects.map(suspect => warning(city, suspect))
  for it in conversion.contradictions { all.push(dispute(output.contradiction_record(city, it))) }
  if not conversion.stranded.is_empty() {
    count = conversion.stranded.size.with_noun("pickup", "pickups")
    all.push("{count} of {city.pickups.size.with_commas()} left stranded")
  }

  all
}

pub fn warning(city: City, suspect: Suspect) -> Text {
  street = city.map.streets[suspect.street].name
  "restriction {json.quote(suspect.restriction)} {words_for(suspect.problem)} {json.quote(street)}"
}

table words_for(problem: Problem) -> Str {
  :begins_the_wrong_way     => "has no effect: it begins the wrong way down"
  :leads_into_closed_street => "still binds, but leads into the closed street"
}

fn dispute(record: ContradictionRecord) -> Text {
  var sides = record.restrictions.map(name => "restriction {json.quote(name)}")
  if record.barrier { sides.push("a barrier") }
  if record.one_way { sides.push("a one-way street") }
  closed = record.closed.map(name => json.quote(name)).join(" or ")
  turn = "at {json.quote(record.at)} from {json.quote(record.from)} into {closed}"
  "the turn {turn} is disputed and stays closed: {sides.join(", ")}"
}
