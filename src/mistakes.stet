// What can be wrong with a record of the export, how much of that is reported, and in what words.
import json
import ./streets { Meters }

// Every mistake that was found, so that they can all be mended at once.
pub data Mistakes { messages: List<Text> }

// The export's lists. `id_path` leads from a record to its id, and is empty in a list of names.
pub table Listing | field: Str       | noun: Str       | id_path: Str {
  streets         | "streets"        | "street"        | ".id"
  closed_streets  | "closed_streets" | "closed street" | ""
  barriers        | "barriers"       | "barrier"       | ""
  turnarounds     | "turnarounds"    | "turnaround"    | ""
  restrictions    | "restrictions"   | "restriction"   | ".id"
  pickups         | "pickups"        | "pickup"        | ".id"
}

pub type Mistake =
  | blank
  | out_of_range
  | listed_twice
  | no_such_junction(Text)
  | no_such_street(Text)
  | too_few_streets
  | two_way_loop(street: Text)
  | no_end_at(street: Text, junctions: List<Text>)
  | beyond_the_end(meters: Meters, length: Meters)

// The check of one record. Every bad value is reported, and then the first of the other mistakes.
//
// Values are judged here, once, as they're read. A bad one reads as none, so that nothing more is
// checked against it.
pub type Check {
  listing: Listing,
  index: Size,
  pub readonly id: Str? = none,
  in_values: List<(Text, Mistake)> = [],  // each with the path from the record to its value
  first_other: Mistake? = none,
}

pub fn Check.new(listing: Listing, index: Size, id: Str) -> Check {
  var check = Check { listing, index }
  check.id = check.read_name(listing.id_path, id)
  check
}

// A blank name is probably missing data, and would join streets that don't meet.
pub fn Check.read_name(edit self, path: Str, name: Str) -> Str? {
  from name

  if not name.is_blank() { return name }
  @in_values.push((path, :blank))
  none
}

pub fn Check.read_meters(edit self, meters: Int) -> Meters? {
  if Meters.of(meters) is some(in_range) { return in_range }
  @in_values.push((".meters", :out_of_range))
  none
}

pub fn Check.note(edit self, take mistake: Mistake) {
  if @first_other is none { @first_other = mistake }
}

pub fn Check.has_passed(self) -> Bool { @in_values.is_empty() and @first_other is none }

pub fn Check.report(self, edit messages: List<Text>) {
  for (path, mistake) in @in_values {
    owner = if @id is some(id) { " ({@listing.noun} {json.quote(id)})" } else { "" }
    messages.push("\"{@listing.field}[{@index}]{path}\": {mistake.reason()}{owner}")
  }

  mistake = @first_other else return
  messages.push(match @id {
    some(id) => "{@listing.noun} {json.quote(id)}: {mistake.reason()}"
    none => "\"{@listing.field}[{@index}]\": {mistake.reason()}"
  })
}

fn Mistake.reason(self) -> Text {
  match self {
    :blank => "can't be blank"
    :out_of_range => "must be 0 to {Meters.max_value()}"
    :listed_twice => "it's listed twice"
    :no_such_junction(name) => "there's no junction {json.quote(name)}"
    :no_such_street(name) => "there's no street {json.quote(name)}"
    :too_few_streets => "it needs at least two streets"
    :two_way_loop(street) => {
      "{json.quote(street)} is a two-way loop, so split it to say which way is meant"
    }
    :no_end_at(street, junctions) => {
      "{json.quote(street)} has no end at {junctions.map(it => json.quote(it)).join(" or ")}"
    }
    :beyond_the_end(meters, length) => "it's {meters} m along a street of {length} m"
  }
}
