// The real streets, and the junctions where they meet.

pub type Meters = u32

pub type StreetMap {
  pub readonly junctions: List<Junction> = [],
  pub readonly streets: List<Street> = [],
}
  claim every street in @streets {
    Int(street.from) < @junctions.size and Int(street.to) < @junctions.size
  }
  // A junction lists just the lanes that start there.
  claim every id: JunctionId, junction in @junctions {
    every lane: Lane { junction.lanes.has(lane) == (tail_of(@streets, lane) == id) }
  }

pub type JunctionId = index of StreetMap.junctions
pub type StreetId = index of StreetMap.streets

// `lanes` has one lane for each street end here, pointing away from the junction. It includes
// those that are closed, or go the wrong way down a one-way street.
pub data Junction { name: Text, lanes: List<Lane> = [] }

// A street runs from one junction to the next, and meets no other street on the way.
pub data Street {
  name: Text,
  from: JunctionId,
  to: JunctionId,
  meters: Meters,
  is_one_way: Bool,
  is_closed: Bool = false,
}

// One direction of a street. Forward is from the street's `from` to its `to`.
pub data Lane { street: StreetId, direction: Direction }
pub type Direction = forward | backward

// A position on a street, measured from its `from`. If it's at one curb of a two-way street, a car
// is only there when it's `facing` that way.
pub data Place { street: StreetId, meters: Meters, facing: Direction? = none }

pub fn Place.is_served_by(self, lane: Lane) -> Bool {
  lane.street == @street and (@facing is none or @facing == lane.direction)
}

pub fn Lane.reversed(self) -> Lane {
  Lane { street: @street, direction: if @direction is :forward { :backward } else { :forward } }
}

pub fn StreetMap.new() -> StreetMap { StreetMap {} }

pub fn StreetMap.add_junction(edit self, name: Str) -> JunctionId {
  id = JunctionId(@junctions.size)
  @junctions.push(Junction { name })
  id
}

pub fn StreetMap.add_street(edit self, take street: Street) {
  id = StreetId(@streets.size)
  @junctions[street.from].lanes.push(Lane { street: id, direction: :forward })
  @junctions[street.to].lanes.push(Lane { street: id, direction: :backward })
  @streets.push(street)
}

pub fn StreetMap.close_street(edit self, id: StreetId) { @streets[id].is_closed = true }

pub fn StreetMap.end_of(self, lane: Lane) -> JunctionId {
  match lane.direction {
    :forward => lane.street.to
    :backward => lane.street.from
  }
}

pub fn StreetMap.is_wrong_way(self, lane: Lane) -> Bool {
  lane.direction is :backward and lane.street.is_one_way
}

pub fn StreetMap.is_drivable(self, lane: Lane) -> Bool {
  not lane.street.is_closed and not @is_wrong_way(lane)
}

pub fn StreetMap.has_place(self, place: Place) -> Bool {
  @streets.get(Int(place.street)) is some(street) and place.meters <= street.meters
}

// The lanes that lead out of a junction, before any turn rule is applied.
pub fn StreetMap.exits(self, junction: JunctionId) -> List<Lane> {
  claim every lane: Lane {
    result.has(lane) == (@can_drive(lane) and @tail(lane) == junction)
  }

  junction.lanes.filter(lane => @is_drivable(lane))
}

// The lanes that lead into a junction.
pub fn StreetMap.entries(self, junction: JunctionId) -> List<Lane> {
  claim every lane: Lane {
    result.has(lane) == (@can_drive(lane) and @head(lane) == junction)
  }

  prove every lane: Lane {
    if @head(lane) == junction { @junctions[junction].lanes.has(lane.reversed()) }
  }

  junction.lanes.map(lane => lane.reversed()).filter(lane => @is_drivable(lane))
}

// The lanes by which a car can arrive at a place, or leave it.
pub fn StreetMap.lanes_serving(self, place: Place) -> List<Lane> {
  claim every lane: Lane {
    result.has(lane) == (@can_drive(lane) and place.is_served_by(lane))
  }

  Direction.all
    .map(direction => Lane { street: place.street, direction })
    .filter(lane => @is_drivable(lane) and place.is_served_by(lane))
}

// The rest are terms for claims. Each has a value even for a lane that isn't on the map.

pub spec fn StreetMap.can_drive(self, lane: Lane) -> Bool {
  @streets.get(Int(lane.street)) is some(street)
    and not street.is_closed
    and not (street.is_one_way and lane.direction is :backward)
}

pub spec fn StreetMap.is_closed(self, id: StreetId) -> Bool {
  @streets.get(Int(id)) is some(street) and street.is_closed
}

// The junction where a lane starts.
pub spec fn StreetMap.tail(self, lane: Lane) -> JunctionId? { tail_of(@streets, lane) }

spec fn tail_of(streets: [Street], lane: Lane) -> JunctionId? {
  street = streets.get(Int(lane.street)) else return none
  if lane.direction is :forward { street.from } else { street.to }
}

// The junction where a lane ends.
pub spec fn StreetMap.head(self, lane: Lane) -> JunctionId? {
  street = @streets.get(Int(lane.street)) else return none
  if lane.direction is :forward { street.to } else { street.from }
}

pub spec fn StreetMap.length(self, id: StreetId) -> Int {
  if @streets.get(Int(id)) is some(street) { Int(street.meters) } else { 0 }
}
