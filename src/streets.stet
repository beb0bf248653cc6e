// The real streets, and the junctions where they meet.

pub type Meters = u32

pub data StreetMap { junctions: List<Junction> = [], streets: List<Street> = [] }
pub type JunctionId = index of StreetMap.junctions
pub type StreetId = index of StreetMap.streets

// `lanes` has one lane for each street end here, pointing away from the junction. It includes
// those that go the wrong way down a one-way street.
pub data Junction { name: Text, lanes: List<Lane> = [] }

// A street runs from one junction to the next, and meets no other street on the way.
pub data Street { name: Text, from: JunctionId, to: JunctionId, meters: Meters, is_one_way: Bool }

// One direction of a street. Forward is from the street's `from` to its `to`.
pub data Lane { street: StreetId, direction: Direction }
pub type Direction = forward | backward

// A position on a street, measured from its `from`.
pub data Place { street: StreetId, meters: Meters }

pub fn Lane.reversed(self) -> Lane {
  Lane { street: @street, direction: if @direction is :forward { :backward } else { :forward } }
}

pub fn StreetMap.add_street(edit self, take street: Street) {
  id = StreetId(@streets.size)
  @junctions[street.from].lanes.push(Lane { street: id, direction: :forward })
  @junctions[street.to].lanes.push(Lane { street: id, direction: :backward })
  @streets.push(street)
}

pub fn StreetMap.end_of(self, lane: Lane) -> JunctionId {
  match lane.direction {
    :forward => lane.street.to
    :backward => lane.street.from
  }
}

pub fn StreetMap.is_drivable(self, lane: Lane) -> Bool {
  lane.direction is :forward or not lane.street.is_one_way
}

// The lanes that lead out of a junction, before any turn rule is applied.
pub fn StreetMap.exits(self, junction: JunctionId) -> List<Lane> {
  junction.lanes.filter(lane => @is_drivable(lane))
}

// The lanes that lead into a junction.
pub fn StreetMap.entries(self, junction: JunctionId) -> List<Lane> {
  junction.lanes.map(lane => lane.reversed()).filter(lane => @is_drivable(lane))
}

// The directions in which a street can be driven.
pub fn StreetMap.lanes_of(self, street: StreetId) -> List<Lane> {
  Direction.all.map(direction => Lane { street, direction }).filter(lane => @is_drivable(lane))
}
