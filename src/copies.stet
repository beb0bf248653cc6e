// Copies each junction once for every approach that has its own set of rules. A car's copy then
// says all that there is to know about where it may go.
import ./export { City }
import ./streets { JunctionId, Lane }
import ./turns { Progress }

pub data Layout {
  copies: List<JunctionCopy> = [],
  starts: Map<Lane, CopyId> = Map(),  // where a car gets to if it sets off from a pickup on a lane
}

pub type CopyId = index of Layout.copies

// `exits` has the open turns, in the order of the junction's lanes.
pub data JunctionCopy { approach: Approach, exits: List<Exit> }
pub data Approach { junction: JunctionId, under_way: List<Progress> }
pub data Exit { lane: Lane, to: CopyId }

// The first copies are the plain ones: copy n is junction n, for a car that no rule applies to.
pub fn explore(city: City) -> Layout {
  // An approach's position in this map is its copy's id.
  var found = Map<Approach, List<Exit>>()
  for junction: JunctionId, _ in city.map.junctions {
    found[Approach { junction, under_way: [] }] = []
  }

  var done = 0
  while done < found.size {
    approach = copy found.key_at(done)
    for lane in city.map.exits(approach.junction) {
      under_way = city.rules.turn(approach.under_way, lane) else continue
      to = found.position_or_insert(Approach { junction: city.map.end_of(lane), under_way }, [])
      found.value_at(done).push(Exit { lane, to: CopyId(to) })
    }

    done += 1
  }

  var layout = Layout {}
  for (approach, exits) in take found.into_list() {
    layout.copies.push(JunctionCopy { approach, exits })
  }

  // A car that sets off has no past, so it's like one that enters the lane from a plain copy.
  for pickup in city.pickups {
    for lane in city.map.lanes_of(pickup.place.street) {
      plain = layout.copies[CopyId(Int(city.map.end_of(lane.reversed())))]
      exit =
        plain.exits.first_where(it => it.lane == lane) else panic("a plain copy has every exit")
      layout.starts[lane] = exit.to
    }
  }

  layout
}
