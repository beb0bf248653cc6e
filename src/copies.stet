// Copies each junction once for every approach that has its own set of rules. A car's copy then
// says all that there is to know about where it may go.
part copies_proof

import ./city { City, Pickup }
import ./streets { JunctionId, Lane, StreetMap }
import ./turns { Progress }

pub data Layout {
  copies: List<JunctionCopy> = [],
  starts: Map<Lane, CopyId> = Map(),  // where a car gets to if it sets off from a pickup on a lane
}

pub type CopyId = index of Layout.copies

// `exits` has the open turns, in the order of the junction's lanes.
pub data JunctionCopy { approach: Approach, exits: List<Exit> }
pub data Approach { junction: JunctionId, under_way: List<Progress> }
pub data Exit { lane: Lane, to: CopyId }

// The first copies are the plain ones: copy n is junction n, for a car that no rule applies to.
pub fn explore(city: City) -> Layout {
  claim result.is_true_to(city)

  // An approach's position in this map is its copy's id.
  var found = Map<Approach, List<Exit>>()
  for junction: JunctionId, _ in city.map.junctions {
    invariant found.size == Int(junction) and begins_plain(found.entry_list(), found.size)
    invariant every entry in found.entry_list() { entry.value.is_empty() }

    found[Approach { junction, under_way: [] }] = []
  }

  var done = 0
  while done < found.size {
    // Every exit so far is an open turn, and the copies that are done have all of theirs.
    invariant is_explored_up_to(city, found.entry_list(), done)

    approach = copy found.key_at(done)
    lanes = city.map.exits(approach.junction)
    for at, lane in lanes {
      invariant done < found.size and found.entry_list()[done].key == approach
      invariant is_explored_up_to(city, found.entry_list(), done)
      invariant every tried in lanes[..at] {
        if is_open(city, approach, tried) {
          any exit in found.entry_list()[done].value { exit.lane == tried }
        }
      }

      under_way = city.rules.turn(approach.under_way, lane) else continue
      to = found.position_or_insert(Approach { junction: city.map.end_of(lane), under_way }, [])
      found.value_at(done).push(Exit { lane, to: CopyId(to) })
    }

    done += 1
  }

  var layout = Layout {}
  spec entries = found.entry_list()
  for at, (approach, exits) in take found.into_list() {
    invariant layout.copies.size == at and layout.starts.is_empty()
    invariant every i in 0..at {
      layout.copies[i].approach == entries[i].key and layout.copies[i].exits == entries[i].value
    }

    layout.copies.push(JunctionCopy { approach, exits })
  }

  // A car that sets off has no past, so it's like one that enters the lane from a plain copy.
  for index, pickup in city.pickups {
    invariant layout.starts_at(city.map, city.pickups[..index]) and starts_are_plain(layout)

    lanes = city.map.lanes_serving(pickup.place)
    for at, lane in lanes {
      invariant layout.starts_at(city.map, city.pickups[..index]) and starts_are_plain(layout)
      invariant every added in lanes[..at] { layout.starts.has(added) }

      plain = layout.copies[CopyId(Int(city.map.end_of(lane.reversed())))]
      exit =
        plain.exits.first_where(it => it.lane == lane) else panic("a plain copy has every exit")
      layout.starts[lane] = exit.to
    }
  }

  proof exploring_keeps_the_routes(city, layout)
  layout
}
