// Finds the turns that are both mandatory and closed. Finding them changes nothing in the graph,
// where such a turn is closed already.
import ./city { City }
import ./copies { Layout }
import ./streets { Lane }
import ./turns { Progress }

// All that's disputed at the end of one lane, whichever way a car came to it.
pub data Contradiction {
  from: Lane,
  closed: Set<Lane> = Set(),
  rules: Set<Size> = Set(),  // those that require one of these turns, and those that close it
}

// `layout` has to be as it was explored, since a merged copy keeps only one approach's rules.
pub fn find(city: City, layout: Layout) -> List<Contradiction> {
  var found = Map<Lane, Contradiction>()
  for junction in layout.copies {
    under_way = junction.approach.under_way
    from = city.rules.last_lane(under_way.first() else continue)
    for lane in city.map.junctions[junction.approach.junction].lanes {
      parties = parties_to_dispute(city, under_way, lane)
      if parties.is_empty() { continue }

      edit contradiction = found.get_or_insert(from, Contradiction { from })
      contradiction.closed.add(lane)
      for party in parties { contradiction.rules.add(party.rule) }
    }
  }

  found.values()
}

// The rules on both sides, if a turn is disputed. A one-way street is a side that has no rule. A
// closed street is no side, since restrictions may go on naming it.
fn parties_to_dispute(city: City, under_way: [Progress], lane: Lane) -> List<Progress> {
  requiring = under_way.filter(progress => city.rules.requires(progress, lane))
  if requiring.is_empty() { return [] }

  closing = under_way.filter(progress => city.rules.closes(progress, lane))
  if closing.is_empty() and not city.map.is_wrong_way(lane) { [] } else { requiring + closing }
}
