// Leaves a junction with several copies only where the approach matters. It drops the copies that
// no car can get to, and merges those from which the same routes are open.
part merging_proof

import ./city { City }
import ./copies { CopyId, Exit, JunctionCopy, Layout }
import ./streets { JunctionId, StreetMap }

pub fn simplify(city: City, layout: Layout) -> Layout {
  proved require layout.is_true_to(city)
  claim result.is_true_to(city)

  is_used = used_copies(city.map, layout)
  leaders = find_leaders(city, layout, is_used)

  var kept = List<CopyId>(), new_ids = SideTable<CopyId, CopyId?>.filled(layout.copies, none)
  for id: CopyId, _ in layout.copies {
    invariant are_numbered(leaders.items, new_ids.items, kept)

    if is_used[id] and leaders[id] == id {
      new_ids[id] = CopyId(kept.size)
      kept.push(id)
    }
  }

  var merged = Layout { copies: kept.map(id => with_new_ids(layout.copies[id], leaders, new_ids)) }
  for lane, to in layout.starts {
    invariant every it, _ in merged.starts { layout.starts.has(it) }
    invariant every it, start in layout.starts {
      _rest.has(it)
        or (merged.starts.has(it)
          and merged.starts.get(it) == merged_id(leaders.items, new_ids.items, start))
    }

    merged.starts[lane] = renumbered(new_ids, leaders[to])
  }

  proof merging_keeps_the_routes(city, layout, merged, leaders.items, new_ids.items, kept)
  merged
}

fn with_new_ids(
  junction: JunctionCopy,
  leaders: SideTable<CopyId, CopyId>,
  new_ids: SideTable<CopyId, CopyId?>,
) -> JunctionCopy {
  claim is_renumbered(leaders.items, new_ids.items, junction, result)

  exits = junction.exits.map(exit => Exit { ..exit, to: renumbered(new_ids, leaders[exit.to]) })
  JunctionCopy { approach: junction.approach, exits }
}

fn renumbered(new_ids: SideTable<CopyId, CopyId?>, leader: CopyId) -> CopyId {
  new_ids[leader] else panic("a used copy leads only to used ones")
}

// A car can come from a pickup, from the map's edge where a one-way street begins, or from a
// circuit that it could have been driving forever. Removing the copies that nothing leads to, until
// there are none, leaves those that it can get to.
fn used_copies(map: StreetMap, layout: Layout) -> SideTable<CopyId, Bool> {
  var ways_in = SideTable<CopyId, Size>.filled(layout.copies, 0)
  for _, to in layout.starts { ways_in[to] += 1 }
  for id: CopyId, junction in layout.copies {
    // A junction whose streets are all closed is no way onto the map.
    is_edge = map.entries(junction.approach.junction).is_empty() and not junction.exits.is_empty()
    if is_edge { ways_in[id] += 1 }
    for exit in junction.exits { ways_in[exit.to] += 1 }
  }

  var unused = List<CopyId>()
  for id: CopyId, _ in layout.copies {
    if ways_in[id] == 0 { unused.push(id) }
  }

  while unused.pop() is some(id) {
    for exit in layout.copies[id].exits {
      ways_in[exit.to] -= 1
      if ways_in[exit.to] == 0 { unused.push(exit.to) }
    }
  }

  SideTable<CopyId, Bool>.filled_by(ways_in.items, count => count > 0)
}

// For each used copy, the first one from which the same routes are open. All of a junction's copies
// start in one group. A group splits when its members have different exits, or the same exit to
// different groups, and then the junctions next to it may have to split too.
// An unused copy is its own leader, so that `renumbered` would catch an exit that led to one.
fn find_leaders(
  city: City,
  layout: Layout,
  is_used: SideTable<CopyId, Bool>,
) -> SideTable<CopyId, CopyId> {
  proved require layout.is_true_to(city)
  claim can_merge(layout, result.items)

  map = city.map
  var members = SideTable<JunctionId, List<CopyId>>.filled(map.junctions, [])
  var leaders = SideTable<CopyId, CopyId>.new()
  for id: CopyId, junction in layout.copies {
    invariant leaders.items.size == Int(id) and stay_home(layout, leaders.items)
    invariant are_grouped(layout, members.items, leaders.items)

    edit group = members[junction.approach.junction]
    if is_used[id] { group.push(id) }
    leaders.push(if is_used[id] { group[0] } else { id })
  }

  var to_check = Set<JunctionId>()
  for junction: JunctionId, _ in map.junctions {
    invariant every it: JunctionId {
      if Int(it) < Int(junction) { to_check.has(it) }
    }

    to_check.add(junction)
  }

  while not to_check.is_empty() {
    invariant leaders.items.size == layout.copies.size and stay_home(layout, leaders.items)
    invariant are_grouped(layout, members.items, leaders.items)
    invariant every id: CopyId, it in layout.copies {
      is_settled(layout, leaders.items, id) or to_check.has(it.approach.junction)
    }

    round = replace(edit to_check, Set()).keys()
    for at, junction in round {
      invariant leaders.items.size == layout.copies.size and stay_home(layout, leaders.items)
      invariant are_grouped(layout, members.items, leaders.items)
      invariant every id: CopyId, it in layout.copies {
        is_settled(layout, leaders.items, id)
          or to_check.has(it.approach.junction)
          or round[at..].has(it.approach.junction)
      }

      spec before = leaders.items
      if members[junction].size > 1 and split(layout, members[junction], edit leaders) {
        to_check.extend(map.entries(junction).map(lane => map.end_of(lane.reversed())))
        prove every id: CopyId, it in layout.copies {
          if not round[at + 1..].has(it.approach.junction) {
            is_settled(layout, leaders.items, id) or to_check.has(it.approach.junction)
          }
        } by {
          a_split_unsettles_only_neighbors(city, layout, junction, before, leaders.items, id)
        }
      }
    }
  }

  leaders
}

// Regroups one junction's copies by where their exits lead. Returns whether any group split.
fn split(layout: Layout, members: [CopyId], edit leaders: SideTable<CopyId, CopyId>) -> Bool {
  claim leaders.items.size == old leaders.items.size
  claim result or leaders.items == old leaders.items
  claim every id: CopyId {
    members.has(id) or leaders.items.get(Int(id)) == (old leaders.items).get(Int(id))
  }

  claim every id in members {
    leaders.items.get(Int(id)) is some(leader)
      and members.has(leader)
      and are_alike(layout, old leaders.items, id, leader)
  }

  new_leaders = first_alike(layout, members, leaders)
  var has_split = false
  for index, id in members {
    invariant has_split or leaders.items == old leaders.items
    invariant every it: CopyId {
      members.has(it) or leaders.items.get(Int(it)) == (old leaders.items).get(Int(it))
    }

    if replace(edit leaders[id], new_leaders[index]) != new_leaders[index] { has_split = true }
  }

  has_split
}

// For each of these copies, the first whose exits lead to the same groups.
fn first_alike(
  layout: Layout,
  members: [CopyId],
  leaders: SideTable<CopyId, CopyId>,
) -> List<CopyId> {
  claim result.size == members.size
  claim every i, first in result {
    members.has(first) and are_alike(layout, leaders.items, members[i], first)
  }

  var groups = Map<List<Exit>, CopyId>(), firsts = List<CopyId>()
  for id in members {
    invariant every key, first in groups {
      members.has(first) and is_key_of(layout, leaders.items, key, first)
    }

    exits = layout.copies[id].exits.map(exit => Exit { ..exit, to: leaders[exit.to] })
    firsts.push(groups.get_or_insert(exits, id))
  }

  firsts
}
