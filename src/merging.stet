// Leaves a junction with several copies only where the approach matters. It drops the copies that
// no car can get to, and merges those from which the same routes are open.
import ./copies { CopyId, Exit, JunctionCopy, Layout }
import ./streets { JunctionId, StreetMap }

pub fn simplify(map: StreetMap, layout: Layout) -> Layout {
  is_used = used_copies(map, layout)
  leaders = find_leaders(map, layout, is_used)

  var merged = Layout {}, new_ids = SideTable<CopyId, CopyId?>.filled(layout.copies, none)
  for id: CopyId, junction in layout.copies {
    if is_used[id] and leaders[id] == id {
      new_ids[id] = CopyId(merged.copies.size)
      merged.copies.push(junction)
    }
  }

  for edit junction in merged.copies {
    for edit exit in junction.exits { exit.to = renumbered(new_ids, leaders[exit.to]) }
  }

  for lane, to in layout.starts { merged.starts[lane] = renumbered(new_ids, leaders[to]) }
  merged
}

fn renumbered(new_ids: SideTable<CopyId, CopyId?>, leader: CopyId) -> CopyId {
  new_ids[leader] else panic("a used copy leads only to used ones")
}

// A car can come from a pickup, from the map's edge where a one-way street begins, or from a
// circuit that it could have been driving forever. Removing the copies that nothing leads to, until
// there are none, leaves those that it can get to.
fn used_copies(map: StreetMap, layout: Layout) -> SideTable<CopyId, Bool> {
  var ways_in = SideTable<CopyId, Size>.filled(layout.copies, 0)
  for _, to in layout.starts { ways_in[to] += 1 }
  for id: CopyId, junction in layout.copies {
    if map.entries(junction.approach.junction).is_empty() { ways_in[id] += 1 }
    for exit in junction.exits { ways_in[exit.to] += 1 }
  }

  var unused = List<CopyId>()
  for id: CopyId, _ in layout.copies {
    if ways_in[id] == 0 { unused.push(id) }
  }

  while unused.pop() is some(id) {
    for exit in layout.copies[id].exits {
      ways_in[exit.to] -= 1
      if ways_in[exit.to] == 0 { unused.push(exit.to) }
    }
  }

  SideTable<CopyId, Bool>.filled_by(ways_in.items, count => count > 0)
}

// For each used copy, the first one from which the same routes are open. All of a junction's copies
// start in one group. A group splits when its members have different exits, or the same exit to
// different groups, and then the junctions next to it may have to split too.
fn find_leaders(
  map: StreetMap,
  layout: Layout,
  is_used: SideTable<CopyId, Bool>,
) -> SideTable<CopyId, CopyId> {
  var members = SideTable<JunctionId, List<CopyId>>.filled(map.junctions, [])
  var leaders = SideTable<CopyId, CopyId>.new()
  for id: CopyId, junction in layout.copies {
    edit group = members[junction.approach.junction]
    if is_used[id] { group.push(id) }
    leaders.push(group.first() else id)
  }

  var to_check = Set<JunctionId>()
  for junction: JunctionId, _ in map.junctions { to_check.add(junction) }
  while not to_check.is_empty() {
    for junction in replace(edit to_check, Set()) {
      if members[junction].size > 1 and split(layout, members[junction], edit leaders) {
        for lane in map.entries(junction) { to_check.add(map.end_of(lane.reversed())) }
      }
    }
  }

  leaders
}

// Regroups one junction's copies by where their exits lead. Returns whether any group split.
fn split(layout: Layout, members: [CopyId], edit leaders: SideTable<CopyId, CopyId>) -> Bool {
  var groups = Map<List<Exit>, CopyId>()
  new_leaders = members.map(id => {
    exits = layout.copies[id].exits.map(exit => Exit { ..exit, to: leaders[exit.to] })
    groups.get_or_insert(exits, id)
  })

  var has_split = false
  for index, id in members {
    if replace(edit leaders[id], new_leaders[index]) != new_leaders[index] { has_split = true }
  }

  has_split
}
