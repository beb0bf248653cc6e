// Proves that a merged copy opens the same routes as each of the copies that it stands for.
part of merging

import ./routes { Route }
import ./streets { Lane }

// Whether two copies have the same exits, and those lead to the same groups.
spec fn are_alike(layout: Layout, leaders: [CopyId], a: CopyId, b: CopyId) -> Bool {
  ours = layout.copies.get(Int(a)) else return false
  theirs = layout.copies.get(Int(b)) else return false
  ours.exits.size == theirs.exits.size and every i, exit in ours.exits {
    exit.lane == theirs.exits[i].lane
      and leaders.get(Int(exit.to)) == leaders.get(Int(theirs.exits[i].to))
  }
}

spec fn is_key_of(layout: Layout, leaders: [CopyId], key: [Exit], id: CopyId) -> Bool {
  junction = layout.copies.get(Int(id)) else return false
  key.size == junction.exits.size and every i, exit in junction.exits {
    key[i].lane == exit.lane and leaders.get(Int(exit.to)) == key[i].to
  }
}

spec fn junction_of(layout: Layout, id: CopyId) -> JunctionId? {
  junction = layout.copies.get(Int(id)) else return none
  junction.approach.junction
}

// Whether each copy's leader is a copy of the same junction.
spec fn stay_home(layout: Layout, leaders: [CopyId]) -> Bool {
  every id: CopyId, _ in layout.copies {
    if leaders.get(Int(id)) is some(leader) {
      junction_of(layout, leader) == junction_of(layout, id)
    }
  }
}

spec fn is_settled(layout: Layout, leaders: [CopyId], id: CopyId) -> Bool {
  leaders.get(Int(id)) is some(leader) and (leader == id or are_alike(layout, leaders, id, leader))
}

spec fn can_merge(layout: Layout, leaders: [CopyId]) -> Bool {
  leaders.size == layout.copies.size
    and stay_home(layout, leaders)
    and every id: CopyId, _ in layout.copies { is_settled(layout, leaders, id) }
}

// Each junction's members are copies of it, and a copy that isn't its own leader is one of several.
spec fn are_grouped(layout: Layout, members: [List<CopyId>], leaders: [CopyId]) -> Bool {
  every index, group in members {
    every id in group {
      junction_of(layout, id) is some(junction) and Int(junction) == index
    }
  }
    and every id: CopyId, it in layout.copies {
      if leaders.get(Int(id)) is some(leader) and leader != id {
        members.get(Int(it.approach.junction)) is some(group) and group.has(id) and group.size > 1
      }
    }
}

// So those are the only junctions that have to be checked again.
proof fn a_split_unsettles_only_neighbors(
  city: City,
  layout: Layout,
  junction: JunctionId,
  before: [CopyId],
  after: [CopyId],
  id: CopyId,
) {
  require layout.is_true_to(city), Int(id) < layout.copies.size
  require every other: CopyId {
    junction_of(layout, other) == junction or after.get(Int(other)) == before.get(Int(other))
  }

  require after.get(Int(id)) is some(leader)
    and (leader == id or are_alike(layout, before, id, leader))

  claim is_settled(layout, after, id) or any lane: Lane {
    city.map.can_drive(lane)
      and city.map.head(lane) == junction
      and city.map.tail(lane) == junction_of(layout, id)
  }
}

spec fn merged_id(leaders: [CopyId], new_ids: [CopyId?], id: CopyId) -> CopyId? {
  leader = leaders.get(Int(id)) else return none
  if Int(leader) < new_ids.size { new_ids[Int(leader)] } else { none }
}

spec fn is_renumbered(
  leaders: [CopyId],
  new_ids: [CopyId?],
  before: JunctionCopy,
  after: JunctionCopy,
) -> Bool {
  after.approach.junction == before.approach.junction
    and after.exits.size == before.exits.size
    and every i, exit in before.exits {
      after.exits[i].lane == exit.lane and merged_id(leaders, new_ids, exit.to) == after.exits[i].to
    }
}

// Whether each copy that has a merged one is just like it, apart from the new numbers.
spec fn stands_for(layout: Layout, merged: Layout, leaders: [CopyId], new_ids: [CopyId?]) -> Bool {
  every id: CopyId {
    if merged_id(leaders, new_ids, id) is some(new) {
      Int(id) < layout.copies.size
        and Int(new) < merged.copies.size
        and is_renumbered(leaders, new_ids, layout.copies[id], merged.copies[new])
    }
  }
}

// Whether `kept` lists the leaders that have new ids, in the order of those ids.
spec fn are_numbered(leaders: [CopyId], new_ids: [CopyId?], kept: [CopyId]) -> Bool {
  new_ids.size == leaders.size
    and every index, id in kept {
      leaders.get(Int(id)) == id and new_ids[Int(id)] is some(new) and Int(new) == index
    }
    and every index, it in new_ids {
      if it is some(new) { kept.get(Int(new)) is some(id) and Int(id) == index }
    }
}

proof fn merging_keeps_the_routes(
  city: City,
  layout: Layout,
  merged: Layout,
  leaders: [CopyId],
  new_ids: [CopyId?],
  kept: [CopyId],
) {
  require layout.is_true_to(city), can_merge(layout, leaders), are_numbered(leaders, new_ids, kept)
  require merged.copies.size == kept.size
  require every index, id in kept {
    is_renumbered(leaders, new_ids, layout.copies[id], merged.copies[index])
  }

  require every lane, _ in merged.starts { layout.starts.has(lane) }
  require every lane, to in layout.starts {
    merged.starts.has(lane) and merged.starts.get(lane) == merged_id(leaders, new_ids, to)
  }

  claim merged.is_true_to(city)

  prove every index, junction in merged.copies {
    every i, exit in junction.exits {
      city.map.tail(exit.lane) == junction.approach.junction and merged.is_safe(city, exit)
    }
  } by {
    an_exit_keeps_its_routes(
      city,
      layout,
      merged,
      leaders,
      new_ids,
      layout.copies[kept[index]].exits[i],
      exit,
    )
  }

  prove every lane, to in merged.starts {
    merged.is_safe(city, Exit { lane, to }) and merged.misses_nothing(city, Exit { lane, to })
  } by {
    an_exit_keeps_its_routes(
      city,
      layout,
      merged,
      leaders,
      new_ids,
      Exit { lane, to: layout.starts[lane] },
      Exit { lane, to },
    )
  }
}

proof fn an_exit_keeps_its_routes(
  city: City,
  layout: Layout,
  merged: Layout,
  leaders: [CopyId],
  new_ids: [CopyId?],
  before: Exit,
  after: Exit,
) {
  require stands_for(layout, merged, leaders, new_ids), layout.is_safe(city, before)
  require after.lane == before.lane, merged_id(leaders, new_ids, before.to) == after.to
  claim merged.is_safe(city, after)
  claim if layout.misses_nothing(city, before) { merged.misses_nothing(city, after) }

  prove every rest: Route {
    merged.opens(after.to, rest.lanes) == layout.opens(before.to, rest.lanes)
  } by {
    the_same_routes_are_open(layout, merged, leaders, new_ids, before.to, after.to, rest.lanes)
  }
}

proof fn the_same_routes_are_open(
  layout: Layout,
  merged: Layout,
  leaders: [CopyId],
  new_ids: [CopyId?],
  id: CopyId,
  new: CopyId,
  route: [Lane],
) {
  require stands_for(layout, merged, leaders, new_ids), merged_id(leaders, new_ids, id) == new
  decreases route.size
  claim merged.opens(new, route) == layout.opens(id, route)

  if route.size == 0 { return }
  spec before = layout.copies[id].exits
  spec after = merged.copies[new].exits
  prove every i in 0..before.size {
    merged.opens(after[i].to, route[1..]) == layout.opens(before[i].to, route[1..])
  } by {
    the_same_routes_are_open(
      layout,
      merged,
      leaders,
      new_ids,
      before[i].to,
      after[i].to,
      route[1..],
    )
  }
}
