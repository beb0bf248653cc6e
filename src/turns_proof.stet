// Says what the rules mean for a car's whole route, and proves that `Rules.turn` agrees.
part of turns

// Whether a route ends with the first `count` of these lanes.
spec fn ends_with_first(route: [Lane], lanes: [Lane], count: Int) -> Bool {
  0 <= count <= lanes.size and count <= route.size and route[route.size - count..] == lanes[..count]
}

// Whether a car that has driven a route breaks a rule by turning into a lane.
spec fn breaks(rule: Rule, route: [Lane], lane: Lane) -> Bool {
  match rule.kind {
    :ban => ends_with_first(route + [lane], rule.lanes, rule.lanes.size)
    :mandatory | :barrier => any driven in 1..rule.lanes.size {
      ends_with_first(route, rule.lanes, driven) and lane != rule.lanes[driven]
    }
  }
}

pub spec fn Rules.forbid(self, route: [Lane], lane: Lane) -> Bool {
  any rule in @list { breaks(rule, route, lane) }
}

// Whether `under_way` has just the rules that a route is partway through.
pub spec fn Rules.sums_up(self, under_way: [Progress], route: [Lane]) -> Bool {
  every progress: Progress { under_way.has(progress) == @is_partway(progress, route) }
}

// Whether it has at least those, as it does if the route is only the end of what was driven.
pub spec fn Rules.covers(self, under_way: [Progress], route: [Lane]) -> Bool {
  every progress: Progress {
    if @is_partway(progress, route) { under_way.has(progress) }
  }
}

spec fn Rules.is_partway(self, progress: Progress, route: [Lane]) -> Bool {
  @has(progress) and ends_with_first(route, @list[progress.rule].lanes, progress.driven)
}

// A car that sets off is partway through no rule. From there, a turn is closed exactly if it breaks
// a rule, however long the route has been.
pub proof fn turns_follow_the_rules(
  rules: Rules,
  under_way: [Progress],
  route: [Lane],
  lane: Lane,
) {
  require rules.sums_up(under_way, route)

  claim rules.sums_up([], [])
  claim (rules.turn(under_way, lane) is none) == rules.forbid(route, lane)
  claim if rules.turn(under_way, lane) is some(next) { rules.sums_up(next, route + [lane]) }

  if rules.turn(under_way, lane) is some(next) {
    advancing_keeps_track(rules, under_way, route, lane, next)
  }
}

pub proof fn only_breaking_is_closed(
  rules: Rules,
  under_way: [Progress],
  route: [Lane],
  lane: Lane,
) {
  require rules.sums_up(under_way, route)
  claim if rules.is_closed(under_way, lane) { rules.forbid(route, lane) }
}

pub proof fn advancing_keeps_track(
  rules: Rules,
  before: [Progress],
  route: [Lane],
  lane: Lane,
  after: [Progress],
) {
  require rules.covers(before, route)
  require not rules.is_closed(before, lane), rules.is_advanced(before, lane, after)

  claim not rules.forbid(route, lane)
  claim rules.covers(after, route + [lane])
  claim if rules.sums_up(before, route) { rules.sums_up(after, route + [lane]) }

  prove every index in 0..rules.list.size { not breaks(rules.list[index], route, lane) } by {
    breaking_is_caught(rules, before, index, route, lane)
  }
}

proof fn breaking_is_caught(
  rules: Rules,
  under_way: [Progress],
  index: Size,
  route: [Lane],
  lane: Lane,
) {
  require rules.covers(under_way, route), index < rules.list.size
  claim if breaks(rules.list[index], route, lane) {
    any progress in under_way { rules.is_closed_by(progress, lane) }
  }

  spec lanes = rules.list[index].lanes
  prove every driven in 1..lanes.size {
    if ends_with_first(route, lanes, driven) { under_way.has(Progress { rule: index, driven }) }
  }
}

// The rest describe one call of `Rules.turn`.

pub spec fn Rules.is_closed(self, under_way: [Progress], lane: Lane) -> Bool {
  any progress in under_way { @is_closed_by(progress, lane) }
}

pub spec fn Rules.is_advanced(self, before: [Progress], lane: Lane, after: [Progress]) -> Bool {
  every progress: Progress {
    after.has(progress) == (@is_continued(progress, before, lane) or @is_begun(progress, lane))
  }
}

spec fn Rules.is_closed_by(self, progress: Progress, lane: Lane) -> Bool {
  if not @has(progress) { return false }
  rule = @list[progress.rule]
  if rule.kind is :ban {
    progress.driven == rule.lanes.size - 1 and lane == rule.lanes[progress.driven]
  } else {
    lane != rule.lanes[progress.driven]
  }
}

spec fn Rules.is_continued(self, progress: Progress, before: [Progress], lane: Lane) -> Bool {
  @has(progress)
    and progress.driven > 1
    and lane == @list[progress.rule].lanes[progress.driven - 1]
    and before.has(Progress { ..progress, driven: progress.driven - 1 })
}

spec fn Rules.is_begun(self, progress: Progress, lane: Lane) -> Bool {
  @has(progress) and progress.driven == 1 and lane == @list[progress.rule].lanes[0]
}
