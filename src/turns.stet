// Decides which turns are open to a car. A rule can span any number of streets, so that depends on
// how the car came. But all that matters about its route is which rules it's partway through.
part turns_proof

import ./streets { Lane }

pub type Kind =
  | ban        // a car may not drive all of the lanes in a row
  | mandatory  // a car that drives the first lane has to follow the rest
  | barrier    // the same, where a barrier leaves only the way back

// `restriction` is the rule's id in the export, if it has one.
pub data Rule { kind: Kind, lanes: List<Lane>, restriction: Text? = none } where lanes.size >= 2

// Says that a car's last `driven` lanes were the first ones of a rule, and not all of them.
pub data Progress { rule: Size, driven: Size } where driven >= 1

pub type Rules { pub readonly list: List<Rule> = [], by_first_lane: Map<Lane, List<Size>> = Map() }
  claim every lane, begun in @by_first_lane {
    every rule in begun { rule < @list.size and @list[rule].lanes[0] == lane }
  }
  claim every index, rule in @list {
    @by_first_lane.get(rule.lanes[0]) is some(begun) and begun.has(index)
  }

pub fn Rules.new() -> Rules { Rules {} }

pub fn Rules.add(edit self, take rule: Rule) {
  claim @list == old @list + [old rule]

  @by_first_lane.get_or_insert(rule.lanes[0], []).push(@list.size)
  @list.push(rule)
}

fn Rules.has(self, progress: Progress) -> Bool {
  progress.rule < @list.size and progress.driven < @list[progress.rule].lanes.size
}

// Whether a rule stops a car that's partway through it from turning into a lane.
pub fn Rules.closes(self, progress: Progress, lane: Lane) -> Bool {
  rule = @list[progress.rule]
  follows_rule = lane == rule.lanes[progress.driven]
  match rule.kind {
    :ban => follows_rule and progress.driven + 1 == rule.lanes.size
    :mandatory | :barrier => not follows_rule
  }
}

// Whether a restriction says that a car that's partway through it has to turn into a lane.
pub fn Rules.requires(self, progress: Progress, lane: Lane) -> Bool {
  rule = @list[progress.rule]
  rule.kind is :mandatory and lane == rule.lanes[progress.driven]
}

// The lane that a car has just driven.
pub fn Rules.last_lane(self, progress: Progress) -> Lane {
  @list[progress.rule].lanes[progress.driven - 1]
}

// Returns the rules that a car is partway through once it has turned into a lane, or none if the
// turn is closed. One rule is enough to close a turn, even if another makes it mandatory.
//
// The result is ordered by how long ago each rule began, and then by rule. So two cars that are
// partway through the same rules have equal lists.
pub fn Rules.turn(self, under_way: [Progress], lane: Lane) -> List<Progress>? {
  require every progress in under_way { @has(progress) }

  claim (result is none) == @is_closed(under_way, lane)
  claim if result is some(after) { @is_advanced(under_way, lane, after) }

  if under_way.any(progress => @closes(progress, lane)) { return none }

  var next = List<Progress>()
  for at, progress in under_way {
    invariant every it: Progress { next.has(it) == @is_continued(it, under_way[..at], lane) }

    lanes = @list[progress.rule].lanes
    if lane == lanes[progress.driven] and progress.driven + 1 < lanes.size {
      next.push(Progress { rule: progress.rule, driven: progress.driven + 1 })
    }
  }

  if @by_first_lane.get(lane) is some(begun) {
    for at, rule in begun {
      invariant every it: Progress {
        next.has(it)
          == (@is_continued(it, under_way, lane) or (it.driven == 1 and begun[..at].has(it.rule)))
      }

      next.push(Progress { rule, driven: 1 })
    }
  }

  next
}
