// Why the towns that can be reached don't depend on the trains' times: another always comes.
part of planner

// By induction on the time that's left, a hop leads to the goal if one to the same town does in
// the other timetable.
proof fn answered_in_both(
  hops: [Hop],
  guide: Guide,
  others: [Hop],
  arrivals: [Int?],
  goal: Town,
  i: Int,
  j: Int,
) {
  require is_settled(hops, goal, guide.arrivals) and looks_ahead(hops, guide)
  require is_settled(others, goal, arrivals) and has_tracks_of(others, hops)
  require 0 <= i < hops.size and 0 <= j < others.size and hops[i].to == others[j].to
  require guide.arrivals[i] is not none
  decreases (guide.arrivals[i] else 0) - hops[i].departs - hops[i].minutes
  claim arrivals[j] is not none

  (hop, time) = (hops[i], hops[i].departs + hops[i].minutes)
  prove every next in 0..hops.size {
    if hops[next].from == hop.to
        and guide.arrivals[next] is some(arrives)
        and guide.arrivals[i] == arrives + hour_caught(hops[next], hop.to_platform, time) * 60 {
      arrivals[j] is not none
    }
  } by {
    if others.find_where(other => is_same_track(other, hops[next])) is some(twin) {
      answered_in_both(hops, guide, others, arrivals, goal, next, twin)
    }
  }
}

pub proof fn times_strand_nobody(
  before: Planner,
  after: Planner,
  from: Town,
  time: Int,
  goal: Town,
) {
  require has_tracks_of(after.hops, before.hops)
  claim if before.earliest(from, none, time, goal) is not none {
    after.earliest(from, none, time, goal) is not none
  }

  (guide, arrivals) = (before.guides[Int(goal)], after.guides[Int(goal)].arrivals)
  prove every i in 0..before.hops.size {
    if before.hops[i].from == from and guide.arrivals[i] is not none {
      after.earliest(from, none, time, goal) is not none
    }
  } by {
    if after.hops.find_where(other => is_same_track(other, before.hops[i])) is some(twin) {
      answered_in_both(before.hops, guide, after.hops, arrivals, goal, i, twin)
    }
  }
}
