// Why the planner's answers are the earliest: once no hop's answer can be changed by looking at the
// others', each answer is met by some journey, and beaten by none.
part of planner

spec fn is_board(hops: [Hop], town: Town, leaving: [Size]) -> Bool {
  (every i in leaving { i < hops.size and hops[i].from == town })
    and (every i in 0..hops.size {
      if hops[i].from == town { leaving.has(i) }
    })
}

spec fn are_boards(hops: [Hop], boards: [List<Size>]) -> Bool {
  boards.size == Town.all.size and every town: Town { is_board(hops, town, boards[Int(town)]) }
}

spec fn hour_caught(hop: Hop, platform: Platform?, time: Int) -> Int {
  (time + walking_minutes(platform, hop.from_platform) - hop.departs).ceil_div(60)
}

// Whether taking the next train on this hop gets someone to the goal no sooner than `best`.
spec fn is_no_sooner(
  hop: Hop,
  in_hour_zero: Int?,
  platform: Platform?,
  time: Int,
  best: Int?,
) -> Bool {
  arrives = in_hour_zero else return true
  best is some(soonest) and soonest <= arrives + hour_caught(hop, platform, time) * 60
}

spec fn none_is_sooner(
  hops: [Hop],
  arrivals: [Int?],
  town: Town,
  platform: Platform?,
  time: Int,
  best: Int?,
) -> Bool {
  arrivals.size == hops.size and every i in 0..hops.size {
    if hops[i].from == town { is_no_sooner(hops[i], arrivals[i], platform, time, best) }
  }
}

spec fn one_is_as_soon(
  hops: [Hop],
  arrivals: [Int?],
  town: Town,
  platform: Platform?,
  time: Int,
  best: Int?,
) -> Bool {
  soonest = best else return true
  arrivals.size == hops.size and any i in 0..hops.size {
    hops[i].from == town
      and arrivals[i] is some(arrives)
      and soonest == arrives + hour_caught(hops[i], platform, time) * 60
  }
}

// The soonest arrival by any of the first `count` hops.
spec fn soonest_of(
  hops: [Hop],
  arrivals: [Int?],
  town: Town,
  platform: Platform?,
  time: Int,
  count: Int,
) -> Int? {
  require 0 <= count <= hops.size == arrivals.size
  claim every i in 0..count {
    if hops[i].from == town { is_no_sooner(hops[i], arrivals[i], platform, time, result) }
  }

  claim one_is_as_soon(hops, arrivals, town, platform, time, result)

  if count == 0 { return none }
  (hop, others) = (hops[count - 1], soonest_of(hops, arrivals, town, platform, time, count - 1))
  if hop.from != town { return others }
  in_hour_zero = arrivals[count - 1] else return others
  offered = in_hour_zero + hour_caught(hop, platform, time) * 60
  min(offered, others else offered)
}

// Whether the choice is to take the next train on this hop.
spec fn offers(hop: Hop, in_hour_zero: Int?, at: Position, choice: Choice) -> Bool {
  hop.from == at.town
    and choice.leg.hop == hop
    and choice.leg.hour == hour_caught(hop, at.platform, at.time)
    and in_hour_zero is some(arrives)
    and choice.arrives == arrives + choice.leg.hour * 60
}

spec fn is_settled_at(hops: [Hop], goal: Town, arrivals: [Int?], i: Int) -> Bool {
  require 0 <= i < hops.size and arrivals.size == hops.size

  (hop, time) = (hops[i], hops[i].departs + hops[i].minutes)
  if hop.to == goal { return arrivals[i] is some(arrives) and arrives == time }
  none_is_sooner(hops, arrivals, hop.to, hop.to_platform, time, arrivals[i])
    and one_is_as_soon(hops, arrivals, hop.to, hop.to_platform, time, arrivals[i])
}

spec fn is_settled(hops: [Hop], goal: Town, arrivals: [Int?]) -> Bool {
  arrivals.size == hops.size and every i in 0..hops.size { is_settled_at(hops, goal, arrivals, i) }
}

// Whether the table says that this leg gets someone to the goal at this time.
spec fn leads_to(hops: [Hop], arrivals: [Int?], leg: Leg, time: Int) -> Bool {
  arrivals.size == hops.size and any i in 0..hops.size {
    hops[i] == leg.hop and arrivals[i] is some(arrives) and arrives + leg.hour * 60 == time
  }
}

// By induction from the last leg, the table's answer for each leg is as good as the journey's own.
proof fn no_chain_is_sooner(
  hops: [Hop],
  goal: Town,
  arrivals: [Int?],
  legs: [Leg],
  at: Int,
  i: Int,
) {
  require is_settled(hops, goal, arrivals) and is_chain(hops, legs)
  require 0 <= at < legs.size and legs[legs.size - 1].hop.to == goal
  require 0 <= i < hops.size and hops[i] == legs[at].hop
  decreases legs.size - at
  claim arrival(legs[at]) <= final_arrival(legs)
  claim arrivals[i] is some(arrives) and arrives + legs[at].hour * 60 <= final_arrival(legs)

  prove is_settled_at(hops, goal, arrivals, i)

  if at + 1 < legs.size and hops.find(legs[at + 1].hop) is some(next) {
    no_chain_is_sooner(hops, goal, arrivals, legs, at + 1, next)
  }
}

proof fn no_journey_is_sooner(
  hops: [Hop],
  goal: Town,
  arrivals: [Int?],
  at: Position,
  legs: [Leg],
  best: Int?,
) {
  require is_settled(hops, goal, arrivals) and is_journey(hops, at, legs, goal)
  require none_is_sooner(hops, arrivals, at.town, at.platform, at.time, best)
  claim best is some(soonest) and soonest <= final_arrival(legs)

  if hops.find(legs[0].hop) is some(i) { no_chain_is_sooner(hops, goal, arrivals, legs, 0, i) }
}

// Someone who asks again at the next stop is told the same time of arrival.
proof fn next_choice_keeps_promise(
  hops: [Hop],
  goal: Town,
  arrivals: [Int?],
  leg: Leg,
  promised: Int,
  end: Position,
  next: Choice,
) {
  require is_settled(hops, goal, arrivals) and leads_to(hops, arrivals, leg, promised)
  require end.town == leg.hop.to
    and end.platform == leg.hop.to_platform
    and end.time == arrival(leg)
  require end.town != goal
  require none_is_sooner(hops, arrivals, end.town, end.platform, end.time, next.arrives)
  require any i in 0..hops.size { offers(hops[i], arrivals[i], end, next) }
  claim next.arrives == promised
}

proof fn table_gives_earliest(routes: Planner, goal: Town, leg: Leg) {
  spec arrivals = routes.guides[Int(goal)].arrivals
  claim every i in 0..routes.hops.size {
    if routes.hops[i] == leg.hop {
      match arrivals[i] {
        some(in_hour_zero) => routes.earliest_by(leg, goal) == in_hour_zero + leg.hour * 60
        none => routes.earliest_by(leg, goal) is none
      }
    }
  } by {
    prove is_settled_at(routes.hops, goal, arrivals, i)
  }
}

// Someone can stay in town for as long as they'll still catch their train.
pub proof fn leaving_later_loses_nothing(
  routes: Planner,
  goal: Town,
  leg: Leg,
  time: Int,
  later: Int,
) {
  require routes.hops.has(leg.hop) and time <= later <= departure(leg) - timetable.entrance_minutes
  require routes.earliest_by(leg, goal) == routes.earliest(leg.hop.from, none, time, goal)
  claim routes.earliest(leg.hop.from, none, later, goal)
    == routes.earliest(leg.hop.from, none, time, goal)

  table_gives_earliest(routes, goal, leg)
}

pub proof fn waiting_opens_no_way(
  routes: Planner,
  town: Town,
  platform: Platform?,
  goal: Town,
  time: Int,
  later: Int,
) {
  claim (routes.earliest(town, none, later, goal) is none)
    == (routes.earliest(town, platform, time, goal) is none)
}
