// What it is to follow a plan. The claims about passengers are stated in these terms.
import ./journey { arrival, departure, starts_with }
import ./ledger { Place }
import ./planner { Planner }
import ./region { Town }
import ./schedule { is_under_way }
import ./timetable { Position }

// When someone who's in a place until some time can be at their goal, if there's a way.
pub spec fn planned_arrival(routes: Planner, goal: Town, place: Place, until: Int) -> Int? {
  match place {
    :in_town(town) => routes.earliest(town, none, until, goal)
    :waiting(wait) => routes.earliest(wait.from.town, wait.from.platform, wait.from.time, goal)
    :riding(leg) if leg.hop.to == goal => until
    :riding(leg) => routes.earliest(leg.hop.to, leg.hop.to_platform, until, goal)
  }
}

// Whether someone is in town, or waiting for one of this timetable's trains that they can catch and
// that gets them there soonest, or on one that's under way.
pub spec fn follows_plan(routes: Planner, goal: Town, place: Place, until: Int, now: Int) -> Bool {
  match place {
    :in_town(town) => town != goal
    :waiting(wait) => wait.from.town != goal
      and routes.hops.has(wait.leg.hop)
      and starts_with(wait.from, wait.leg)
      and until == departure(wait.leg)
      and routes.earliest_by(wait.leg, goal) is some(arrives)
      and planned_arrival(routes, goal, place, until) == arrives

    // A ride ends on time, or in the next minute if a shift has slid the train past its stop.
    :riding(leg) => leg.hop.from != goal
      and routes.hops.has(leg.hop)
      and is_under_way(routes.hops, leg.hop.service, leg.hour, now)
      and arrival(leg) <= until <= max(arrival(leg), now + 1)
  }
}

// Whether someone can go from one place to the next at this time. Nobody skips a walk, boards a
// train that they weren't waiting for, or gets off one only to wait for it again.
pub spec fn is_one_move(before: Place, time: Int, after: Place) -> Bool {
  match (before, after) {
    (:in_town(town), :in_town(next)) => next == town
    (:in_town(town), :waiting(wait)) =>
      wait.from.town == town and wait.from.platform is none and wait.from.time == time
    (:waiting(wait), :riding(leg)) => leg == wait.leg
    (:riding(leg), :riding(next)) =>
      next.train() == leg.train() and next.hop.from == leg.hop.to and time <= departure(next)
    (:riding(leg), :waiting(wait)) => wait.leg.train() != leg.train()
      and wait.from.town == leg.hop.to
      and wait.from.platform == leg.hop.to_platform
      and wait.from.time == time
    (:riding(leg), :in_town(town)) => town == leg.hop.to
    else => false
  }
}

pub proof fn arrives_after_leaving(routes: Planner, goal: Town, place: Place, until: Int) {
  require follows_plan(routes, goal, place, until, until)
  claim if planned_arrival(routes, goal, place, until) is some(arrives) {
    if place is :riding(leg) and leg.hop.to == goal { arrives == until } else { arrives > until }
  }
}
