// What it is to follow a plan. The claims about passengers are stated in these terms.
import ./journey { arrival, departure, starts_with }
import ./last_stops { fallback_by_rule }
import ./ledger { Place, Wait }
import ./network { Network }
import ./planner { Planner }
import ./region { Town }
import ./schedule { is_same_track, is_timetable, is_under_way, is_yet_to_leave }
import ./timetable { Hop, Leg, Platform, Position, Train, walking_minutes }

// When someone who's in a place until some time can be at their goal, if there's a way.
pub spec fn planned_arrival(routes: Planner, goal: Town, place: Place, until: Int) -> Int? {
  match place {
    :in_town(town) => routes.earliest(town, none, until, goal)
    :waiting(wait) => routes.earliest(wait.from.town, wait.from.platform, wait.from.time, goal)
    :riding(leg, _) if leg.hop.to == goal => until
    :riding(leg, _) => routes.earliest(leg.hop.to, leg.hop.to_platform, until, goal)
  }
}

// Whether someone is in town, or waiting for one of this timetable's trains that they can catch and
// that gets them there soonest, or on one that's under way.
pub spec fn follows_plan(routes: Planner, goal: Town, place: Place, until: Int, now: Int) -> Bool {
  match place {
    :in_town(town) => town != goal
    :waiting(wait) => wait.from.town != goal
      and routes.hops.has(wait.leg.hop)
      and starts_with(wait.from, wait.leg)
      and until == departure(wait.leg)
      and routes.earliest_by(wait.leg, goal) is some(arrives)
      and planned_arrival(routes, goal, place, until) == arrives

    // A ride ends on time, or in the next minute if the timetable changed with the train at its
    // stop or past it.
    :riding(leg, fallback) => fallback != goal
      and routes.hops.has(leg.hop)
      and is_under_way(routes.hops, leg.hop.service, leg.hour, now)
      and arrival(leg) <= until <= max(arrival(leg), now + 1)
  }
}

spec fn is_at(position: Position, town: Town, platform: Platform?, time: Int) -> Bool {
  position.town == town and position.platform == platform and position.time == time
}

// Whether someone can go from one place to the next at this time. Nobody skips a walk, boards a
// train that they weren't waiting for, or gets off one only to wait for it again.
pub spec fn is_one_move(before: Place, time: Int, after: Place) -> Bool {
  match (before, after) {
    (:in_town(town), :in_town(next)) => next == town
    (:in_town(town), :waiting(wait)) => is_at(wait.from, town, none, time)
    (:waiting(wait), :riding(leg, fallback)) => leg == wait.leg and fallback == leg.hop.from
    (:riding(leg, _), :riding(next, fallback)) => next.train() == leg.train()
      and next.hop.from == leg.hop.to == fallback
      and time <= departure(next)
    (:riding(leg, _), :waiting(wait)) =>
      wait.leg.train() != leg.train() and is_at(wait.from, leg.hop.to, leg.hop.to_platform, time)
    (:riding(leg, _), :in_town(town)) => town == leg.hop.to
    else => false
  }
}

pub proof fn arrives_after_leaving(routes: Planner, goal: Town, place: Place, until: Int) {
  require follows_plan(routes, goal, place, until, until)
  claim if planned_arrival(routes, goal, place, until) is some(arrives) {
    if place is :riding(leg, _) and leg.hop.to == goal { arrives == until } else { arrives > until }
  }
}

// ## When the timetable changes

// Whether someone plans again from this spot in a station, or goes into town if there's no way on.
pub spec fn plans_from(
  routes: Planner,
  goal: Town,
  town: Town,
  platform: Platform?,
  time: Int,
  after: Place,
) -> Bool {
  if routes.earliest(town, platform, time, goal) is none { return after == :in_town(town) }
  after is :waiting(wait) and is_at(wait.from, town, platform, time)
}

// Someone who has begun a walk finishes it before they can make for another platform. They stay on
// the same line's platform, wherever its ring now is.
pub spec fn plans_after_walk(
  routes: Planner,
  goal: Town,
  wait: Wait,
  now: Int,
  after: Place,
) -> Bool {
  (from, platform) = (wait.from, wait.leg.hop.from_platform)
  if from.time > now {
    start = from.platform.map(it => routes.find_platform(from.town, it))
    return plans_from(routes, goal, from.town, start, from.time, after)
  }

  ready = from.time + walking_minutes(from.platform, platform)
  end = routes.find_platform(from.town, platform)
  plans_from(routes, goal, from.town, end, max(ready, now + 1), after)
}

// Whatever happens to the other lines, someone who has set off for a train can still catch it, as
// long as it leaves when it did.
pub proof fn nobody_is_left_behind(
  lines: Network,
  routes: Planner,
  goal: Town,
  wait: Wait,
  now: Int,
  after: Place,
  same: Leg,
) {
  require is_timetable(lines.lines, routes.hops) and routes.hops.has(same.hop)
  require starts_with(wait.from, wait.leg) and wait.from.time <= now < departure(wait.leg)
  require wait.leg.hop.from_platform.way == wait.leg.hop.service.way()
  require same.hop.service.way() == wait.leg.hop.service.way()
    and same.hop.from == wait.leg.hop.from
  require departure(same) == departure(wait.leg)
  require plans_after_walk(routes, goal, wait, now, after)
  claim if after is :waiting(again) { starts_with(again.from, same) }
}

// Whether the train has yet to reach the end of this leg, or stands there and leaves after this
// minute.
pub spec fn can_get_off(hops: [Hop], leg: Leg, now: Int) -> Bool {
  arrival(leg) > now or is_yet_to_leave(hops, leg.train(), leg.hop.to, now)
}

// When someone who's free to get off at the end of this leg can be at their goal. That's no sooner
// than the next minute.
pub spec fn arrival_from_stop(routes: Planner, goal: Town, leg: Leg, now: Int) -> Int? {
  time = max(arrival(leg), now + 1)
  if leg.hop.to == goal { return time }
  routes.earliest(leg.hop.to, leg.hop.to_platform, time, goal)
}

// Whether no stop where a train is standing, or has yet to call, gets its riders to their goal
// before this.
pub spec fn no_stop_is_quicker(
  routes: Planner,
  goal: Town,
  train: Train,
  now: Int,
  planned: Int?,
) -> Bool {
  every hop in routes.hops {
    leg = Leg { hop, hour: train.hour }
    if hop.service == train.service
        and can_get_off(routes.hops, leg, now)
        and arrival_from_stop(routes, goal, leg, now) is some(could) {
      planned is some(arrives) and arrives <= could
    }
  }
}

pub spec fn misses_no_stop(
  routes: Planner,
  goal: Town,
  place: Place,
  until: Int,
  now: Int,
) -> Bool {
  train = place.train() else return true
  no_stop_is_quicker(routes, goal, train, now, planned_arrival(routes, goal, place, until))
}

// Whether a rider who was heading for the end of `current` now plans well. They only head for
// another stop if they can get off there, and it's quicker. But if their train has gone past that
// end, they stay aboard unless being set down there is quicker.
pub spec fn picks_stop(routes: Planner, goal: Town, current: Leg, now: Int, picked: Leg) -> Bool {
  (before, after) =
    (arrival_from_stop(routes, goal, current, now), arrival_from_stop(routes, goal, picked, now))
  is_passed = not can_get_off(routes.hops, current, now)
  if picked == current {
    return if is_passed and before is some(arrives) {
      no_stop_is_quicker(routes, goal, current.train(), now, arrives + 1)
    }
  }

  picked.train() == current.train()
    and can_get_off(routes.hops, picked, now)
    and after is some(sooner)
    and if before is some(arrives) { sooner < arrives or (is_passed and sooner == arrives) }
}

// Whether a rider who was on the `shifted` leg, and meant to get off at `own_stop`, is now heading
// for the end of `leg`. Their train carries them as far as it has got, but not beyond that stop.
pub spec fn is_carried_to(hops: [Hop], shifted: Leg, own_stop: Town, now: Int, leg: Leg) -> Bool {
  if leg == shifted and can_get_off(hops, leg, now) { return true }
  arrival(shifted) <= now
    and leg.train() == shifted.train()
    and (leg.hop.to == own_stop
      or (arrival(leg) > now and any hop in hops {
        hop.service == leg.hop.service
          and hop.to == own_stop
          and arrival(Leg { hop, hour: leg.hour }) >= arrival(leg)
      }))
}

// A rider who was heading for the end of `current` stays on their train, and picks a stop again.
pub spec fn rides_again(
  routes: Planner,
  goal: Town,
  current: Leg,
  fallback: Town,
  now: Int,
  after: Place,
) -> Bool {
  after is :riding(picked, moved)
    and picks_stop(routes, goal, current, now, picked)
    and moved == fallback_by_rule(routes.hops, goal, picked, fallback, now)
}

// The same, from wherever their train has carried them. If it has yet to start, they're put back.
pub spec fn slides_with_train(
  routes: Planner,
  goal: Town,
  leg: Leg,
  own_stop: Town,
  last_stop: Town,
  now: Int,
  after: Place,
) -> Bool {
  any hop in routes.hops {
    hop.service == leg.hop.service
      and is_same_track(hop, leg.hop)
      and if not is_under_way(routes.hops, hop.service, leg.hour, now) {
        platform = routes.find_platform(last_stop, hop.from_platform)
        plans_from(routes, goal, last_stop, platform, now + 1, after)
      } else {
        any current: Leg {
          is_carried_to(routes.hops, Leg { hop, hour: leg.hour }, own_stop, now, current)
            and rides_again(routes, goal, current, last_stop, now, after)
        }
      }
  }
}
