// What one passenger does next, as time passes or when the timetable changes.
import ./exits { Exits, are_best }
import ./journey { arrival }
import ./last_stops { move_fallback }
import ./ledger { Place, Wait }
import ./network { Minute }
import ./planner { Planner }
import ./plans {
  follows_plan, is_carried_to, is_one_move, misses_no_stop, rides_again, planned_arrival,
  plans_after_walk, plans_from, slides_with_train,
}
import ./region { Town }
import ./schedule { is_under_way, is_yet_to_leave }
import ./timetable { Hop, Leg, Position, entrance_minutes, walking_minutes }

// The journey that a passenger is on, or will make next. They're ready to leave at `sets_out`.
pub data Trip { origin: Town, goal: Town, sets_out: Int } where origin != goal

pub spec fn is_way_back(out: Trip, back: Trip, arrived: Int) -> Bool {
  back.origin == out.goal
    and back.goal == out.origin
    and back.sets_out > arrived
    and back.sets_out.floor_mod(60) == out.sets_out.floor_mod(60)
}

// Where a passenger is, and when they next do something.
pub data Stay { place: Place, until: Int }

pub fn next_time_at(minute: Minute, after: Int) -> Int {
  claim after < result <= after + 60 and result.floor_mod(60) == minute

  after + 60 - (after - minute).floor_mod(60)
}

// What someone does when their time in this place is up. If they've arrived, their trip turns
// round.
pub fn move_on(routes: Planner, passenger: Size, edit trip: Trip, place: Place, time: Int) -> Stay {
  proved require follows_plan(routes, trip.goal, place, time, time)
  claim follows_plan(routes, trip.goal, result.place, result.until, time)
  claim is_one_move(place, time, result.place)

  // They arrive in the very minute that they planned, and until then that plan doesn't change.
  spec planned = planned_arrival(routes, old trip.goal, place, time)
  claim if planned == time {
    result.place == :in_town(old trip.goal)
      and is_way_back(old trip, trip, time)
      and result.until == trip.sets_out
  } else {
    trip == old trip and planned_arrival(routes, trip.goal, result.place, result.until) == planned
  }

  // A rider only goes into town if they've arrived, or have no way on.
  claim if place is :riding(_, _) and result.place is :in_town(_) {
    planned == time or planned is none
  }

  // They stay aboard for just the legs that `planned_stop` supposes.
  claim if place is :riding(leg, _) {
    match onward_leg(routes, old trip.goal, leg, time) {
      some(next) => result.place is :riding(ridden, _) and ridden == next
      none => result.place is not :riding(_, _)
    }
  }

  // Time passes within two moves, so nobody can hold up the clock.
  claim result.until > time
    or (result.until == time and place is :riding(_, _) and result.place is :waiting(_))

  match place {
    :in_town(town) => set_out(routes, passenger, trip.goal, Position { town, time })
    :waiting(wait) => ride(wait.leg)
    :riding(leg, _) if leg.hop.to == trip.goal => finish(passenger, edit trip, time)
    :riding(leg, fallback) => reach_stop(routes, trip.goal, leg, fallback, time)
  }
}

spec fn keeps_plan(routes: Planner, goal: Town, place: Place, time: Int, next: Stay) -> Bool {
  is_one_move(place, time, next.place)
    and follows_plan(routes, goal, next.place, next.until, time)
    and planned_arrival(routes, goal, next.place, next.until)
      == planned_arrival(routes, goal, place, time)
}

// People stay in town until their train is nearly due, so a station's crowd is mostly changing.
fn set_out(routes: Planner, passenger: Size, goal: Town, at: Position) -> Stay {
  proved require at.town != goal and at.platform is none
  claim keeps_plan(routes, goal, :in_town(at.town), at.time, result) and result.until > at.time

  leg = routes.choose(at, goal)?.leg else return in_town(at.town, at.time + 60)
  minutes_to_spare = passenger % 3
  leaves_town = leg.departs() - entrance_minutes - minutes_to_spare
  if leaves_town <= at.time { return wait_for(leg, at) }
  proof planner.leaving_later_loses_nothing(routes, goal, leg, at.time, leaves_town)
  in_town(at.town, leaves_town)
}

fn reach_stop(routes: Planner, goal: Town, leg: Leg, fallback: Town, time: Int) -> Stay {
  proved require leg.hop.to != goal
    and follows_plan(routes, goal, :riding(leg, fallback), time, time)
  claim keeps_plan(routes, goal, :riding(leg, fallback), time, result)
  claim result.until > time or (result.until == time and result.place is :waiting(_))

  proof planner.waiting_opens_no_way(routes, leg.hop.to, leg.hop.to_platform, goal, time, time + 1)
  at = Position { ..leg.end(), time }
  next = routes.choose(at, goal)?.leg else return send_into_town(at.town, time)
  if next.train() == leg.train() { ride(next) } else { wait_for(next, at) }
}

fn finish(passenger: Size, edit trip: Trip, time: Int) -> Stay {
  shortest_stay = 10 + passenger % 37
  sets_out = next_time_at(trip.sets_out.floor_mod(60), time + shortest_stay)
  trip = Trip { origin: trip.goal, goal: trip.origin, sets_out }
  in_town(trip.origin, sets_out)
}

fn in_town(town: Town, until: Int) -> Stay { Stay { place: :in_town(town), until } }

fn wait_for(leg: Leg, from: Position) -> Stay {
  Stay { place: :waiting(Wait { leg, from }), until: leg.departs() }
}

fn ride(leg: Leg) -> Stay {
  Stay { place: :riding(leg, leg.hop.from), until: leg.arrives() }
}

// They look for a train again in the next minute, and stay in town for as long as there's none.
pub fn send_into_town(town: Town, now: Int) -> Stay { in_town(town, now + 1) }

// ## Where a rider means to get off

// The leg that a rider's plan has them stay aboard for, if they're at the end of this one.
fn onward_leg(routes: Planner, goal: Town, leg: Leg, time: Int) -> Leg? {
  if leg.hop.to == goal { return none }
  next = try routes.choose(Position { ..leg.end(), time }, goal)?.leg
  if next.train() == leg.train() { next } else { none }
}

// Where a rider's plan has them leave their train, if they next choose at `until`.
pub fn planned_stop(routes: Planner, goal: Town, leg: Leg, until: Int) -> Town {
  proved require until >= arrival(leg)
  claim if not is_yet_to_leave(routes.hops, leg.train(), leg.hop.to, until - 1) {
    result == leg.hop.to
  }

  claim terminates
  decreases (planned_arrival(routes, goal, :riding(leg, goal), until) else until) - until

  next = onward_leg(routes, goal, leg, until) else return leg.hop.to
  planned_stop(routes, goal, next, next.arrives())
}

// ## When the timetable changes

// Whether someone who has just planned again follows that plan, and has nothing overdue.
spec fn is_up_to_date(routes: Planner, goal: Town, stay: Stay, now: Int) -> Bool {
  follows_plan(routes, goal, stay.place, stay.until, now)
    and misses_no_stop(routes, goal, stay.place, stay.until, now)
    and if stay.place is :in_town(_) { stay.until == now + 1 } else { stay.until > now }
}

pub fn wait_again(routes: Planner, goal: Town, wait: Wait, now: Int) -> Stay {
  proved require wait.from.town != goal
  claim plans_after_walk(routes, goal, wait, now, result.place)
  claim is_up_to_date(routes, goal, result, now)

  at = next_turning_point(wait, now)
  platform = at.platform.map(it => routes.find_platform(at.town, it))
  choose_again(routes, goal, Position { ..at, platform }, now)
}

// Someone who has begun a walk finishes it before they can make for another platform.
fn next_turning_point(wait: Wait, now: Int) -> Position {
  if wait.from.time > now { return wait.from }
  platform = wait.leg.hop.from_platform
  ready = wait.from.time + walking_minutes(wait.from.platform, platform)
  Position { town: wait.from.town, platform, time: max(ready, now + 1) }
}

fn choose_again(routes: Planner, goal: Town, at: Position, now: Int) -> Stay {
  proved require at.town != goal and at.time > now
  claim plans_from(routes, goal, at.town, at.platform, at.time, result.place)
  claim is_up_to_date(routes, goal, result, now)

  leg = routes.choose(at, goal)?.leg else return send_into_town(at.town, now)
  wait_for(leg, at)
}

// A shift slides a train along its line with its riders, and their last stop becomes their
// fallback. If the train now has yet to start, they're put back there.
pub fn move_with_train(
  routes: Planner,
  edit known: Exits,
  goal: Town,
  before: Leg,
  own_stop: Town,
  last_stop: Town,
  now: Int,
) -> Stay {
  proved require last_stop != goal and are_best(routes, now, known)
  claim slides_with_train(routes, goal, before, own_stop, last_stop, now, result.place)
  claim terminates
  claim is_up_to_date(routes, goal, result, now) and are_best(routes, now, known)
  claim if before.train().has_started(routes.hops, now) {
    result.place.train() == before.train()
  } else {
    result.place is not :riding(_, _)
  }

  shifted = before.shifted_to(routes.hops) else panic("a shift changed the line's stops")
  if not shifted.train().has_started(routes.hops, now) {
    platform = routes.find_platform(last_stop, shifted.hop.from_platform)
    return choose_again(routes, goal, Position { town: last_stop, platform, time: now + 1 }, now)
  }

  leg = carry_on(routes.hops, shifted, own_stop, now)
  ride_again(routes, edit known, goal, leg, last_stop, now)
}

// A train that slides forward carries its riders past the stops that they'd have sat through.
fn carry_on(hops: [Hop], shifted: Leg, own_stop: Town, now: Int) -> Leg {
  proved require hops.has(shifted.hop)
  claim hops.has(result.hop) and is_carried_to(hops, shifted, own_stop, now, result)

  if shifted.arrives() > now { return shifted }
  last = shifted.train().leg_to(hops, own_stop) else panic("a shift changed the line's stops")
  if last.arrives() <= now { return last }
  shifted.train().leg_at(hops, now) else panic("a train finished before one of its stops")
}

// A rider plans again from where their train is. They stay on it at least until the next minute.
pub fn ride_again(
  routes: Planner,
  edit known: Exits,
  goal: Town,
  current: Leg,
  fallback: Town,
  now: Int,
) -> Stay {
  proved require fallback != goal and are_best(routes, now, known)
  proved require routes.hops.has(current.hop)
    and is_under_way(routes.hops, current.hop.service, current.hour, now)
  claim rides_again(routes, goal, current, fallback, now, result.place)
  claim is_up_to_date(routes, goal, result, now) and are_best(routes, now, known)

  leg = exits.pick(routes, edit known, goal, current, now)
  place = Place.riding(leg, move_fallback(routes, goal, leg, fallback, now))
  Stay { place, until: max(leg.arrives(), now + 1) }
}
