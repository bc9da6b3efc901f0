// What one passenger does next, as time passes or when the timetable changes.
import ./journey { arrival }
import ./ledger { Place, Wait }
import ./network { Minute }
import ./planner { Planner }
import ./plans {
  follows_plan, is_one_move, planned_arrival, plans_after_walk, plans_from, slides_with_train,
}
import ./region { Town }
import ./timetable { Leg, Position, entrance_minutes, walking_minutes }

// The journey that a passenger is on, or will make next. They're ready to leave at `sets_out`.
pub data Trip { origin: Town, goal: Town, sets_out: Int } where origin != goal

pub spec fn is_way_back(out: Trip, back: Trip, arrived: Int) -> Bool {
  back.origin == out.goal
    and back.goal == out.origin
    and back.sets_out > arrived
    and back.sets_out.floor_mod(60) == out.sets_out.floor_mod(60)
}

// Where a passenger is, and when they next do something.
pub data Stay { place: Place, until: Int }

pub fn next_time_at(minute: Minute, after: Int) -> Int {
  claim after < result <= after + 60 and result.floor_mod(60) == minute

  after + 60 - (after - minute).floor_mod(60)
}

// What someone does when their time in this place is up. If they've arrived, their trip turns
// round.
pub fn move_on(routes: Planner, passenger: Size, edit trip: Trip, place: Place, time: Int) -> Stay {
  proved require follows_plan(routes, trip.goal, place, time, time)
  claim follows_plan(routes, trip.goal, result.place, result.until, time)
  claim is_one_move(place, time, result.place)

  // They arrive in the very minute that they planned, and until then that plan doesn't change.
  spec planned = planned_arrival(routes, old trip.goal, place, time)
  claim if planned == time {
    result.place == :in_town(old trip.goal)
      and is_way_back(old trip, trip, time)
      and result.until == trip.sets_out
  } else {
    trip == old trip and planned_arrival(routes, trip.goal, result.place, result.until) == planned
  }

  // A rider only goes into town if they've arrived, or have no way on.
  claim if place is :riding(_) and result.place is :in_town(_) {
    planned == time or planned is none
  }

  // Time passes within two moves, so nobody can hold up the clock.
  claim result.until > time
    or (result.until == time and place is :riding(_) and result.place is :waiting(_))

  match place {
    :in_town(town) => set_out(routes, passenger, trip.goal, Position { town, time })
    :waiting(wait) => ride(wait.leg)
    :riding(leg) if leg.hop.to == trip.goal => finish(passenger, edit trip, time)
    :riding(leg) => reach_stop(routes, trip.goal, leg, time)
  }
}

spec fn keeps_plan(routes: Planner, goal: Town, place: Place, time: Int, next: Stay) -> Bool {
  is_one_move(place, time, next.place)
    and follows_plan(routes, goal, next.place, next.until, time)
    and planned_arrival(routes, goal, next.place, next.until)
      == planned_arrival(routes, goal, place, time)
}

// People stay in town until their train is nearly due, so a station's crowd is mostly changing.
fn set_out(routes: Planner, passenger: Size, goal: Town, at: Position) -> Stay {
  proved require at.town != goal and at.platform is none
  claim keeps_plan(routes, goal, :in_town(at.town), at.time, result) and result.until > at.time

  leg = routes.choose(at, goal)?.leg else return in_town(at.town, at.time + 60)
  minutes_to_spare = passenger % 3
  leaves_town = leg.departs() - entrance_minutes - minutes_to_spare
  if leaves_town <= at.time { return wait_for(leg, at) }
  proof planner.leaving_later_loses_nothing(routes, goal, leg, at.time, leaves_town)
  in_town(at.town, leaves_town)
}

fn reach_stop(routes: Planner, goal: Town, leg: Leg, time: Int) -> Stay {
  proved require leg.hop.to != goal and follows_plan(routes, goal, :riding(leg), time, time)
  claim keeps_plan(routes, goal, :riding(leg), time, result)
  claim result.until > time or (result.until == time and result.place is :waiting(_))

  proof planner.waiting_opens_no_way(routes, leg.hop.to, leg.hop.to_platform, goal, time, time + 1)
  at = Position { ..leg.end(), time }
  next = routes.choose(at, goal)?.leg else return strand(at.town, time)
  if next.train() == leg.train() { ride(next) } else { wait_for(next, at) }
}

fn finish(passenger: Size, edit trip: Trip, time: Int) -> Stay {
  shortest_stay = 10 + passenger % 37
  sets_out = next_time_at(trip.sets_out.floor_mod(60), time + shortest_stay)
  trip = Trip { origin: trip.goal, goal: trip.origin, sets_out }
  in_town(trip.origin, sets_out)
}

fn in_town(town: Town, until: Int) -> Stay { Stay { place: :in_town(town), until } }

fn wait_for(leg: Leg, from: Position) -> Stay {
  Stay { place: :waiting(Wait { leg, from }), until: leg.departs() }
}

fn ride(leg: Leg) -> Stay { Stay { place: :riding(leg), until: leg.arrives() } }

// Someone who has no way on goes into town until there is one.
pub fn strand(town: Town, now: Int) -> Stay { in_town(town, now + 1) }

// ## When the timetable changes

// Someone who's sent into town looks for a train again in the next minute.
spec fn is_up_to_date(routes: Planner, goal: Town, stay: Stay, now: Int) -> Bool {
  follows_plan(routes, goal, stay.place, stay.until, now)
    and if stay.place is :in_town(_) { stay.until == now + 1 } else { stay.until > now }
}

pub fn wait_again(routes: Planner, goal: Town, wait: Wait, now: Int) -> Stay {
  proved require wait.from.town != goal
  claim plans_after_walk(routes, goal, wait, now, result.place)
  claim is_up_to_date(routes, goal, result, now)

  at = next_turning_point(wait, now)
  platform = at.platform.map(it => routes.find_platform(at.town, it))
  choose_again(routes, goal, Position { ..at, platform }, now)
}

// Someone who has begun a walk finishes it before they can make for another platform.
fn next_turning_point(wait: Wait, now: Int) -> Position {
  if wait.from.time > now { return wait.from }
  platform = wait.leg.hop.from_platform
  ready = wait.from.time + walking_minutes(wait.from.platform, platform)
  Position { town: wait.from.town, platform, time: max(ready, now + 1) }
}

fn choose_again(routes: Planner, goal: Town, at: Position, now: Int) -> Stay {
  proved require at.town != goal and at.time > now
  claim plans_from(routes, goal, at.town, at.platform, at.time, result.place)
  claim is_up_to_date(routes, goal, result, now)

  leg = routes.choose(at, goal)?.leg else return strand(at.town, now)
  wait_for(leg, at)
}

// A shift slides a train along its line with its riders, but never carries them past their stop.
// If the train now has yet to start, they're put back at the last one.
pub fn move_with_train(routes: Planner, goal: Town, before: Leg, now: Int) -> Stay {
  proved require before.hop.from != goal
  claim slides_with_train(routes, goal, before, now, result.place)
  claim terminates
  claim is_up_to_date(routes, goal, result, now)
  claim if before.train().has_started(routes.hops, now) {
    result.place.train() == before.train()
  } else {
    result.place is not :riding(_)
  }

  var leg = before.shifted_to(routes.hops) else panic("a shift changed the line's stops")
  if not leg.train().has_started(routes.hops, now) {
    at = Position { town: leg.hop.from, platform: leg.hop.from_platform, time: now + 1 }
    return choose_again(routes, goal, at, now)
  }

  while leg.arrives() <= now and leg.hop.to != goal {
    decreases now - arrival(leg)

    next = routes.choose(leg.end(), goal)?.leg else break
    if next.train() != leg.train() { break }
    leg = next
  }

  Stay { place: :riding(leg), until: max(leg.arrives(), now + 1) }
}
