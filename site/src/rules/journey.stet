// What a journey is. The planner's claims are stated in these terms, which know nothing of how
// it searches.
import ./region { Town }
import ./timetable { Hop, Leg, Position, walking_minutes }

pub spec fn departure(leg: Leg) -> Int { leg.hour * 60 + leg.hop.departs }

pub spec fn arrival(leg: Leg) -> Int { departure(leg) + leg.hop.minutes }

pub spec fn starts_with(start: Position, leg: Leg) -> Bool {
  start.town == leg.hop.from
    and start.time + walking_minutes(start.platform, leg.hop.from_platform) <= departure(leg)
}

// Whether someone who rides one leg has time to walk to the platform of the next.
pub spec fn connects(leg: Leg, next: Leg) -> Bool {
  leg.hop.to == next.hop.from
    and arrival(leg) + walking_minutes(leg.hop.to_platform, next.hop.from_platform)
      <= departure(next)
}

// Whether these legs are all in the timetable, and can be ridden one after another.
pub spec fn is_chain(hops: [Hop], legs: [Leg]) -> Bool {
  (every i in 0..legs.size { hops.has(legs[i].hop) })
    and (every i in 1..legs.size { connects(legs[i - 1], legs[i]) })
}

pub spec fn is_journey(hops: [Hop], start: Position, legs: [Leg], goal: Town) -> Bool {
  legs.size > 0
    and is_chain(hops, legs)
    and starts_with(start, legs[0])
    and legs[legs.size - 1].hop.to == goal
}

pub spec fn final_arrival(legs: [Leg]) -> Int {
  require legs.size > 0

  arrival(legs[legs.size - 1])
}
