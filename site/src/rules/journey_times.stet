// How long journeys take, which the map shows, the score averages and Best shift lowers.
import ./demand { Errand, people_per_errand }
import ./network { Network }
import ./planner { Planner }
import ./region { Town }
import ./timetable { Position }

// A journey's time runs from when someone is ready to leave until they arrive.
pub fn journey_minutes(routes: Planner, from: Town, to: Town, time: Int) -> Int? {
  claim match routes.earliest(from, none, time, to) {
    some(arrives) => result == arrives - time and arrives > time
    none => result is none
  }

  choice = try routes.choose(Position { town: from, time }, to)
  choice.arrives - time
}

// The time that an errand takes one passenger, there and back.
pub spec fn errand_minutes(routes: Planner, errand: Errand) -> Int {
  there = routes.earliest(errand.home, none, errand.minute, errand.away) else errand.minute
  back = routes.earliest(errand.away, none, errand.minute, errand.home) else errand.minute
  there + back - 2 * errand.minute
}

// The total planned journey time of every passenger, there and back. Someone who has no way to get
// there plans no journey.
pub fn total_minutes(lines: Network, errands: [Errand]) -> Int {
  claim if Planner(timetable.hops(lines)) returns planner {
    result == errands.sum(errand => errand_minutes(planner, errand)) * people_per_errand
  }

  routes = Planner(timetable.hops(lines))
  var total = 0
  for done, errand in errands {
    invariant total == errands[..done].sum(it => errand_minutes(routes, it))

    total += journey_minutes(routes, errand.home, errand.away, errand.minute) else 0
    total += journey_minutes(routes, errand.away, errand.home, errand.minute) else 0
  }

  total * people_per_errand
}
