// Sums up everyone's plans: how long they take, and where they change trains.
import ./demand { Errand, people_per_errand }
import ./journey { final_arrival }
import ./journey_times { errand_minutes }
import ./network { Network }
import ./planner { Planner }
import ./region { Town }
import ./timetable { Leg, Position, Way }

// A change counts as quick if the next train leaves within this long of the first one's arrival.
pub const quick_minutes = 10

pub data Change { town: Town, from: Way, to: Way, minutes: Int }

pub fn Change.is_quick(self) -> Bool { @minutes <= quick_minutes }

// `changes` has the number of people who make each one. `stranded` counts those with no way to go.
pub data Survey {
  journeys: Int = 0,
  total_minutes: Int = 0,
  stranded: Int = 0,
  changes: Map<Change, Int> = Map(),
}

pub fn Survey.new(lines: Network, errands: [Errand]) -> Survey {
  // The total that's shown is the one that advice lowers.
  claim result.total_minutes == journey_times.total_minutes(lines, errands)

  routes = Planner(timetable.hops(lines))
  var survey = Survey {}
  for done, errand in errands {
    invariant survey.total_minutes
      == errands[..done].sum(it => errand_minutes(routes, it)) * people_per_errand

    there = routes.plan(Position { town: errand.home, time: errand.minute }, errand.away)
    back = routes.plan(Position { town: errand.away, time: errand.minute }, errand.home)
    if there is some(legs) {
      survey.add(errand.minute, legs)
    } else {
      survey.stranded += people_per_errand
    }

    if back is some(legs) { survey.add(errand.minute, legs) }
  }

  survey
}

fn Survey.add(edit self, sets_out: Int, legs: [Leg]) {
  proved require legs.size > 0
  claim @total_minutes == old @total_minutes + (final_arrival(legs) - sets_out) * people_per_errand

  @journeys += people_per_errand
  @total_minutes += (legs[legs.size - 1].arrives() - sets_out) * people_per_errand
  for i in 1..legs.size {
    (leg, next) = (legs[i - 1], legs[i])
    if leg.train() == next.train() { continue }
    change = Change {
      town: leg.hop.to,
      from: leg.hop.service.way(),
      to: next.hop.service.way(),
      minutes: next.departs() - leg.arrives(),
    }

    @changes.get_or_insert(change, 0) += people_per_errand
  }
}

pub fn Survey.average_journey(self) -> F64? { average(@total_minutes, @journeys) }

pub fn Survey.average_change(self) -> F64? { @mean_of_changes(change => change.minutes) }

pub fn Survey.percent_quick(self) -> F64? {
  @mean_of_changes(change => if change.is_quick() { 100 } else { 0 })
}

// The changes at a station that take the most of people's time, and how many people make each.
pub fn Survey.costliest_changes(self, town: Town, most: Size) -> List<(Change, Int)> {
  var found =
    @changes.map((change, people) => (change, people)).filter(((change, _)) => change.town == town)
  found.sort_by(((change, people)) => -change.minutes * people)
  found.truncate(most)
  found
}

fn Survey.mean_of_changes(self, score: fn(Change) -> Int) -> F64? {
  average(@changes.map((change, people) => score(change) * people).sum(), @changes.values().sum())
}

pub fn average(total: Int, count: Int) -> F64? {
  if count == 0 { none } else { F64(total) / F64(count) }
}
