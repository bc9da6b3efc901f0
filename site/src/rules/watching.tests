// Helpers for the tests that follow passengers: in traffic.tests, replanning.tests, exits.tests and
// last_stops.tests.
import ../ui/format { time_of_day }
import ./demand { Errand }
import ./ledger { Place }
import ./network { Livery, Minute, Network }
import ./opening
import ./planner { Planner }
import ./region { Town }
import ./timetable { Leg, Service, Train }
import ./traffic { Traffic }

// ## Trains

pub fn outward(livery: Livery, hour: Int) -> Train {
  Train { service: Service { livery, direction: :outward }, hour }
}

pub fn back(livery: Livery, hour: Int) -> Train {
  Train { service: Service { livery, direction: :back }, hour }
}

pub fn added(train: Train) -> Train {
  Train { ..train, service: Service { ..train.service, series: :added } }
}

pub fn legs_of(routes: Planner, train: Train) -> List<Leg> {
  routes.hops.filter(hop => hop.service == train.service).map(hop => Leg { hop, hour: train.hour })
}

// ## Changes to the lines

pub fn without(lines: Network, livery: Livery) -> Network {
  var fewer = lines
  fewer.remove(livery)
  fewer
}

// Some minutes pass, or none, and then one of the dials is turned.
pub data Turn { minutes: Minute?, line: u8, shift: Minute }

pub fn Turn.applied_to(self, lines: Network) -> Network {
  lines.with_shift(lines.lines[@line % lines.lines.size].livery, @shift)
}

// ## Passengers

pub fn town_of(place: Place) -> Town {
  match place {
    :in_town(town) => town
    :waiting(wait) => wait.from.town
    :riding(leg, _) => leg.hop.from
  }
}

pub fn riders(traffic: Traffic, train: Train, goal: Town) -> List<Int> {
  List
    .filled_by(traffic.trips.size, passenger => passenger)
    .filter(i => traffic.ledger.places[i].train() == train and traffic.trips[i].goal == goal)
}

// Each time that some people get on or off a train, until they arrive. They must keep together.
pub fn diary(start: Traffic, party: [Int]) -> List<Text> {
  var traffic = start, entries = List<Text>()
  (first, trip) = (party[0], start.trips[party[0]])
  while traffic.trips[first] == trip {
    before = copy traffic.ledger.places[first]
    traffic.run_until(traffic.now + 1)
    (after, time) = (traffic.ledger.places[first], time_of_day(traffic.now))
    expect party.all(other => traffic.ledger.places[other] == after)
    if before.train() == after.train() { continue }
    entries.push(match after {
      :riding(leg, _) => "{time} on {leg.hop.service.livery.title}"
      :waiting(wait) => "{time} off at {wait.from.town.title}"
      :in_town(town) => "{time} in {town.title}"
    })
  }

  entries
}

// ## Traffic to start from

// The page's clock starts at 07:50, when the trains have been running for four hours.
pub fn opening_traffic(hour: Int, minute: Minute, lines: Network = opening.lines()) -> Traffic {
  var traffic = Traffic(lines, demand.errands(), 3 * 60 + 50)
  traffic.run_until(hour * 60 + minute)
  traffic
}

// Red leaves Hollin at :00, stands at Averne from :13 to :17 and at Juniper from :30 to :31, and
// reaches Eskby at :44. Blue and Gold both go on to Nettle, in 24 and 12 minutes.
pub fn two_ways_to_nettle(blue: Minute, gold: Minute) -> Network {
  var lines = Network()
  lines.add([:hollin, :averne, :juniper, :eskby], 0)
  lines.add([:averne, :nettle], blue)
  lines.add([:eskby, :nettle], gold)
  lines
}

// Four people take the 01:00 from Hollin.
pub fn bound_for_nettle(lines: Network, time: Int) -> Traffic {
  var traffic = Traffic(lines, [Errand { home: :hollin, away: :nettle, minute: 27 }], 0)
  traffic.run_until(time)
  traffic
}

// They got on at Juniper at 01:31, and Red has now slid back to just before Averne.
pub fn slid_back_from_juniper() -> Traffic {
  errand = Errand { home: :juniper, away: :nettle, minute: 27 }
  var traffic = Traffic(two_ways_to_nettle(40, 50), [errand], 60)
  traffic.run_until(92)
  traffic.adopt(traffic.lines.with_shift(:red, 25))
  traffic
}
