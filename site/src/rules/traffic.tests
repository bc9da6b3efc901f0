// Everyone travels as they planned, while the clock runs.
import ./network { Minute }
import ./samples { Scale, across_averne, two_lines }
import ./timetable { Position, entrance_minutes }
import ./watching { outward }

test "a passenger leaves home late, rides, waits, rides again and arrives" {
  var traffic = Traffic(two_lines(), across_averne, 0)
  traffic.run_until(56)
  expect traffic.ledger.places[0] == :in_town(:hollin)
  traffic.run_until(57)
  expect traffic.ledger.places[0] is :waiting(first)
    and first.from == Position { town: :hollin, time: 57 }
  traffic.run_until(60)
  expect traffic.ledger.places[0].train() == outward(:red, 1)
  expect traffic.ledger.tally(outward(:red, 1)) == Tally { boarded: 4, alighted: 0 }
  traffic.run_until(99)
  expect traffic.ledger.places[0] is :waiting(change) and change.from.time == 73
  expect traffic.ledger.tally(outward(:red, 1)) == Tally { boarded: 4, alighted: 4 }
  traffic.run_until(112)
  expect traffic.ledger.places[0].train() == outward(:blue, 1)
  traffic.run_until(113)
  expect traffic.ledger.places[0] == :in_town(:juniper)
  expect traffic.trips[0] == Trip { origin: :juniper, goal: :hollin, sets_out: 147 }
}

test "someone who's stranded on the way goes on from there once there's a line" {
  var traffic = Traffic(two_lines(), across_averne, 0), one_line = two_lines()
  one_line.remove(:blue)
  traffic.run_until(65)
  traffic.adopt(one_line)
  traffic.run_until(156)
  expect traffic.ledger.places[0] == :in_town(:averne)
  traffic.adopt(two_lines())
  traffic.run_until(173)
  expect traffic.ledger.places[0] == :in_town(:juniper)
}

test "whichever line is switched, nobody gets off a train to wait for the one behind it" (
  seed: u32,
  line: u8,
) {
  scale = each(Scale.all)
  lines = samples.random_network(scale, seed)
  livery = lines.lines[line % lines.lines.size].livery
  var traffic = Traffic(lines.with_frequency(livery, :hourly), samples.errands(scale), 0)
  traffic.run_until(180)
  traffic.adopt(lines.with_frequency(livery, :half_hourly))
  for _ in 0..90 {
    before = copy traffic.ledger.places
    traffic.run_until(traffic.now + 1)
    for passenger, place in traffic.ledger.places {
      if before[passenger].train() is some(train) and place is :waiting(wait) {
        expect wait.leg.hop.service.way() != train.service.way()
      }
    }
  }
}

// ## Against each passenger's itinerary

// The trains that someone should take, from where they next have a choice. Until then they stay in
// their `first_place`. There are no legs if that ride ends at their goal, or if there's no way on.
data Itinerary { trip: Trip, first_place: Place, start: Position, legs: List<Leg> }

fn Itinerary.new(traffic: Traffic, passenger: Size, routes: Planner) -> Itinerary {
  (trip, place) = (traffic.trips[passenger], traffic.ledger.places[passenger])
  start = match place {
    :in_town(town) => Position { town, time: max(trip.sets_out, traffic.now + 1) }
    :waiting(wait) => wait.from
    :riding(leg, _) => Position { ..leg.end(), time: max(leg.arrives(), traffic.now + 1) }
  }

  legs = if start.town == trip.goal { none } else { routes.plan(start, trip.goal) }
  Itinerary { trip, first_place: place, start, legs: legs else [] }
}

fn Itinerary.arrives(self) -> Int? {
  if @start.town == @trip.goal { @start.time } else { @legs.last().map(leg => leg.arrives()) }
}

fn Itinerary.allows(self, place: Place, time: Int) -> Bool {
  if time < @start.time { return place == @first_place }
  next = @legs.find_where(leg => time < leg.arrives())
    else return place == :in_town(@legs.last()?.hop.to else @start.town)
  leg = @legs[next]
  last_train = if next == 0 { @first_place.train() } else { some(@legs[next - 1].train()) }
  if leg.departs() <= time or leg.train() == last_train {
    return place is :riding(ridden, _) and ridden == leg
  }

  if place is :waiting(wait) { return wait.leg == leg }
  is_yet_to_leave = next == 0 and time + entrance_minutes < leg.departs()
  is_yet_to_leave and place == @first_place == :in_town(@start.town)
}

// Follows everyone a minute at a time, including those who are already on their way. The plans come
// from these lines, and not from the timetable that the traffic holds.
fn expect_journeys_as_planned(edit traffic: Traffic, lines: Network, minutes: Int) {
  routes = Planner(timetable.hops(lines))
  var plans = List.filled_by(traffic.trips.size, passenger => Itinerary(traffic, passenger, routes))
  for _ in 0..minutes {
    traffic.run_until(traffic.now + 1)
    for passenger, edit plan in plans {
      has_arrived = traffic.trips[passenger] != plan.trip
      expect has_arrived == (plan.arrives() == traffic.now)
      expect plan.allows(traffic.ledger.places[passenger], traffic.now)
      if has_arrived { plan = Itinerary(traffic, passenger, routes) }
    }
  }
}

test "everyone takes the trains that they planned, and arrives in the very minute" (seed: u32) {
  scale = each(Scale.all)
  lines = samples.random_network(scale, seed)
  var traffic = Traffic(lines, samples.errands(scale), 0)
  expect_journeys_as_planned(edit traffic, lines, 300)
}

type Edit =
  | pass(minutes: Minute)
  | shift(network.Livery, Minute)
  | switch(network.Livery, network.Frequency)
  | close(network.Livery)
  | redraw(seed: u32)

test "whatever the user does, trains stay counted and journeys go as planned" (
  seed: u32,
  edits: [Edit; 8],
) {
  set_time_limit(5m)
  scale = each(Scale.all)
  var lines = samples.random_network(scale, seed)
  var traffic = Traffic(lines, samples.errands(scale), 0)
  traffic.run_until(150)
  for step in edits {
    match step {
      :pass(minutes) => {
        // A slow frame skips minutes, which mustn't change what anyone does.
        var at_once = copy traffic
        at_once.run_until(traffic.now + minutes)
        expect_journeys_as_planned(edit traffic, lines, minutes)
        expect at_once == traffic
      }
      :shift(livery, shift) => lines = lines.with_shift(livery, shift)
      :switch(livery, frequency) => lines = lines.with_frequency(livery, frequency)
      :close(livery) => lines.remove(livery)
      :redraw(other) => lines = samples.random_network(scale, other)
    }

    traffic.adopt(lines)
    expect traffic.due.all(time => time > traffic.now)
    for place in traffic.ledger.places {
      :riding(leg, _) = place else continue
      expect traffic.routes.hops.has(leg.hop)
        and leg.train().has_started(traffic.routes.hops, traffic.now)
      expect traffic.ledger.tally(leg.train()).load()
        == traffic.ledger.places.count(other => other.train() == leg.train())
    }
  }

  expect_journeys_as_planned(edit traffic, lines, 300)
}
