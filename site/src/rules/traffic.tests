import ./ledger { Tally }
import ./samples { Scale }
import ./timetable { Service, Train }

const across_averne = [Errand { home: :hollin, away: :juniper, minute: 27 }]

fn two_lines() -> Network {
  var lines = Network()
  lines.add([:hollin, :averne], 0)
  lines.add([:averne, :juniper], 40)
  lines
}

fn outward(livery: network.Livery, hour: Int) -> Train {
  Train { service: Service { livery, direction: :outward }, hour }
}

test "a passenger leaves home late, rides, waits, rides again and arrives" {
  var traffic = Traffic(two_lines(), across_averne, 0)
  traffic.run_until(56)
  expect traffic.ledger.places[0] == :in_town(:hollin)
  traffic.run_until(57)
  expect traffic.ledger.places[0] is :waiting(first)
    and first.from == Position { town: :hollin, time: 57 }
  traffic.run_until(60)
  expect traffic.ledger.places[0].train() == outward(:red, 1)
  expect traffic.ledger.tally(outward(:red, 1)) == Tally { boarded: 4, alighted: 0 }
  traffic.run_until(99)
  expect traffic.ledger.places[0] is :waiting(change) and change.from.time == 73
  expect traffic.ledger.tally(outward(:red, 1)) == Tally { boarded: 4, alighted: 4 }
  traffic.run_until(112)
  expect traffic.ledger.places[0].train() == outward(:blue, 1)
  traffic.run_until(113)
  expect traffic.ledger.places[0] == :in_town(:juniper)
  expect traffic.trips[0] == Trip { origin: :juniper, goal: :hollin, sets_out: 147 }
}

// Checks each journey that begins from now on against its plan, for five hours.
fn expect_arrivals_as_planned(edit traffic: Traffic) {
  start = traffic.now
  for time in start + 1..start + 300 {
    before = copy traffic.trips
    traffic.run_until(time)
    for passenger, trip in before {
      if trip.sets_out <= start { continue }
      planned =
        traffic.routes.choose(Position { town: trip.origin, time: trip.sets_out }, trip.goal)
      expect (traffic.trips[passenger] != trip) == (planned?.arrives == time)
    }
  }
}

test "everyone arrives in the very minute that they planned" (seed: u32) {
  scale = each(Scale.all)
  var traffic = Traffic(samples.random_network(scale, seed), samples.errands(scale), 0)
  expect_arrivals_as_planned(edit traffic)
}

test "a crowd that's waiting catches a train that's brought forward" {
  var traffic = Traffic(two_lines(), across_averne, 0)
  traffic.run_until(76)
  traffic.adopt(two_lines().with_shift(:blue, 18))
  traffic.run_until(78)
  expect traffic.ledger.tally(outward(:blue, 1)).load() == 4
}

test "a change of timetable doesn't shorten anyone's walk" {
  var traffic = Traffic(two_lines(), across_averne, 0)
  traffic.run_until(73)
  traffic.adopt(two_lines().with_shift(:blue, 14))
  expect traffic.ledger.places[0] is :waiting(wait) and wait.leg.departs() == 134
}

test "riders stay with a train that's shifted, and are put back if its line closes" {
  var traffic = Traffic(two_lines(), across_averne, 0)
  traffic.run_until(65)
  traffic.adopt(two_lines().with_shift(:red, 58))
  expect traffic.ledger.places[0] is :riding(leg) and leg.arrives() == 71
  traffic.adopt(Network())
  expect traffic.ledger.places.all(place => place == :in_town(:hollin))
}

type Edit =
  | pass(minutes: Minute)
  | shift(network.Livery, Minute)
  | close(network.Livery)
  | redraw(seed: u32)

test "whatever the user does, trains stay counted and journeys go as planned" (
  seed: u32,
  edits: [Edit; 8],
) {
  scale = each(Scale.all)
  var lines = samples.random_network(scale, seed)
  var traffic = Traffic(lines, samples.errands(scale), 0)
  traffic.run_until(150)
  for step in edits {
    match step {
      :pass(minutes) => traffic.run_until(traffic.now + minutes)
      :shift(livery, shift) => lines = lines.with_shift(livery, shift)
      :close(livery) => lines.remove(livery)
      :redraw(other) => lines = samples.random_network(scale, other)
    }

    traffic.adopt(lines)
    expect traffic.due.all(time => time > traffic.now)
    for place in traffic.ledger.places {
      :riding(leg) = place else continue
      expect traffic.routes.hops.has(leg.hop)
        and leg.train().has_started(traffic.routes.hops, traffic.now)
      expect traffic.ledger.tally(leg.train()).load()
        == traffic.ledger.places.count(other => other.train() == leg.train())
    }
  }

  expect_arrivals_as_planned(edit traffic)
}

test "riders wait at their stop again if their train is put off until after now" {
  var traffic = Traffic(two_lines(), across_averne, 0)
  traffic.run_until(65)
  traffic.adopt(two_lines().with_shift(:red, 20))
  expect traffic.ledger.places[0] is :waiting(wait) and wait.leg.departs() == 80
  expect traffic.ledger.tally(outward(:red, 1)).load() == 0
}

test "turning a dial back and forth in one minute doesn't add up anyone's walks" {
  var lines = two_lines()
  lines.add([:averne, :juniper], 41)
  var traffic = Traffic(lines, across_averne, 0)
  traffic.run_until(90)
  for _ in 0..10 {
    traffic.adopt(lines.with_shift(:blue, 42))
    traffic.adopt(lines)
  }

  expect traffic.ledger.places[0] is :waiting(wait) and wait.leg.departs() == 100
}

test "an empty train keeps its counts when it's shifted into another hour" {
  var traffic = Traffic(two_lines(), across_averne, 0)
  traffic.run_until(80)
  traffic.adopt(two_lines().with_shift(:red, 58))
  expect traffic.ledger.tally(outward(:red, 0)) == Tally { boarded: 4, alighted: 4 }
  expect traffic.ledger.tally(outward(:red, 1)) == Tally {}
}

test "half a turn of the dial makes a train later, whichever minute it starts from" {
  var traffic = Traffic(two_lines(), across_averne, 0)
  traffic.run_until(125)
  traffic.adopt(two_lines().with_shift(:red, 30))
  expect traffic.ledger.tally(outward(:red, 1)) == Tally { boarded: 4, alighted: 4 }
  traffic.adopt(two_lines())
  expect traffic.ledger.tally(outward(:red, 2)) == Tally { boarded: 4, alighted: 4 }
}

test "a new line doesn't take over the riders of a closed one with the same color and track" {
  var traffic = Traffic(two_lines(), across_averne, 0), redrawn = Network()
  redrawn.add([:hollin, :averne, :juniper], 0)
  traffic.run_until(65)
  traffic.adopt(redrawn)
  expect traffic.ledger.places[0] == :in_town(:hollin)
  expect traffic.ledger.tally(outward(:red, 1)) == Tally {}
}
